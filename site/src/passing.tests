// Tests of quick presses on Pass and Raise.
import test_tabs { css, wait }
import ./viewer { card_rows, header, open_page, open_with }

with test_tabs

test "a double click on Pass gives up one bar, and its rival goes on jumping" {
  set_time_limit(5m)
  tab = open_page()
  tab.click("Final")
  tab.double_click("Pass")
  expect header(tab) == ["Copernicus · bar at 88.0 m", "Final · 3 tries left"]
  expect tab.is_visible("Ines Valk of Europa jumps first")
  tab.click("Card")
  expect card_rows(tab)[0] == "You –"
  wait(1s)
  tab.click("Close")
  tab.click("Pass")
  expect header(tab)[0] == "Tycho · bar at 95.0 m"
}

test "a double click on Raise raises the bar twice" {
  set_time_limit(5m)
  tab = open_with(
    `{"practice":{"cleared":["tranquility"],"best":122500,"raised":[["tranquility",105000]]},"final":{}}`
  )
  tab.click("Tranquility")
  tab.double_click("Raise")
  expect header(tab)[0] == "Tranquility · bar at 85.0 m"
}
