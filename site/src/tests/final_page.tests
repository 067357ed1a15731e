// The final's tries and their marks, in the page.
import test_tabs { css, wait }
import ../test_helpers/gestures { arch_on_green, conduct, sweep }
import ../test_helpers/tabs { open_final, tries }

with test_tabs

test "a weak wave and a sweep that's started over are two misses, and a clearance wipes them" {
  set_time_limit(5m)
  tab = open_final()
  sweep(tab, -12.0, -9.0, 3)
  expect tab.is_disabled("Pass") and tab.is_disabled("Card")
  wait(7.5s)
  expect tab.texts(css(".remark > *"))
    == ["Not enough to lift her", "Too many fans never left their seats."]
  expect tries(tab) == "Final · X · 2 tries left" and not tab.is_disabled("Pass")
  conduct(tab)
  tab.press("r")
  expect tries(tab) == "Final · XX · 1 try left"
  tab.click("Practice")
  expect tab.texts(css("hgroup p")) == ["Tranquility · bar at 75.0 m"]
  tab.click("Final")
  wait(500ms)
  conduct(tab)
  arch_on_green(tab)
  wait(5s)
  expect tab.is_visible("122.5 m clears the bar at 75.0 m.")
  expect tries(tab) == "Final · XXO · 3 tries left"
  wait(6s)
  expect tab.is_visible("Ines Valk of Europa jumps first")
}
