// Tests of raising the bar, in the page.
import test_tabs { BrowserTab, becomes_true, css, wait }
import ./test_helpers/gestures { arch_on_green, conduct, follow_light, tab_to_and_press, tap_in }
import ./test_helpers/pixels { is_dark, look }
import ./test_helpers/saves { Save, open_with, reload_with, save_of }
import ./test_helpers/tabs { header, open_page, open_stadium, reload }

with test_tabs

const over_80 = Save { cleared: [(:tranquility, 80_000)] }

fn highest(tab: BrowserTab) -> Text { tab.texts(css(".raising p")).join("") }

// Presses Raise for as long as it's available, and returns what the header says after each press.
fn raise_fully(tab: BrowserTab) -> List<Text> {
  var said = List<Text>()
  while not tab.is_disabled("Raise") {
    tab.click("Raise")
    said.push(header(tab)[0])
  }

  said
}

test "a first clearance earns a raise, which the header, the marker and the gauge all show" {
  set_time_limit(5m)
  tab = open_stadium()
  expect tab.is_disabled("Raise") and highest(tab) == ""
  conduct(tab)
  arch_on_green(tab)
  wait(11s)
  expect header(tab)[0] == "Copernicus · bar at 88.0 m"
  expect tab.is_disabled("Raise") and highest(tab) == ""
  tab.click("Tranquility")
  expect raise_fully(tab) == ["Tranquility · bar at 80.0 m"]
  expect highest(tab) == "Highest bar 75.0 m" and tab.texts(css(".marker strong")) == ["Bar 80.0 m"]
  expect tab.attribute(css(".bar-mark"), "style") == "bottom: 64%;"
  tab.press("r")
  expect header(tab) == ["Tranquility · bar at 80.0 m", "Best 122.5 m · 0 misses"]
}

test "a raised bar is drawn at its height, with the rival beside it" {
  set_time_limit(5m)
  tab = open_with(over_80)
  tab.click("Tranquility")
  tab.click("Raise")

  // Now a meter is 5 pixels, and the mat is at (264, 467).
  tab.resize(528, 600)
  wait(500ms)
  look(tab)
  (bar, rival) =
    (tab.color_at(css("canvas"), 264.0, 67.0), tab.color_at(css("canvas"), 230.0, 54.0))
  expect bar.r > 180 and bar.g < 150
  expect rival.r > 130 and rival.b < 110
  expect is_dark(tab.color_at(css("canvas"), 264.0, 92.0))
}

test "keys alone clear Copernicus at two heights, and a reload keeps the higher as earned" {
  set_time_limit(5m)
  tab = open_stadium()
  tab_to_and_press(tab, "Copernicus")
  follow_light(tab, 9)
  arch_on_green(tab)
  expect becomes_true(5s, () => tab.is_visible("She's over!"))
  tab_to_and_press(tab, "Raise")
  follow_light(tab, 9)
  arch_on_green(tab)
  wait(11s)
  expect header(tab)[0] == "Copernicus · bar at 93.0 m"
  expect tab.is_visible("A deeper crater, a higher bar")
  reload(tab)
  tab.click("Copernicus")
  expect header(tab)[0] == "Copernicus · bar at 88.0 m" and highest(tab) == "Highest bar 93.0 m"
  expect raise_fully(tab) == ["Copernicus · bar at 93.0 m", "Copernicus · bar at 98.0 m"]
  tab.click("Tycho")
  expect tab.is_disabled("Raise")
}

test "a jump that's left by a round button or a reload is scored at its raised bar" {
  set_time_limit(5m)
  tab = open_with(over_80)
  tab.click("Tranquility")
  tab.click("Raise")

  // Space is still heard, though the focus is on Raise as her take-off makes it unavailable.
  tab.press("tab")
  follow_light(tab, 9)
  expect tab.is_focused("Raise")
  expect becomes_true(9s, () => tab.is_disabled("Raise"))
  arch_on_green(tab)
  expect tab.is_disabled("Raise")
  tab.click("Tycho")
  expect header(tab) == ["Tycho · bar at 95.0 m", "Best 122.5 m · 0 misses"]
  tab.click("Tranquility")
  expect raise_fully(tab) == ["Tranquility · bar at 80.0 m", "Tranquility · bar at 85.0 m"]
  follow_light(tab, 9)
  arch_on_green(tab)
  reload(tab)
  expect header(tab)[0] == "Tranquility · bar at 75.0 m" and highest(tab) == "Highest bar 85.0 m"

  // The page has opened on the coach.
  expect tab.is_disabled("Raise")
}

test "Show me keeps a raised bar, and Final has no Raise and puts the bar back" {
  set_time_limit(5m)
  tab = open_with(over_80, has_touch: true)
  for button in ["Tranquility", "Raise", "Raise", "Show me"] { tab.tap(button) }
  expect header(tab)[0] == "Tranquility · bar at 85.0 m"
  tab.tap("Final")
  expect header(tab) == ["Tranquility · bar at 75.0 m", "Final · 3 tries left"]
  expect not tab.is_visible(css(".raising"))

  // Practice is where Final was, so a tap at once would be taken for a double press.
  wait(1s)
  tab.tap("Practice")
  expect header(tab)[0] == "Tranquility · bar at 75.0 m" and highest(tab) == "Highest bar 80.0 m"
}

test "a tab that's taken over learns of the other's highest bar, and lets its own bar down" {
  set_time_limit(5m)
  first = open_with(over_80)
  second = open_page()
  for tab in [first, second] {
    for button in ["Tranquility", "Raise", "Raise"] { tab.click(button) }
  }

  follow_light(second, 9)
  arch_on_green(second)
  expect first.is_visible("Another tab has taken over.")
  first.press("r")
  expect header(first)[0] == "Tranquility · bar at 75.0 m"
    and highest(first) == "Highest bar 85.0 m"
  expect header(second)[0] == "Tranquility · bar at 85.0 m"
}

// The game wrote this before bars could be raised. Her marks are O O O O XXX.
const older_record = `{"practice":{"cleared":["tranquility","kepler"],"misses":2,"best":122500},`
  + `"final":{"marks":{"entries":[{"bar":"tranquility","mark":"cleared"},`
  + `{"bar":"copernicus","mark":"cleared"},{"bar":"tycho","mark":"cleared"},`
  + `{"bar":"kepler","mark":"cleared"},{"bar":"aristarchus","mark":"missed"},`
  + `{"bar":"aristarchus","mark":"missed"},{"bar":"aristarchus","mark":"missed"}]},`
  + `"last_shown":"aristarchus"}}`

test "an older score loads whole, and its craters count as cleared at their usual heights" {
  set_time_limit(5m)
  tab = open_page()
  reload_with(tab, save_of(older_record))
  expect header(tab)
    == ["Tranquility · bar at 75.0 m", "Best 122.5 m · 2 misses", "Best place: 3rd"]
  tab.click("Kepler")
  expect tab.texts(css(".won")) == ["1", "4"] and highest(tab) == "Highest bar 100.0 m"
  expect raise_fully(tab) == ["Kepler · bar at 105.0 m"]
  tab.click("Final")
  tab.click("Close")
  expect header(tab)[1] == "Final · XXX · 3rd place"
}

test "the page says when a crater's highest bar is the limit, and Raise stops there" {
  set_time_limit(5m)
  tab = open_with(Save { cleared: [(:shackleton, 118_000)] })
  tab.click("Shackleton")
  expect raise_fully(tab) == ["Shackleton · bar at 113.0 m", "Shackleton · bar at 118.0 m"]
  expect highest(tab) == "Highest bar 118.0 m, the limit"
}

test "six taps where Raise first was take the bar to 105 m, and move no button" {
  set_time_limit(5m)
  tab = open_with(Save { cleared: [(:tranquility, 105_000)], best_place: 3 }, has_touch: true)
  tab.resize(each(892, 738), 412)
  tab.tap("Tranquility")
  (buttons, spot) = (tab.bounding_boxes(css("button")), tab.bounding_box("Raise"))
  for _ in 0..6 {
    wait(1s)
    tap_in(tab, spot)
  }

  expect header(tab)[0] == "Tranquility · bar at 105.0 m"
  expect tab.bounding_boxes(css("button")) == buttons
}
