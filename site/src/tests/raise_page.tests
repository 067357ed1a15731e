// Raising the bar in Practice, in the page.
import test_tabs { BoundingBox, BrowserTab, becomes_true, css, wait }
import ../rounds { Round }
import ../world { World }
import ../test_helpers/gestures {
  arch_on_green, conduct, follow_light, raise_fully, tab_to_and_press, tap_in,
}
import ../test_helpers/pixels { is_dark, look }
import ../test_helpers/player { pegs_of, raised_to }
import ../test_helpers/saves { Save, open_with }
import ../test_helpers/tabs { header, highest, open_page, open_stadium, reload }
import ../test_helpers/twin { expect_in_sight, expect_path_in_sight, jump_boxes, twin_of }

with test_tabs

const over_80 = Save { cleared: [(:tranquility, 80_000)] }

test "a first clearance earns a raise, which the header, the marker and the gauge all show" {
  set_time_limit(5m)
  tab = open_stadium()
  expect tab.is_disabled("Raise") and highest(tab) == ""
  conduct(tab)
  arch_on_green(tab)
  wait(11s)
  expect header(tab)[0] == "Copernicus · bar at 88.0 m"
  expect tab.is_disabled("Raise") and highest(tab) == ""
  tab.click("Tranquility")
  expect raise_fully(tab) == ["Tranquility · bar at 80.0 m"]
  expect highest(tab) == "Highest bar 75.0 m" and tab.texts(css(".marker strong")) == ["Bar 80.0 m"]
  expect tab.attribute(css(".bar-mark"), "style") == "bottom: 64%;"
  tab.press("r")
  expect header(tab) == ["Tranquility · bar at 80.0 m", "Best 122.5 m · 0 misses"]
}

test "a raised bar is drawn at its height, with the rival beside it" {
  set_time_limit(5m)
  tab = open_with(over_80)
  tab.click("Tranquility")
  tab.click("Raise")

  // Now a meter is 5 pixels, and the mat is at (264, 467).
  tab.resize(528, 600)
  wait(500ms)
  look(tab)
  (bar, rival) =
    (tab.color_at(css("canvas"), 264.0, 67.0), tab.color_at(css("canvas"), 230.0, 54.0))
  expect bar.r > 180 and bar.g < 150
  expect rival.r > 130 and rival.b < 110
  expect is_dark(tab.color_at(css("canvas"), 264.0, 92.0))
}

test "keys alone clear Copernicus at two heights, and a reload keeps the higher as earned" {
  set_time_limit(5m)
  tab = open_stadium()
  tab_to_and_press(tab, "Copernicus")
  follow_light(tab, 9)
  arch_on_green(tab)
  expect becomes_true(5s, () => tab.is_visible("She's over!"))
  tab_to_and_press(tab, "Raise")
  follow_light(tab, 9)
  arch_on_green(tab)
  wait(11s)
  expect header(tab)[0] == "Copernicus · bar at 93.0 m"
  expect tab.is_visible("A deeper crater, a higher bar")
  reload(tab)
  tab.click("Copernicus")
  expect header(tab)[0] == "Copernicus · bar at 88.0 m" and highest(tab) == "Highest bar 93.0 m"
  expect raise_fully(tab) == ["Copernicus · bar at 93.0 m", "Copernicus · bar at 98.0 m"]
  tab.click("Tycho")
  expect tab.is_disabled("Raise")
}

test "a jump that's left by a round button or a reload is scored at its raised bar" {
  set_time_limit(5m)
  tab = open_with(over_80)
  tab.click("Tranquility")
  tab.click("Raise")

  // Space is still heard, though the focus is on Raise as her take-off makes it unavailable.
  tab.press("tab")
  follow_light(tab, 9)
  expect tab.is_focused("Raise")
  expect becomes_true(9s, () => tab.is_disabled("Raise"))
  arch_on_green(tab)
  expect tab.is_disabled("Raise")
  tab.click("Tycho")
  expect header(tab) == ["Tycho · bar at 95.0 m", "Best 122.5 m · 0 misses"]
  tab.click("Tranquility")
  expect raise_fully(tab) == ["Tranquility · bar at 80.0 m", "Tranquility · bar at 85.0 m"]
  follow_light(tab, 9)
  arch_on_green(tab)
  reload(tab)
  expect header(tab)[0] == "Tranquility · bar at 75.0 m" and highest(tab) == "Highest bar 85.0 m"

  // The page has opened on the coach.
  expect tab.is_disabled("Raise")
}

test "Show me keeps a raised bar, and Final has no Raise and puts the bar back" {
  set_time_limit(5m)
  tab = open_with(over_80, has_touch: true)
  for button in ["Tranquility", "Raise", "Raise", "Show me"] { tab.tap(button) }
  expect header(tab)[0] == "Tranquility · bar at 85.0 m"
  tab.tap("Final")
  expect header(tab) == ["Tranquility · bar at 75.0 m", "Final · 3 tries left"]
  expect not tab.is_visible(css(".raising"))

  // Practice is where Final was, so a tap at once would be taken for a double press.
  wait(1s)
  tab.tap("Practice")
  expect header(tab)[0] == "Tranquility · bar at 75.0 m" and highest(tab) == "Highest bar 80.0 m"
}

test "a tab that's taken over learns of the other's highest bar, and lets its own bar down" {
  set_time_limit(5m)
  first = open_with(over_80)
  second = open_page()
  for tab in [first, second] {
    for button in ["Tranquility", "Raise", "Raise"] { tab.click(button) }
  }

  follow_light(second, 9)
  arch_on_green(second)
  expect first.is_visible("Another tab has taken over.")
  first.press("r")
  expect header(first)[0] == "Tranquility · bar at 75.0 m"
    and highest(first) == "Highest bar 85.0 m"
  expect header(second)[0] == "Tranquility · bar at 85.0 m"
}

test "the page says when a crater's highest bar is the limit, and Raise stops there" {
  set_time_limit(5m)
  tab = open_with(Save { cleared: [(:shackleton, 118_000)] })
  tab.click("Shackleton")
  expect raise_fully(tab) == ["Shackleton · bar at 113.0 m", "Shackleton · bar at 118.0 m"]
  expect highest(tab) == "Highest bar 118.0 m, the limit"
}

test "six taps where Raise first was take the bar to 105 m, and move no button" {
  set_time_limit(5m)
  tab = open_with(Save { cleared: [(:tranquility, 105_000)], best_place: 3 }, has_touch: true)
  tab.resize(each(892, 738), 412)
  tab.tap("Tranquility")
  (buttons, spot) = (tab.bounding_boxes(css("button")), tab.bounding_box("Raise"))
  for _ in 0..6 {
    wait(1s)
    tap_in(tab, spot)
  }

  expect header(tab)[0] == "Tranquility · bar at 105.0 m"
  expect tab.bounding_boxes(css("button")) == buttons
}

test "a double click on Raise raises the bar twice" {
  set_time_limit(5m)
  tab = open_with(Save { cleared: [(:tranquility, 105_000)] })
  tab.click("Tranquility")
  tab.double_click("Raise")
  expect header(tab)[0] == "Tranquility · bar at 85.0 m"
}

// The boxes around her and the bar, at each tick of a perfect jump from the green ring to the
// verdict.
fn boxes_until_verdict(edit twin: World) -> List<BoundingBox> {
  var boxes = List<BoundingBox>()
  player.conduct(edit twin.contest)
  while twin.contest.stadium.jump_awaiting_verdict() is some(jump) {
    if jump.ticks_until_arch() <= 0 { boxes += jump_boxes(twin) }
    twin.contest.step()
  }

  boxes
}

test "Raise can be tapped, and hides neither the light, nor her and a bar of 85 m" {
  set_time_limit(5m)
  tab = open_with(Save { cleared: [(:tranquility, 120_000)], best_place: 2 }, has_touch: true)
  for (width, height) in [(1100, 620), (780, 390), (390, 780), (568, 320), (320, 480)] {
    tab.resize(width, height)
    for button in ["Tranquility", "Raise", "Raise"] { tab.tap(button) }
    expect tab.is_visible("Tranquility · bar at 85.0 m")
      and tab.bounding_box("Raise").height >= 24.0
    expect_in_sight(tab, [tab.bounding_box(css(".raising"))], text: "hgroup, nav, .marker, footer")
    for button in tab.bounding_boxes(css("nav button")) {
      expect button.y == tab.bounding_box("Sound").y and button.width >= 24.0
    }

    expect_path_in_sight(tab, :tranquility)
    var twin = twin_of(tab, :tranquility)
    twin.contest = raised_to(:tranquility, 85_000)
    boxes = boxes_until_verdict(edit twin)
    expect boxes.size > 400
    expect_in_sight(tab, boxes, text: "hgroup, .raising, button, footer")
  }
}

// A save in which every bar has been earned, with a best place for the header.
const champion = Save {
  cleared: Round.all.map(round => (round, pegs_of(round).last() else panic("no pegs"))),
  best_place: 3,
}

// The buttons make way for the scoreboard, so if that changes size, they move in some window.
fn header_boxes(tab: BrowserTab) -> List<BoundingBox> {
  tab.bounding_boxes(css("hgroup, .raising, button"))
}

test "no raise or pass, in any crater, moves a button or resizes the text that they make way for" {
  set_time_limit(5m)
  (width, height, has_touch) = each((892, 412, true), (640, 360, false), (320, 568, true))
  tab = open_with(champion, has_touch: has_touch)
  tab.resize(width, height)
  for round in Round.all {
    tab.click(round.title)
    boxes = header_boxes(tab)
    for bar in pegs_of(round)[1..] {
      tab.click("Raise")
      expect header(tab)[0] == "{round.title} · bar at {bar / 1000}.0 m"
      expect header_boxes(tab) == boxes
    }
  }

  tab.click("Final")
  boxes = header_boxes(tab)
  for round in Round.all[1..] {
    wait(500ms)
    tab.click("Pass")
    expect header(tab)[0].starts_with(round.title) and header_boxes(tab) == boxes
  }
}

fn header_at_each_width(tab: BrowserTab) -> List<List<BoundingBox>> {
  List.filled_by(157, step => {
    tab.resize(320 + 5 * step, 412)
    header_boxes(tab)
  })
}

test "the buttons are in the same places at 75 m and at 105 m, from 320 pixels wide to 1100" {
  set_time_limit(40m)
  tab = open_with(champion, has_touch: each(false, true))
  tab.click("Tranquility")
  before = header_at_each_width(tab)
  for _ in 0..6 { tab.click("Raise") }
  expect header(tab)[0] == "Tranquility · bar at 105.0 m"
  for step, boxes in header_at_each_width(tab) { expect boxes == before[step] }
}
