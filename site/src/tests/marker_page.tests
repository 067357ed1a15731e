// The marker that points up to the bar, in the page.
import random
import shading { Vec2 }
import test_tabs { BoundingBox, BrowserTab, css, wait }
import ../commentary { in_meters }
import ../rounds { Round }
import ../test_helpers/gestures { arch_on_green, follow_light }
import ../test_helpers/saves { Save, open_with }
import ../test_helpers/tabs { open_page, open_stadium }
import ../test_helpers/twin {
  expect_in_sight, expect_path_in_sight, her_box, in_pixels, path_boxes, twin_of,
}

with test_tabs

test "a marker tops the uprights while the bar is above the picture, with its height and rival" {
  set_time_limit(5m)
  tab = open_stadium()
  tab.resize(1100, 620)
  for round in Round.all {
    tab.click(round.title)
    wait(400ms)
    marker = tab.bounding_box(css(".marker"))
    (uprights, _) = in_pixels(twin_of(tab, round), Vec2.zero())
    expect (marker.x + marker.width / 2.0 - uprights).abs() < 1.0 and marker.y < 80.0
    expect not marker.overlaps(tab.bounding_box(css("header")))
  }

  expect tab.texts(css(".marker > *")) == ["Bar 108.0 m", "Vega Lindqvist of Pluto"]
  tab.resize(390, 780)
  wait(400ms)
  expect not tab.is_visible(css(".marker"))
}

const over_120 = Save { cleared: [(:tranquility, 120_000)], best_place: 3 }

fn expect_both_in_sight(tab: BrowserTab) {
  wait(500ms)
  expect_in_sight(tab, [her_box(twin_of(tab, :tranquility))])
  expect_path_in_sight(tab, :tranquility)
}

test "at 568 by 320, she's in sight on her mat after a first clearance by keys" {
  set_time_limit(5m)
  tab = open_page()
  tab.resize(568, 320)
  follow_light(tab, 9)
  arch_on_green(tab)
  wait(5s)
  tab.click("Tranquility")
  expect tab.texts(css(".won")) == ["1"]
  expect_both_in_sight(tab)
}

test "she's in sight on a touch screen under a full header, and a large window still has its marker" {
  set_time_limit(5m)
  tab = open_with(over_120, has_touch: true)
  tab.resize(568, 320)
  tab.tap("Tranquility")
  expect_both_in_sight(tab)
  tab.press("up")
  expect_both_in_sight(tab)
  tab.resize(1100, 620)
  expect_both_in_sight(tab)
  expect tab.texts(css(".marker > *")) == ["Bar 75.0 m", "Pip Okafor of Ceres"]
}

// Returns whether there's a marker to be seen.
fn expect_uncovered(tab: BrowserTab, boxes: [BoundingBox]) -> Bool {
  if not tab.is_visible(css(".marker")) { return false }
  marker = tab.bounding_box(css(".marker"))
  expect boxes.filter(box => box.overlaps(marker)) == []
  true
}

test "in any window and crater, the marker covers neither her on her mat nor the light's path" {
  set_time_limit(10m)
  has_keys = each(false, true)
  var draws = random.new(if has_keys { 1 } else { 2 }), shown = 0
  tab = open_with(over_120, has_touch: true)
  if has_keys { tab.press("up") }
  for _ in 0..40 {
    round = Round.all[draws.below(6)]
    tab.resize(320 + draws.below(600), 260 + draws.below(220))
    tab.click(round.title)
    wait(400ms)
    twin = twin_of(tab, round)
    if expect_uncovered(tab, path_boxes(twin) + [her_box(twin)]) { shown += 1 }
  }

  expect shown >= 10
}

// The waves that she's followed through send her over the bar, far short of it, and too low for the
// camera to follow.
test "the marker doesn't cover her at any frame, from the swell until she's back on her mat" {
  set_time_limit(10m)
  (width, height, beats) = each((780, 390, 9), (667, 375, 3), (667, 375, 2), (568, 320, 2))
  tab = open_with(over_120)
  tab.resize(width, height)
  tab.press("r")
  tab.click("Tranquility")
  var twin = twin_of(tab, :tranquility), shown = 0, has_jumped = false
  tab.press("down")
  twin.press_on_light()
  for frame in 0..300 {
    if frame < 4 * beats and frame % 2 == 0 {
      is_held = frame % 4 == 0
      if is_held { tab.key_down("right") } else { tab.key_up("right") }
      twin.contest.hold(:right, is_held)
    }

    wait(100ms)
    for _ in 0..6 { twin.step() }
    if frame < 50 { continue }
    flight = twin.contest.stadium.flight
    if has_jumped and flight is none { break }
    has_jumped = flight is not none
    expect tab.texts(css(".her-mark")) == [in_meters(flight?.height() else 0)]
    if expect_uncovered(tab, [her_box(twin)]) { shown += 1 }
  }

  // Under this header, the smallest window never has room for it.
  expect has_jumped and (shown > 0) == (height > 320)
}
