// How the page's text and its picture share the window.
import test_tabs { BoundingBox, BrowserTab, css, wait }
import ../pace
import ../rounds { Round }
import ../test_helpers/pixels { look }
import ../test_helpers/saves { Save, open_with, veteran }
import ../test_helpers/tabs { open_page, open_stadium }
import ../test_helpers/twin {
  color_in, expect_in_sight, expect_path_in_sight, jump_boxes, ring_box, twin_of,
}

with test_tabs

test "on a phone held sideways, the pace light doesn't shine under the commentary" {
  set_time_limit(5m)
  tab = open_stadium()
  tab.resize(780, 390)
  tab.click("Show me")
  wait(4.1s)
  look(tab)

  // The light is now about 9 meters left of the mat, and the rock has no gold in it.
  top = tab.bounding_box(css(".remark")).y
  golds = [top - 28.0, top + 2.0].map(y => {
    row = List.filled_by(50, k => tab.color_at(css("canvas"), 310.0 + F64(k), y))
    row.any(seen => seen.r > 150 and seen.r > seen.b + 30)
  })

  expect golds == [true, false]
}

// Checks the light's whole path, under the player's briefing and under the coach's.
fn expect_light_in_sight(tab: BrowserTab, round: Round) {
  for button in [round.title, "Show me"] {
    tab.click(button)
    expect_path_in_sight(tab, round)
  }
}

test "the pace light's ring is clear of all text and buttons, in every crater" {
  set_time_limit(5m)
  (width, height) = each((780, 390), (1100, 620), (390, 780), (568, 320), (320, 480), (1400, 400))
  tab = open_stadium()
  tab.resize(width, height)
  for round in Round.all { expect_light_in_sight(tab, round) }

  // Even a small window names the keys once one is pressed.
  tab.press("up")
  expect_light_in_sight(tab, :shackleton)

  // The page does draw the light where its twin says.
  wait(500ms)
  look(tab)
  ring = ring_box(twin_of(tab, :shackleton), pace.first_count(:shackleton))
  seen = color_in(tab, ring)
  expect seen.g > seen.b + 50
}

// Runs the coach's wave, and returns the boxes around her and the bar at the top of her jump.
fn boxes_at_top(tab: BrowserTab, round: Round) -> List<BoundingBox> {
  var twin = twin_of(tab, round)
  twin.contest.ask_coach()
  while twin.contest.stadium.flight?.height() != 122_500 { twin.contest.step() }
  jump_boxes(twin)
}

test "at the top of the coach's jump, she and the bar are both in sight, in every crater" {
  set_time_limit(10m)
  (width, height) = each((780, 390), (1100, 620), (390, 780))
  tab = open_stadium()
  tab.resize(width, height)
  for round in reverse Round.all {
    tab.click(round.title)
    tab.click("Show me")

    // The page is still at the start of the round, and has a marker that will have gone by then.
    expect_in_sight(tab, boxes_at_top(tab, round), text: "hgroup, .raising, button, footer")
  }

  // The page does draw them there, in the crater where they're farthest apart.
  wait(15.5s)
  look(tab)
  boxes = boxes_at_top(tab, :tranquility)
  expect_in_sight(tab, boxes)
  for box in boxes { expect color_in(tab, box).r > 150 }
}

test "the buttons share one row, inside the window, and are big enough to tap" {
  set_time_limit(5m)
  tab = open_page(has_touch: each(false, true))
  if each(false, true) { tab.click("Final") }
  for (width, height) in [(320, 480), (360, 740), (390, 780), (568, 320), (780, 390), (1100, 620)] {
    tab.resize(width, height)
    sound = tab.bounding_box("Sound")
    expect sound.x + sound.width <= F64(width)
    for button in tab.bounding_boxes(css("nav button")) {
      expect button.y == sound.y and button.width >= 24.0
    }
  }
}

test "under a full header, the light is clear of all text in Practice and at each bar of a final" {
  set_time_limit(5m)
  (width, height) = each((1100, 620), (780, 390), (390, 780))
  tab = open_with(Save { ..veteran, marks: "X" })
  tab.resize(width, height)
  tab.press("up")
  expect tab.is_visible("All six cleared · Best 122.5 m · 120 misses")
  expect tab.bounding_boxes(css("nav button")).all(it => it.y == tab.bounding_box("Sound").y)
  for round in Round.all { expect_light_in_sight(tab, round) }
  tab.click("Final")
  for round in Round.all {
    // First under the rival's commentary, and then under her own.
    expect_path_in_sight(tab, round)
    tab.press("r")
    expect_path_in_sight(tab, round)
    wait(500ms)
    if round != :shackleton { tab.click("Pass") }
  }
}
