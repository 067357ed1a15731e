// Tests of how the page's text and its picture share the window.
import shading { Vec2 }
import test_tabs { BoundingBox, BrowserTab, css, wait }
import ./pace
import ./rounds { Round }
import ./world { World }
import ./test_helpers/pixels { look }
import ./test_helpers/player { pegs_of, raised_to }
import ./test_helpers/saves { Save, open_with }
import ./test_helpers/tabs { header, open_page, open_stadium }
import ./test_helpers/twin {
  color_in, expect_in_sight, expect_path_in_sight, in_pixels, jump_boxes, ring_box, twin_of,
}

with test_tabs

test "on a phone held sideways, the pace light doesn't shine under the commentary" {
  set_time_limit(5m)
  tab = open_stadium()
  tab.resize(780, 390)
  tab.click("Show me")
  wait(4.1s)
  look(tab)

  // The light is now about 9 meters left of the mat, and the rock has no gold in it.
  top = tab.bounding_box(css(".remark")).y
  golds = [top - 28.0, top + 2.0].map(y => {
    row = List.filled_by(50, k => tab.color_at(css("canvas"), 310.0 + F64(k), y))
    row.any(seen => seen.r > 150 and seen.r > seen.b + 30)
  })

  expect golds == [true, false]
}

// Checks the light's whole path, under the player's briefing and under the coach's.
fn expect_light_in_sight(tab: BrowserTab, round: Round) {
  for button in [round.title, "Show me"] {
    tab.click(button)
    expect_path_in_sight(tab, round)
  }
}

test "the pace light's ring is clear of all text and buttons, in every crater" {
  set_time_limit(5m)
  (width, height) = each((780, 390), (1100, 620), (390, 780), (568, 320), (320, 480), (1400, 400))
  tab = open_stadium()
  tab.resize(width, height)
  for round in Round.all { expect_light_in_sight(tab, round) }

  // Even a small window names the keys once one is pressed.
  tab.press("up")
  expect_light_in_sight(tab, :shackleton)

  // The page does draw the light where its twin says.
  wait(500ms)
  look(tab)
  ring = ring_box(twin_of(tab, :shackleton), pace.first_count(:shackleton))
  seen = color_in(tab, ring)
  expect seen.g > seen.b + 50
}

// Runs the coach's wave, and returns the boxes around her and the bar at the top of her jump.
fn boxes_at_top(tab: BrowserTab, round: Round) -> List<BoundingBox> {
  var twin = twin_of(tab, round)
  twin.contest.ask_coach()
  while twin.contest.stadium.flight?.height() != 122_500 { twin.contest.step() }
  jump_boxes(twin)
}

test "at the top of the coach's jump, she and the bar are both in sight, in every crater" {
  set_time_limit(10m)
  (width, height) = each((780, 390), (1100, 620), (390, 780))
  tab = open_stadium()
  tab.resize(width, height)
  for round in reverse Round.all {
    tab.click(round.title)
    tab.click("Show me")

    // The page is still at the start of the round, and has a marker that will have gone by then.
    expect_in_sight(tab, boxes_at_top(tab, round), text: "hgroup, .raising, button, footer")
  }

  // The page does draw them there, in the crater where they're farthest apart.
  wait(15.5s)
  look(tab)
  boxes = boxes_at_top(tab, :tranquility)
  expect_in_sight(tab, boxes)
  for box in boxes { expect color_in(tab, box).r > 150 }
}

test "a marker tops the uprights while the bar is above the picture, with its height and rival" {
  set_time_limit(5m)
  tab = open_stadium()
  tab.resize(1100, 620)
  for round in Round.all {
    tab.click(round.title)
    wait(400ms)
    marker = tab.bounding_box(css(".marker"))
    (uprights, _) = in_pixels(twin_of(tab, round), Vec2.zero())
    expect (marker.x + marker.width / 2.0 - uprights).abs() < 1.0 and marker.y < 80.0
    expect not marker.overlaps(tab.bounding_box(css("header")))
  }

  expect tab.texts(css(".marker > *")) == ["Bar 108.0 m", "Vega Lindqvist of Pluto"]
  tab.resize(390, 780)
  wait(400ms)
  expect not tab.is_visible(css(".marker"))
}

test "the buttons share one row, inside the window, and are big enough to tap" {
  set_time_limit(5m)
  tab = open_page(has_touch: each(false, true))
  if each(false, true) { tab.click("Final") }
  for (width, height) in [(320, 480), (360, 740), (390, 780), (568, 320), (780, 390), (1100, 620)] {
    tab.resize(width, height)
    sound = tab.bounding_box("Sound")
    expect sound.x + sound.width <= F64(width)
    for button in tab.bounding_boxes(css("nav button")) {
      expect button.y == sound.y and button.width >= 24.0
    }
  }
}

// A save that gives the header all that it can have to say.
const veteran = Save { cleared: Round.all.map(it => (it, it.bar)), misses: 120, best_place: 2 }

test "under a full header, the light is clear of all text in Practice and at each bar of a final" {
  set_time_limit(5m)
  (width, height) = each((1100, 620), (780, 390), (390, 780))
  tab = open_with(Save { ..veteran, marks: "X" })
  tab.resize(width, height)
  tab.press("up")
  expect tab.is_visible("All six cleared · Best 122.5 m · 120 misses")
  expect tab.bounding_boxes(css("nav button")).all(it => it.y == tab.bounding_box("Sound").y)
  for round in Round.all { expect_light_in_sight(tab, round) }
  tab.click("Final")
  for round in Round.all {
    // First under the rival's commentary, and then under her own.
    expect_path_in_sight(tab, round)
    tab.press("r")
    expect_path_in_sight(tab, round)
    wait(500ms)
    if round != :shackleton { tab.click("Pass") }
  }
}

// The boxes around her and the bar, at each tick of a perfect jump from the green ring to the
// verdict.
fn boxes_until_verdict(edit twin: World) -> List<BoundingBox> {
  var boxes = List<BoundingBox>()
  player.conduct(edit twin.contest)
  while twin.contest.stadium.jump_awaiting_verdict() is some(jump) {
    if jump.ticks_until_arch() <= 0 { boxes += jump_boxes(twin) }
    twin.contest.step()
  }

  boxes
}

test "Raise can be tapped, and hides neither the light, nor her and a bar of 85 m" {
  set_time_limit(5m)
  tab = open_with(Save { cleared: [(:tranquility, 120_000)], best_place: 2 }, has_touch: true)
  for (width, height) in [(1100, 620), (780, 390), (390, 780), (568, 320), (320, 480)] {
    tab.resize(width, height)
    for button in ["Tranquility", "Raise", "Raise"] { tab.tap(button) }
    expect tab.is_visible("Tranquility · bar at 85.0 m")
      and tab.bounding_box("Raise").height >= 24.0
    expect_in_sight(tab, [tab.bounding_box(css(".raising"))], text: "hgroup, nav, .marker, footer")
    for button in tab.bounding_boxes(css("nav button")) {
      expect button.y == tab.bounding_box("Sound").y and button.width >= 24.0
    }

    expect_path_in_sight(tab, :tranquility)
    var twin = twin_of(tab, :tranquility)
    twin.contest = raised_to(:tranquility, 85_000)
    boxes = boxes_until_verdict(edit twin)
    expect boxes.size > 400
    expect_in_sight(tab, boxes, text: "hgroup, .raising, button, footer")
  }
}

// A save in which every bar has been earned, with a best place for the header.
const champion = Save {
  cleared: Round.all.map(round => (round, pegs_of(round).last() else panic("no pegs"))),
  best_place: 3,
}

// The buttons make way for the scoreboard, so if that changes size, they move in some window.
fn header_boxes(tab: BrowserTab) -> List<BoundingBox> {
  tab.bounding_boxes(css("hgroup, .raising, button"))
}

test "no raise or pass, in any crater, moves a button or resizes the text that they make way for" {
  set_time_limit(5m)
  (width, height, has_touch) = each((892, 412, true), (640, 360, false), (320, 568, true))
  tab = open_with(champion, has_touch: has_touch)
  tab.resize(width, height)
  for round in Round.all {
    tab.click(round.title)
    boxes = header_boxes(tab)
    for bar in pegs_of(round)[1..] {
      tab.click("Raise")
      expect header(tab)[0] == "{round.title} · bar at {bar / 1000}.0 m"
      expect header_boxes(tab) == boxes
    }
  }

  tab.click("Final")
  boxes = header_boxes(tab)
  for round in Round.all[1..] {
    wait(500ms)
    tab.click("Pass")
    expect header(tab)[0].starts_with(round.title) and header_boxes(tab) == boxes
  }
}

fn header_at_each_width(tab: BrowserTab) -> List<List<BoundingBox>> {
  List.filled_by(157, step => {
    tab.resize(320 + 5 * step, 412)
    header_boxes(tab)
  })
}

test "the buttons are in the same places at 75 m and at 105 m, from 320 pixels wide to 1100" {
  set_time_limit(40m)
  tab = open_with(champion, has_touch: each(false, true))
  tab.click("Tranquility")
  before = header_at_each_width(tab)
  for _ in 0..6 { tab.click("Raise") }
  expect header(tab)[0] == "Tranquility · bar at 105.0 m"
  for step, boxes in header_at_each_width(tab) { expect boxes == before[step] }
}

fn is_inside(box: BoundingBox, frame: BoundingBox) -> Bool {
  frame.x <= box.x <= frame.x + frame.width - box.width
    and frame.y <= box.y <= frame.y + frame.height - box.height
}

test "the whole final card is in the window, with everyone who's on its podium" {
  set_time_limit(5m)
  (signs, medallists) = each(
    ("XO O O O XXX", "Vega Gold, Wren Silver, You Bronze, Mara Bronze"),
    ("O O O XO O XO", "You Gold, Vega Gold, Wren Bronze"),
    ("XX– – – – – X", "Vega Gold, Wren Silver, Mara Bronze"),
  )
  tab = open_with(Save { ..veteran, marks: signs }, has_touch: each(false, true))
  tab.click("Final")
  wait(4.1s)
  expect tab.texts(css(".podium p")).join(", ") == medallists
  for (width, height) in [(1100, 620), (780, 390), (390, 780), (667, 375)] {
    tab.resize(width, height)
    card = tab.bounding_box(css("dialog"))
    expect is_inside(card, tab.bounding_box(css("canvas")))
    expect not tab.overflows_horizontally(css(".lines"))
    parts = tab.bounding_boxes(css(".heading, .podium, .lines table, .choices"))
    expect parts.size == 4 and parts.all(part => is_inside(part, card))
    expect parts.all(part => parts.count(other => other.overlaps(part)) == 1)
  }
}
