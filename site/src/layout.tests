// Tests of how the page's text and its picture share the window.
import shading { Vec2, vec2 }
import test_tabs { BoundingBox, BrowserTab, css, wait }
import ./camera { Clearing }
import ./lights
import ./pace
import ./rounds { Round }
import ./sketch { Sketch }
import ./viewer { look, open_stadium }
import ./world { World }

with test_tabs

test "on a phone held sideways, the pace light doesn't shine under the commentary" {
  set_time_limit(5m)
  tab = open_stadium()
  tab.resize(780, 390)
  tab.click("Show me")
  wait(4.1s)
  look(tab)

  // The light is now about 9 meters left of the mat, and the rock has no gold in it.
  top = tab.bounding_box(css(".remark")).y
  golds = [top - 28.0, top + 2.0].map(y => {
    row = List.filled_by(50, k => tab.color_at(css("canvas"), 310.0 + F64(k), y))
    row.any(seen => seen.r > 150 and seen.r > seen.b + 30)
  })

  expect golds == [true, false]
}

// A world like the page's own, which can say where the page draws things.
fn twin_of(tab: BrowserTab, round: Round) -> World {
  (window, band) = (tab.bounding_box(css("canvas")), tab.bounding_box(css("#clearing")))
  var world = World()
  world.contest.choose(round)
  world.resize(window.width.to_int_clamped(), window.height.to_int_clamped())
  (top, bottom) = (band.y / window.height, (band.y + band.height) / window.height)
  world.frame_in(Clearing { top: F32(top), bottom: F32(bottom) })
  world
}

fn in_pixels(world: World, at: Vec2) -> (F64, F64) {
  camera = world.camera()
  offset = (at - camera.from_window(Vec2.zero())) / camera.pixel
  (F64(offset.x), -F64(offset.y))
}

// The box around the pace light's ring, at this count.
fn ring_box(world: World, count: Size) -> BoundingBox {
  var sketch = Sketch()
  lights.draw_pace(edit sketch, pace.due_cue(world.contest.stadium.round, count), world.crater(), 0)
  (halo, arc) = (sketch.strokes[0], sketch.strokes[1])
  radius = (arc.from - halo.from).length() + arc.radius
  (x, y) = in_pixels(world, halo.from + vec2(-radius, radius))
  side = F64(2 * radius / world.camera().pixel)
  BoundingBox { x, y, width: side, height: side }
}

fn expect_in_sight(tab: BrowserTab, boxes: [BoundingBox]) {
  window = tab.bounding_box(css("canvas"))
  covers = tab.bounding_boxes(css("hgroup, button, p, .remark, dl"))
  for box in boxes {
    expect 0.0 <= box.x <= window.width - box.width and 0.0 <= box.y <= window.height - box.height
    expect covers.filter(cover => cover.overlaps(box)) == []
  }
}

// Checks the light's whole path, under the player's briefing and under the coach's.
fn expect_light_in_sight(tab: BrowserTab, round: Round) {
  for button in [round.title, "Show me"] {
    tab.click(button)
    twin = twin_of(tab, round)
    counts = pace.first_count(round) - rounds.infield + 1
    expect_in_sight(tab, List.filled_by(counts, k => ring_box(twin, rounds.infield + k)))
  }
}

test "the pace light's ring is clear of all text and buttons, in every crater" {
  set_time_limit(5m)
  (width, height) = each((780, 390), (1100, 620), (390, 780), (568, 320), (320, 480), (1400, 400))
  tab = open_stadium()
  tab.resize(width, height)
  for round in Round.all { expect_light_in_sight(tab, round) }

  // Even a small window names the keys once one is pressed.
  tab.press("up")
  expect_light_in_sight(tab, :shackleton)

  // The page does draw the light where its twin says.
  wait(500ms)
  look(tab)
  ring = ring_box(twin_of(tab, :shackleton), pace.first_count(:shackleton))
  seen = tab.color_at(css("canvas"), ring.x + ring.width / 2.0, ring.y + ring.height / 2.0)
  expect seen.g > seen.b + 50
}
