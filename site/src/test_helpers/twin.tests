// Helpers for the tests that need to know where the page draws things, in a window of any size.
import shading { Vec2, vec2 }
import test_tabs { BoundingBox, BrowserTab, TestColor, css }
import ../athlete
import ../camera { Clearing }
import ../crater { meters }
import ../lights
import ../pace
import ../rounds { Round }
import ../sketch { Sketch, Stroke }
import ../world { World }

// A world like the page's own, which can say where the page draws things.
pub fn twin_of(tab: BrowserTab, round: Round) -> World {
  (window, band) = (tab.bounding_box(css("canvas")), tab.bounding_box(css("#clearing")))
  var world = World()
  world.contest.choose(round)
  world.resize(window.width.to_int_clamped(), window.height.to_int_clamped())
  (top, bottom) = (band.y / window.height, (band.y + band.height) / window.height)
  world.frame_in(Clearing { top: F32(top), bottom: F32(bottom) })
  world
}

pub fn in_pixels(world: World, at: Vec2) -> (F64, F64) {
  camera = world.camera()
  offset = (at - camera.from_window(Vec2.zero())) / camera.pixel
  (F64(offset.x), -F64(offset.y))
}

// The box around the pace light's ring, at this count.
pub fn ring_box(world: World, count: Size) -> BoundingBox {
  var sketch = Sketch()
  lights.draw_pace(edit sketch, pace.due_cue(world.contest.stadium.round, count), world.crater(), 0)
  (halo, arc) = (sketch.strokes[0], sketch.strokes[1])
  radius = (arc.from - halo.from).length() + arc.radius
  (x, y) = in_pixels(world, halo.from + vec2(-radius, radius))
  side = F64(2 * radius / world.camera().pixel)
  BoundingBox { x, y, width: side, height: side }
}

pub fn color_in(tab: BrowserTab, box: BoundingBox) -> TestColor {
  tab.color_at(css("canvas"), box.x + box.width / 2.0, box.y + box.height / 2.0)
}

pub fn box_around(world: World, strokes: [Stroke]) -> BoundingBox {
  var low = strokes[0].from, high = strokes[0].from
  for stroke in strokes {
    for end in [stroke.from, stroke.to] {
      (low, high) = (low.min(end - stroke.radius), high.max(end + stroke.radius))
    }
  }

  ((x, y), (right, bottom)) =
    (in_pixels(world, vec2(low.x, high.y)), in_pixels(world, vec2(high.x, low.y)))
  BoundingBox { x, y, width: right - x, height: bottom - y }
}

// The box around her, as she's drawn just now.
pub fn her_box(world: World) -> BoundingBox {
  (stadium, ground) = (world.contest.stadium, world.deck.lift_at(0))
  her = if stadium.flight is some(jump) {
    athlete.jumping(jump, stadium.bar, ground)
  } else {
    athlete.waiting(ground, F32(world.ticks) / 60, :her)
  }

  var sketch = Sketch()
  her.draw(edit sketch)
  box_around(world, sketch.strokes)
}

// Roomy boxes around her and the bar, during a jump that's too high to need the marker.
pub fn jump_boxes(world: World) -> List<BoundingBox> {
  expect world.marker() is none
  jump = world.contest.stadium.flight else panic("she isn't in the air")
  meter = 1.0 / F64(world.camera().pixel)
  her = in_pixels(world, vec2(-2.5, meters(jump.height()) + 3))
  bar = in_pixels(world, vec2(-5, meters(world.contest.stadium.bar) + 1))
  [
    BoundingBox { x: her.0, y: her.1, width: 5.0 * meter, height: 5.0 * meter },
    BoundingBox { x: bar.0, y: bar.1, width: 10.0 * meter, height: 2.0 * meter },
  ]
}

pub fn expect_in_sight(
  tab: BrowserTab,
  boxes: [BoundingBox],
  text: Str = "hgroup, .raising, button, .marker, .remark, dl",
) {
  window = tab.bounding_box(css("canvas"))
  covers = tab.bounding_boxes(css(text))
  for box in boxes {
    expect 0.0 <= box.x <= window.width - box.width and 0.0 <= box.y <= window.height - box.height
    expect covers.filter(cover => cover.overlaps(box)) == []
  }
}

// The boxes around the pace light's ring, all along its path.
pub fn path_boxes(world: World) -> List<BoundingBox> {
  counts = pace.first_count(world.contest.stadium.round) - rounds.infield + 1
  List.filled_by(counts, k => ring_box(world, rounds.infield + k))
}

pub fn expect_path_in_sight(tab: BrowserTab, round: Round) {
  expect_in_sight(tab, path_boxes(twin_of(tab, round)))
}
