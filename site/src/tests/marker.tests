// The marker that points up to the bar.
import test_tabs { BoundingBox }
import ../lights
import ../rounds { Round }
import ../sketch { Sketch }
import ../world { Marker, World }
import ../test_helpers/hand { Pixels }
import ../test_helpers/player { land, launch, playing, run, stroke, world_with }
import ../test_helpers/twin { box_around, her_box }

test "the marker shows until the camera finds the bar, and comes back unless she knocks it off" {
  var world = world_with(playing(:tranquility))
  launch(edit world.contest, 1.0)
  expect world.marker() == Marker { across: 0.5, is_aside: false }
  is_arched = each(true, false)
  run(edit world.contest, 330)
  if is_arched { world.contest.arch() }
  expect world.marker() is none
  run(edit world.contest, 360)
  expect (world.marker() is not none) == is_arched
}

test "the marker stands aside for a jump that's too low for the camera to follow" {
  var world = world_with(playing(:tranquility))
  launch(edit world.contest, 0.4)
  expect world.marker()?.is_aside == true
  land(edit world.contest)
  expect world.marker()?.is_aside == false
}

type Percent = Int where 0 <= it <= 100

type Columns = Int where 25 <= it <= 200

// The marker is as wide as a sixth of the window, and is put anywhere near the uprights.
test "there's room for the marker only clear of all that's drawn of her and of the light" (
  round: Round,
  width: Pixels,
  height: Pixels,
  columns: Columns,
  slid: Percent,
) {
  set_time_limit(5m)
  var world = world_with(playing(round))
  world.resize(width, height)
  rim = round.left_rim()
  stroke(edit world.contest, rim, min(rim + columns, 0), 10)
  while not world.contest.stadium.is_at_rest() {
    for _ in 0..7 { world.step() }
    left = (world.marker()?.across else continue) - 0.08 - F32(slid) / 900
    bottom = lowest_room(world, left, left + 0.16) else continue
    (across, down) = (F64(width), F64(height))
    marker = BoundingBox {
      x: F64(left) * across,
      y: 0,
      width: 0.16 * across,
      height: bottom * down,
    }

    expect not her_box(world).overlaps(marker)
    if world.contest.baton.pace_light(world.contest.stadium) is some(cue) {
      var light = Sketch()
      lights.draw_pace(edit light, cue, world.crater(), 0)
      solid = light.strokes.filter(it => it.finish != :glowing)
      expect solid.all(it => not box_around(world, [it]).overlaps(marker))
    }
  }
}

// How far down the window a marker may reach, to the nearest hundredth.
fn lowest_room(world: World, left: F32, right: F32) -> F64? {
  List
    .filled_by(100, k => F64(k + 1) / 100)
    .last_where(bottom => world.has_room_for_marker(left, right, F32(bottom)))
}
