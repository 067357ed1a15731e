import ./commentary
import ./contest { Contest }
import ./music
import ./test_helpers/falling { expect_free_fall }
import ./test_helpers/hand { shows_green }
import ./test_helpers/player { arch_at_top, await_verdict, launch, playing, world_with }

// Where the middle of the bar is drawn at each tick, from the verdict until the flight is over.
fn bar_heights(edit contest: Contest) -> List<F32> {
  var heights = List<F32>()
  await_verdict(edit contest)
  while contest.stadium.flight is not none {
    var sketch = Sketch()
    draw_jump(edit sketch, contest.stadium, 0, 0, :her)
    bar = sketch.strokes.max_by(stroke => (stroke.to - stroke.from).length().to_int_clamped())
      else panic("nothing is drawn")
    heights.push((bar.from.y + bar.to.y) / 2)
    contest.step()
  }

  heights
}

test "a bar that she hits is drawn in free fall, from its pegs to the mat" {
  var contest = playing(:tranquility)
  launch(edit contest, 1.0)
  heights = bar_heights(edit contest)
  expect heights[0] == 75 and heights[1] > 75
  expect_free_fall(heights.filter(height => height > 0.21))
  expect (heights[heights.size - 1] - 0.2).abs() < 0.001
}

test "the bar stays on its pegs if she goes over it, or never reaches it" {
  var contest = playing(:tranquility)
  launch(edit contest, each(1.0, 3.0))
  arch_at_top(edit contest)
  expect bar_heights(edit contest).all(height => height == 75)
}

fn would_clear_if_pressed(world: World) -> Bool {
  var pressed = copy world
  pressed.press(:stadium(0.5))
  pressed.contest.stadium.flight?.verdict(75_000) == :cleared
}

// Watches a whole flight, after a sweep at this speed, and counts the ticks when the ring is green.
fn green_ticks(speed: F64, presses_early: Bool) -> Int {
  var world = world_with(playing(:tranquility)), ticks = 0
  launch(edit world.contest, speed)
  if presses_early { world.press(:stadium(0.5)) }
  while world.contest.stadium.flight is not none {
    is_green = shows_green(world)
    expect is_green == would_clear_if_pressed(world)
    expect is_green == (commentary.remark_on(world.contest).headline == "Arch now!")
    chimes = music.notes_for(world.contest.stadium).has(music.Note { pitch: 24 })
    expect chimes == (is_green and ticks == 0)
    if is_green { ticks += 1 }
    world.step()
  }

  ticks
}

test green_ticks {
  1.0, false => 55
  1.0, true  => 0
  3.0, false => 0
}
