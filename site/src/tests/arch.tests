// Her one press, and the ring that calls for it.
import ../commentary { remark_on }
import ../music
import ../world { World }
import ../test_helpers/hand { shows_green }
import ../test_helpers/player { launch, playing, stroke, world_with }

fn would_clear_if_pressed(world: World) -> Bool {
  var pressed = copy world
  pressed.press(:stadium(0.5))
  pressed.contest.stadium.flight?.verdict(75_000) == :cleared
}

// Watches a whole flight, after a sweep at this speed, and counts the ticks when the ring is green.
fn green_ticks(speed: F64, presses_early: Bool) -> Int {
  var world = world_with(playing(:tranquility)), ticks = 0
  launch(edit world.contest, speed)
  if presses_early { world.press(:stadium(0.5)) }
  while world.contest.stadium.flight is not none {
    is_green = shows_green(world)
    expect is_green == would_clear_if_pressed(world)
    expect is_green == (remark_on(world.contest).headline == "Arch now!")
    chimes = music.notes_for(world.contest.stadium).has(music.Note { pitch: 24 })
    expect chimes == (is_green and ticks == 0)
    if is_green { ticks += 1 }
    world.step()
  }

  ticks
}

test green_ticks {
  1.0, false => 55
  1.0, true  => 0
  3.0, false => 0
}

test "a click on a stand is her one press, and also stirs its fans if her jump is under 45 m" {
  (nearest, fans, height, stirs) = each((-180, 26_500, 41_209, true), (-170, 31_500, 45_369, false))
  var world = world_with(playing(:tranquility))
  stroke(edit world.contest, -232, nearest, 10)
  while world.contest.stadium.flight is none { world.step() }
  for _ in 0..30 { world.step() }
  expect world.contest.stadium.is_seated()
  world.press(:stadium(0.25))
  jump = world.contest.stadium.flight else panic("she's in the air")
  expect (jump.caught, jump.top_height()) == (fans, height) and jump.arched_at == 30
  expect world.contest.stadium.is_seated() == not stirs
}
