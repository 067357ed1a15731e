// Conducting by mouse or finger.
import ../rounds { ColumnId, Round }
import ../world { World }
import ../test_helpers/hand { Pixels }
import ../test_helpers/player { launch, playing, run, world_with }

test "a pointer that isn't pressed stirs nobody, and a flick that's let go reaches everybody" {
  var contest = playing(:tranquility)
  contest.drag(-100)
  run(edit contest, 5)
  expect contest.stadium.is_seated()
  contest.begin_stroke(-240)
  contest.drag(0)
  contest.lift()
  expect not contest.stadium.columns.has(:seated)
}

test "the baton glides after a jerk of the pointer, and has caught up in half a second" {
  (from, to) = each((-229, -30), (229, 30))
  var contest = playing(:tranquility)
  contest.begin_stroke(from)
  contest.drag(to)
  run(edit contest, 1)
  expect 200 < contest.stadium.columns.count(column => column == :seated) < 380
  run(edit contest, 29)
  expect contest.baton.held?.place == to and not contest.stadium.columns.has(:seated)
}

test "a press stirs the fans who are drawn under it" (
  round: Round,
  id: ColumnId,
  width: Pixels,
  height: Pixels,
) {
  var world = World()
  world.contest.choose(round)
  world.resize(width, height)
  foot = world.deck.point(round.place_of(id), world.crater())
  world.press(:stadium((world.camera().to_clip(foot).x + 1) / 2))
  expect world.contest.baton.held?.place == round.place_of(id)
  expect world.contest.stadium.columns[id] != :seated
}

test "a sweep that begins as she falls from a miss sends the fans up" {
  var world = world_with(playing(:tranquility))
  launch(edit world.contest, 3.0)
  while world.contest.stadium.flight is some(jump) and jump.age < jump.speed() - 30 { world.step() }
  world.press(:stadium((world.camera().to_clip(world.crater().left_rim).x + 1) / 2))
  world.drag(0.5)
  world.contest.lift()
  expect not world.contest.stadium.columns.has(:seated)
}
