// The coach's tour, Show me, and taking the baton from her.
import ../commentary { remark_on }
import ../contest { Contest }
import ../rounds { Round }
import ../scorecard { Scorecard }
import ../stadium { Stadium }
import ../world { World }
import ../test_helpers/player { await_verdict, land, playing, run }

test "left alone, the coach clears every bar in turn, and none of it is scored" {
  var contest = Contest()
  for round in Round.all {
    await_verdict(edit contest)
    expect contest.stadium.round == round and contest.winning_jump()?.caught == 100_000
    land(edit contest)
  }

  expect contest.scorecard == Scorecard()
}

test "the coach steps in after half a minute, and the player gets their own round back" {
  var contest = playing(:tycho)
  run(edit contest, 1799)
  expect not contest.is_coached()
  run(edit contest, 2000)
  expect contest.is_coached() and contest.stadium.round == :kepler
  contest.take_over()
  expect not contest.is_coached() and contest.stadium == Stadium(:tycho)
}

test "a coach who's asked to show a round hands it back afterward" {
  var contest = playing(:kepler)
  contest.ask_coach()
  while contest.winning_jump() is none { contest.step() }
  land(edit contest)
  expect not contest.is_coached() and contest.stadium == Stadium(:kepler)
}

// The coach's fans are in the air at 0, her ripples are gathering at 300, the ring is green at 660,
// she has arched at 700, and the crowd is celebrating at 1100.
test "a press at any stage of the coach's jump leaves the player nothing of it" {
  var world = World()
  for _ in 0..each(0, 300, 660, 700, 1100) { world.step() }
  expect not world.contest.stadium.is_at_rest()
  world.press(:stadium(0.5))
  world.contest.lift()
  for _ in 0..700 { world.step() }
  expect world.contest.stadium == Stadium(:tranquility)
  expect world.contest.scorecard == Scorecard()
}

test "Down during the coach's jump begins on the light, in a fresh stadium" {
  var world = World(), fresh = Stadium(:tranquility)
  world.contest.hold(:right, true)
  world.contest.lift_keys()
  run(edit world.contest, 600)
  expect world.contest.is_coached() and world.contest.stadium.flight is not none
  world.press_on_light()
  fresh.cue(rounds.Cue { place: -229 })
  expect not world.contest.is_coached() and world.contest.stadium == fresh
  expect world.contest.baton.held?.place == -229
}

test "the viewer isn't told to arch the coach's jump" {
  var contest = Contest()
  while contest.stadium.flight?.ticks_until_arch() != 0 { contest.step() }
  expect remark_on(contest).headline == "The coach presses on green"
}
