// Practice's score, and which round comes next.
import ../commentary { remark_on }
import ../rounds { Round }
import ../stadium { Stadium }
import ../test_helpers/player {
  arch_at_top, await_verdict, conduct, land, launch, playing, remark_at_verdict, run,
}

test "a clearance is scored, and leads to the next crater" {
  var contest = playing(:tranquility)
  launch(edit contest, 1.0)
  arch_at_top(edit contest)
  land(edit contest)
  expect contest.stadium.round == :copernicus and contest.stadium.is_at_rest()
  expect contest.scorecard.cleared == Set.of([Round.tranquility])
  expect (contest.scorecard.best, contest.scorecard.misses) == (122_500, 0)
  expect not contest.scorecard.has_all_six()
}

test "a miss is counted once, and she tries the same bar again" {
  var contest = playing(:tranquility)
  launch(edit contest, 1.0)
  land(edit contest)
  expect contest.stadium.round == :tranquility
  expect (contest.scorecard.best, contest.scorecard.misses) == (0, 1)
}

test "the crowd celebrates a win, and none of its ripples is left for the next try" {
  var contest = playing(:tranquility), leaping = 0
  launch(edit contest, 1.0)
  arch_at_top(edit contest)
  while contest.stadium.flight is not none {
    leaping = contest.stadium.columns.count(column => column != :seated)
    contest.step()
  }

  expect leaping == 400
  run(edit contest, 700)
  expect contest.stadium == Stadium(:copernicus)
}

test "a player who moves on as the confetti flies keeps their win" {
  var contest = playing(:tranquility)
  launch(edit contest, 1.0)
  arch_at_top(edit contest)
  run(edit contest, 180)
  contest.choose(:copernicus)
  expect contest.scorecard.cleared == Set.of([Round.tranquility])
}

test "starting over neither dodges a miss nor counts one twice" {
  var contest = playing(:tranquility)
  launch(edit contest, 1.0)
  contest.choose(:tranquility)
  expect contest.scorecard.misses == 1
  launch(edit contest, 1.0)
  await_verdict(edit contest)
  contest.choose(:tranquility)
  expect contest.scorecard.misses == 2
}

test "Practice's sixth bar is called all six cleared, and no medal is spoken of" {
  var contest = playing(:tranquility)
  for round in Round.all {
    expect not remark_on(contest).headline.contains("medal")
    conduct(edit contest)
    arch_at_top(edit contest)
    expect remark_at_verdict(edit contest).headline
      == if round == :shackleton { "All six cleared" } else { "She's over!" }
    land(edit contest)
  }
}
