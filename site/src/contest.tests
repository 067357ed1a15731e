import ./player { arch_at_top, land, launch, run }

test "a clearance is scored, and leads to the next crater" {
  var contest = Contest()
  launch(edit contest, 1.0)
  arch_at_top(edit contest)
  land(edit contest)
  expect contest.stadium.round == :copernicus and contest.stadium.is_at_rest()
  expect contest.scorecard.cleared == Set.of([Round.tranquility])
  expect (contest.scorecard.best, contest.scorecard.misses) == (122_500, 0)
  expect not contest.scorecard.is_champion()
}

test "a miss is counted once, and she tries the same bar again" {
  var contest = Contest()
  launch(edit contest, 1.0)
  land(edit contest)
  expect contest.stadium.round == :tranquility
  expect (contest.scorecard.best, contest.scorecard.misses) == (0, 1)
}

test "a pointer that isn't pressed stirs nobody, and a flick that's let go reaches everybody" {
  var contest = Contest()
  contest.choose(:tranquility)
  contest.drag(-100)
  run(edit contest, 5)
  expect contest.stadium.is_seated()
  contest.begin_stroke(-240)
  contest.drag(0)
  contest.lift()
  expect not contest.stadium.columns.has(:seated)
}
