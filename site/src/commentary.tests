import ./player { arch_at_top, launch, playing, run, stroke }

expect (in_meters(74_999), in_meters(108_000)) == ("74.9 m", "108.0 m")

fn remark_at_verdict(edit contest: Contest) -> Remark {
  while contest.stadium.outcome() is none { contest.step() }
  remark_on(contest)
}

fn advice_after(round: Round, speed: F64) -> Text {
  var contest = playing(round)
  launch(edit contest, speed)
  remark_at_verdict(edit contest).detail
}

test advice_after {
  :tranquility, 3.0 => "The near ripples came too soon. Start at the rim, and don't outrun the light."
  :tranquility, 0.6 => "The ripples straggled in. Start at the rim, and keep up with the light."
  :kepler, 1.0      => "The visitors landed late. Sweep them first, and then wait for the light."
  :tycho, 1.0       => "She didn't arch in time. Press while the ring is green."
}

test "a short stroke is blamed on the fans that it left out" {
  var contest = playing(:tranquility)
  contest.begin_stroke(-230)
  contest.drag(-190)
  expect remark_at_verdict(edit contest).detail == "Too many fans never left their seats."
}

test "a good jump is talked through, from take-off to the rival it beats" {
  var contest = playing(:tranquility)
  launch(edit contest, 1.0)
  expect remark_on(contest).headline == "She caught 100,000 ripples"
  run(edit contest, 300)
  expect remark_on(contest).headline == "Arch now!"
  arch_at_top(edit contest)
  expect remark_at_verdict(edit contest)
    == Remark { headline: "She's over!", detail: "122.5 m beats Pip Okafor of Ceres.", mood: :good }
}

test "an early press is called early" {
  var contest = playing(:tranquility)
  launch(edit contest, 1.0)
  contest.arch()
  expect remark_at_verdict(edit contest).detail.starts_with("She arched too soon.")
}

test "the viewer isn't told to arch the coach's jump" {
  var contest = Contest()
  while contest.stadium.flight?.ticks_until_arch() != 0 { contest.step() }
  expect remark_on(contest).headline == "The coach presses on green"
}

test "a tap after everyone has landed isn't taken for the wave that launched her" {
  var contest = playing(:tranquility)
  stroke(edit contest, -232, 0, 30)
  while not contest.stadium.is_seated() { contest.step() }
  stroke(edit contest, 100, 100, 10)
  expect remark_at_verdict(edit contest).detail == advice(:too_fast)
}

test "a second stroke that doesn't wait for the light is blamed on the visitors, and not its speed" {
  var contest = playing(:kepler)
  stroke(edit contest, -211, -137, 10)
  stroke(edit contest, -232, 0, 10)
  expect remark_at_verdict(edit contest).detail == advice(:visitors_late)
}
