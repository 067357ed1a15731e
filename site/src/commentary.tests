import ./marks { Marks }
import ./test_helpers/player { arch_at_top, launch, playing, remark_at_verdict, run, stroke }

expect (in_meters(74_999), in_meters(108_000)) == ("74.9 m", "108.0 m")

fn advice_after(round: Round, speed: F64) -> Text {
  var contest = playing(round)
  launch(edit contest, speed)
  remark_at_verdict(edit contest).detail
}

test advice_after {
  :tranquility, 3.0 => "The near ripples came too soon. Start at the rim, and don't outrun the light."
  :tranquility, 0.6 => "The ripples straggled in. Start at the rim, and keep up with the light."
  :kepler, 1.0      => "The visitors landed late. Sweep them first, and then wait for the light."
  :tycho, 1.0       => "She didn't arch in time. Press while the ring is green."
}

test "a short stroke is blamed on the fans that it left out" {
  var contest = playing(:tranquility)
  contest.begin_stroke(-230)
  contest.drag(-190)
  expect remark_at_verdict(edit contest).detail == "Too many fans never left their seats."
}

test "a good jump is talked through, from take-off to the rival it beats" {
  var contest = playing(:tranquility)
  launch(edit contest, 1.0)
  expect remark_on(contest).headline == "She caught 100,000 ripples"
  run(edit contest, 300)
  expect remark_on(contest).headline == "Arch now!"
  arch_at_top(edit contest)
  expect remark_at_verdict(edit contest)
    == Remark { headline: "She's over!", detail: "122.5 m beats Pip Okafor of Ceres.", mood: :good }
}

test "an early press is called early" {
  var contest = playing(:tranquility)
  launch(edit contest, 1.0)
  contest.arch()
  expect remark_at_verdict(edit contest).detail.starts_with("She arched too soon.")
}

test "a tap after everyone has landed isn't taken for the wave that launched her" {
  var contest = playing(:tranquility)
  stroke(edit contest, -232, 0, 30)
  while not contest.stadium.is_seated() { contest.step() }
  stroke(edit contest, 100, 100, 10)
  expect remark_at_verdict(edit contest).detail == advice(:too_fast)
}

test "a second stroke that doesn't wait for the light is blamed on the visitors, and not its speed" {
  var contest = playing(:kepler)
  stroke(edit contest, -211, -137, 10)
  stroke(edit contest, -232, 0, 10)
  expect remark_at_verdict(edit contest).detail == advice(:visitors_late)
}

fn ending_of(signs: Str) -> Text? {
  var final = Final()
  for entry in Marks.read(signs).entries { final = final.after(entry.mark) }
  result_of(final).map(remark => "{remark.headline} | {remark.detail}")
}

test ending_of {
  "O O O XO O XO"  => "Gold! Champion of the Moon! | 1st place, shared with Vega. She cleared 108.0 m."
  "XO O O XO O XO" => "Silver medal | 2nd place. She cleared 108.0 m."
  "XO O O O XXX"   => "Bronze medal | 3rd place, shared with Mara. She cleared 100.0 m."
  "O O O XO XXX"   => "The final is over | 4th place. She cleared 100.0 m."
  "X– X– X"        => "The final is over | 7th place. No height."
  "O O O O O XX"   => none
}
