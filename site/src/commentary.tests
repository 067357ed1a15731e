import ./marks { Marks }
import ./test_helpers/player {
  arch_at_top, await_verdict, conduct, land, launch, playing, run, settle, stroke,
}

expect (in_meters(74_999), in_meters(108_000)) == ("74.9 m", "108.0 m")

fn remark_at_verdict(edit contest: Contest) -> Remark {
  await_verdict(edit contest)
  remark_on(contest)
}

fn advice_after(round: Round, speed: F64) -> Text {
  var contest = playing(round)
  launch(edit contest, speed)
  remark_at_verdict(edit contest).detail
}

test advice_after {
  :tranquility, 3.0 => "The near ripples came too soon. Start at the rim, and don't outrun the light."
  :tranquility, 0.6 => "The ripples straggled in. Start at the rim, and keep up with the light."
  :kepler, 1.0      => "The visitors landed late. Sweep them first, and then wait for the light."
  :tycho, 1.0       => "She didn't arch in time. Press while the ring is green."
}

test "a short stroke is blamed on the fans that it left out" {
  var contest = playing(:tranquility)
  contest.begin_stroke(-230)
  contest.drag(-190)
  expect remark_at_verdict(edit contest).detail == "Too many fans never left their seats."
}

test "a good jump is talked through, from take-off to the rival it beats" {
  var contest = playing(:tranquility)
  launch(edit contest, 1.0)
  expect remark_on(contest).headline == "She caught 100,000 ripples"
  run(edit contest, 300)
  expect remark_on(contest).headline == "Arch now!"
  arch_at_top(edit contest)
  expect remark_at_verdict(edit contest)
    == Remark { headline: "She's over!", detail: "122.5 m beats Pip Okafor of Ceres.", mood: :good }
}

test "an early press is called early" {
  var contest = playing(:tranquility)
  launch(edit contest, 1.0)
  contest.arch()
  expect remark_at_verdict(edit contest).detail.starts_with("She arched too soon.")
}

test "a tap after everyone has landed isn't taken for the wave that launched her" {
  var contest = playing(:tranquility)
  stroke(edit contest, -232, 0, 30)
  while not contest.stadium.is_seated() { contest.step() }
  stroke(edit contest, 100, 100, 10)
  expect remark_at_verdict(edit contest).detail == advice(:too_fast)
}

test "a second stroke that doesn't wait for the light is blamed on the visitors, and not its speed" {
  var contest = playing(:kepler)
  stroke(edit contest, -211, -137, 10)
  stroke(edit contest, -232, 0, 10)
  expect remark_at_verdict(edit contest).detail == advice(:visitors_late)
}

const first_briefing = "Drag from the rim to the middle"

test "a sweep of 15 seconds isn't enough, isn't a miss, and is answered until the next stroke" {
  var contest = playing(:tranquility)
  contest.begin_stroke(-229)
  for tick in 1..=900 {
    contest.step()
    contest.drag(-229 + 199 * tick / 900)
  }

  contest.lift()
  settle(edit contest)
  run(edit contest, each(0, 1700))
  expect remark_on(contest).headline == "Not enough to lift her"
  expect remark_on(contest).detail
    == "The ripples straggled in. Start at the rim, and keep up with the light."
  expect contest.scorecard.misses == 0
  contest.begin_stroke(each(-229, 0))
  expect remark_on(contest).headline == first_briefing
}

// The fans whom a stroke at the light's pace stirs, and the headline once they've settled.
fn answer_to(from: Int, to: Int) -> (Int, Text) {
  var contest = playing(:tranquility)
  stroke(edit contest, from, to, 10)
  fans = 250 * contest.stadium.columns.count(column => column != :seated)
  settle(edit contest)
  remark = remark_on(contest)
  expect remark.headline == first_briefing
    or remark.detail == "Too many fans never left their seats."
  (fans, remark.headline)
}

test answer_to {
  -150, -135 => (11_000, "Not enough to lift her")
  -150, -137 => (10_000, "Not enough to lift her")
  -150, -138 => (9500, first_briefing)
  -130, -130 => (3500, first_briefing)
}

test "fans who bounce under a resting baton are only counted once" {
  var contest = playing(:tranquility)
  contest.begin_stroke(-130)
  run(edit contest, 1500)
  contest.lift()
  settle(edit contest)
  expect remark_on(contest).headline == first_briefing
}

test "a wave that launches her too low gets no second answer, even if its stroke goes on" {
  var contest = playing(:tranquility)
  contest.begin_stroke(-230)
  contest.drag(-190)
  expect remark_at_verdict(edit contest).headline.ends_with("isn't enough")
  contest.drag(each(-190, -165))
  contest.lift()
  settle(edit contest)
  expect remark_on(contest).headline == first_briefing
}

test "a good wave that reaches the mat while she's in the air is told so" {
  var contest = playing(:tranquility)
  launch(edit contest, 1.0)
  stroke(edit contest, -232, -27, 10)
  settle(edit contest)
  expect remark_on(contest).detail == "The ripples came before she was ready. Wait for the light."
  expect contest.scorecard.misses == 1
}

test "a fresh round or the coach ends the answer to a weak wave" {
  var contest = playing(:tranquility)
  stroke(edit contest, -150, -135, 10)
  settle(edit contest)
  match each(0..3) {
    0 => contest.choose(:tranquility)
    1 => contest.ask_coach()
    else => run(edit contest, 1800)
  }

  expect remark_on(contest).headline == first_briefing
}

test "Practice's sixth bar is called all six cleared, and no medal is spoken of" {
  var contest = playing(:tranquility)
  for round in Round.all {
    expect not remark_on(contest).headline.contains("medal")
    conduct(edit contest)
    arch_at_top(edit contest)
    expect remark_at_verdict(edit contest).headline
      == if round == :shackleton { "All six cleared" } else { "She's over!" }
    land(edit contest)
  }
}

fn ending_of(signs: Str) -> Text? {
  var final = Final()
  for entry in Marks.read(signs).entries { final = final.after(entry.mark) }
  result_of(final).map(remark => "{remark.headline} | {remark.detail}")
}

test ending_of {
  "O O O XO O XO"  => "Gold! Champion of the Moon! | 1st place, shared with Vega. She cleared 108.0 m."
  "XO O O XO O XO" => "Silver medal | 2nd place. She cleared 108.0 m."
  "XO O O O XXX"   => "Bronze medal | 3rd place, shared with Mara. She cleared 100.0 m."
  "O O O XO XXX"   => "The final is over | 4th place. She cleared 100.0 m."
  "X– X– X"        => "The final is over | 7th place. No height."
  "O O O O O XX"   => none
}
