// The answer to a wave that doesn't launch her.
import ../commentary { remark_on }
import ../contest { Contest }
import ../floor { Place }
import ../rounds { Round }
import ../test_helpers/player { launch, playing, remark_at_verdict, run, settle, stroke }

const not_enough = "Not enough to lift her"

const first_briefing = "Drag from the rim to the middle"

test "a sweep of 15 seconds isn't enough, isn't a miss, and is answered until the next stroke" {
  var contest = playing(:tranquility)
  contest.begin_stroke(-229)
  for tick in 1..=900 {
    contest.step()
    contest.drag(-229 + 199 * tick / 900)
  }

  contest.lift()
  settle(edit contest)
  run(edit contest, each(0, 1700))
  expect remark_on(contest).headline == "Not enough to lift her"
  expect remark_on(contest).detail
    == "The ripples straggled in. Start at the rim, and keep up with the light."
  expect contest.scorecard.misses == 0
  contest.begin_stroke(each(-229, 0))
  expect remark_on(contest).headline == first_briefing
}

// The fans whom a stroke at the light's pace stirs, and the headline once they've settled.
fn answer_to(from: Int, to: Int) -> (Int, Text) {
  var contest = playing(:tranquility)
  stroke(edit contest, from, to, 10)
  fans = 250 * contest.stadium.columns.count(column => column != :seated)
  settle(edit contest)
  remark = remark_on(contest)
  expect remark.headline == first_briefing
    or remark.detail == "Too many fans never left their seats."
  (fans, remark.headline)
}

test answer_to {
  -150, -135 => (11_000, "Not enough to lift her")
  -150, -137 => (10_000, "Not enough to lift her")
  -150, -138 => (9500, first_briefing)
  -130, -130 => (3500, first_briefing)
}

test "fans who bounce under a resting baton are only counted once" {
  var contest = playing(:tranquility)
  contest.begin_stroke(-130)
  run(edit contest, 1500)
  contest.lift()
  settle(edit contest)
  expect remark_on(contest).headline == first_briefing
}

test "a wave that launches her too low gets no second answer, even if its stroke goes on" {
  var contest = playing(:tranquility)
  contest.begin_stroke(-230)
  contest.drag(-190)
  expect remark_at_verdict(edit contest).headline.ends_with("isn't enough")
  contest.drag(each(-190, -165))
  contest.lift()
  settle(edit contest)
  expect remark_on(contest).headline == first_briefing
}

test "a good wave that reaches the mat while she's in the air is told so" {
  var contest = playing(:tranquility)
  launch(edit contest, 1.0)
  stroke(edit contest, -232, -27, 10)
  settle(edit contest)
  expect remark_on(contest).detail == "The ripples came before she was ready. Wait for the light."
  expect contest.scorecard.misses == 1
}

test "a fresh round or the coach ends the answer to a weak wave" {
  var contest = playing(:tranquility)
  stroke(edit contest, -150, -135, 10)
  settle(edit contest)
  match each(0..3) {
    0 => contest.choose(:tranquility)
    1 => contest.ask_coach()
    else => run(edit contest, 1800)
  }

  expect remark_on(contest).headline == first_briefing
}

// Someone who watches the fans, and knows when the page owes an answer. `wave` has the columns that
// have stirred, and `owed` is the number of fans in the wave that's to be answered.
data Spectator {
  contest: Contest,
  wave: Set<Int> = Set(),
  has_stroke_launched: Bool = false,
  owed: Int? = none,
}

fn Spectator.watch(edit self, act: fn(edit Contest)) {
  before = copy @contest.stadium
  act(edit @contest)
  after = @contest.stadium
  for id, column in after.columns {
    if before.columns[id] == :seated and column != :seated { _ = @wave.add(id) }
  }

  if before.flight is none and after.flight is not none { @has_stroke_launched = true }
  if @has_stroke_launched { @wave = Set() }
  if not after.is_at_rest() {
    @owed = none
  } else if not before.is_at_rest() {
    if 250 * @wave.size >= 10_000 { @owed = 250 * @wave.size }
    (@wave, @has_stroke_launched) = (Set(), false)
  }

  remark = remark_on(@contest)
  expect (remark.headline == not_enough) == (@owed is not none)

  // She missed over 88,000 ripples, and the worst of four faults has at least a quarter of those.
  seated = 100_000 - (@owed else return)
  if remark.detail == "Too many fans never left their seats." {
    expect seated >= 22_000
  } else if not remark.detail.contains("before she was ready") {
    expect seated <= 50_000
  }
}

type Length = Int where -120 <= it <= 120
type Ticks = Int where 1 <= it <= 700
data Stroke { from: Place, length: Length, ticks: Ticks, pause: Ticks }
type Strokes = List<Stroke> where it.size <= 3

test "after any strokes, just the waves of 10,000 fans that didn't launch her are answered" (
  round: Round,
  strokes: Strokes,
) {
  set_time_limit(5m)
  var seen = Spectator { contest: playing(round) }
  for Stroke { from, length, ticks, pause } in strokes {
    (seen.owed, seen.has_stroke_launched) = (none, false)
    seen.watch((edit contest) => contest.begin_stroke(from))
    for tick in 1..=ticks + pause {
      if tick <= ticks {
        seen.contest.drag((from + length * tick / ticks).clamp(-320, 320))
      }

      if tick == ticks { seen.watch((edit contest) => contest.lift()) }
      seen.watch((edit contest) => contest.step())
    }
  }

  while not seen.contest.stadium.is_at_rest() { seen.watch((edit contest) => contest.step()) }
}

test "a crawl over all the seats is blamed for its timing, in any crater and either direction" {
  set_time_limit(5m)
  (round, tenths) = (Round.all[each(0..6)], each(1, 2))
  rim = max(-round.left_rim(), round.right_rim())
  (from, to, advice) =
    each((rim, 27, "The ripples straggled in."), (27, rim, "The near ripples came too soon."))
  var contest = playing(round)
  stroke(edit contest, from, to, tenths)
  settle(edit contest)
  expect remark_on(contest).headline == not_enough
  expect remark_on(contest).detail.starts_with(advice)
}
