import ./commentary { remark_on }
import ./contest { Contest }
import ./floor { Place }
import ./rounds { Round }
import ./test_helpers/player { playing, settle, stroke }

const not_enough = "Not enough to lift her"

// Someone who watches the fans, and knows when the page owes an answer. `wave` has the columns that
// have stirred, and `owed` is the number of fans in the wave that's to be answered.
data Spectator {
  contest: Contest,
  wave: Set<Int> = Set(),
  has_stroke_launched: Bool = false,
  owed: Int? = none,
}

fn Spectator.watch(edit self, act: fn(edit Contest)) {
  before = copy @contest.stadium
  act(edit @contest)
  after = @contest.stadium
  for id, column in after.columns {
    if before.columns[id] == :seated and column != :seated { _ = @wave.add(id) }
  }

  if before.flight is none and after.flight is not none { @has_stroke_launched = true }
  if @has_stroke_launched { @wave = Set() }
  if not after.is_at_rest() {
    @owed = none
  } else if not before.is_at_rest() {
    if 250 * @wave.size >= 10_000 { @owed = 250 * @wave.size }
    (@wave, @has_stroke_launched) = (Set(), false)
  }

  remark = remark_on(@contest)
  expect (remark.headline == not_enough) == (@owed is not none)

  // She missed over 88,000 ripples, and the worst of four faults has at least a quarter of those.
  seated = 100_000 - (@owed else return)
  if remark.detail == "Too many fans never left their seats." {
    expect seated >= 22_000
  } else if not remark.detail.contains("before she was ready") {
    expect seated <= 50_000
  }
}

type Length = Int where -120 <= it <= 120
type Ticks = Int where 1 <= it <= 700
data Stroke { from: Place, length: Length, ticks: Ticks, pause: Ticks }
type Strokes = List<Stroke> where it.size <= 3

test "after any strokes, just the waves of 10,000 fans that didn't launch her are answered" (
  round: Round,
  strokes: Strokes,
) {
  set_time_limit(5m)
  var seen = Spectator { contest: playing(round) }
  for Stroke { from, length, ticks, pause } in strokes {
    (seen.owed, seen.has_stroke_launched) = (none, false)
    seen.watch((edit contest) => contest.begin_stroke(from))
    for tick in 1..=ticks + pause {
      if tick <= ticks {
        seen.contest.drag((from + length * tick / ticks).clamp(-320, 320))
      }

      if tick == ticks { seen.watch((edit contest) => contest.lift()) }
      seen.watch((edit contest) => contest.step())
    }
  }

  while not seen.contest.stadium.is_at_rest() { seen.watch((edit contest) => contest.step()) }
}

test "a crawl over all the seats is blamed for its timing, in any crater and either direction" {
  set_time_limit(5m)
  (round, tenths) = (Round.all[each(0..6)], each(1, 2))
  rim = max(-round.left_rim(), round.right_rim())
  (from, to, advice) =
    each((rim, 27, "The ripples straggled in."), (27, rim, "The near ripples came too soon."))
  var contest = playing(round)
  stroke(edit contest, from, to, tenths)
  settle(edit contest)
  expect remark_on(contest).headline == not_enough
  expect remark_on(contest).detail.starts_with(advice)
}
