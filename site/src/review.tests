import ./contest { Contest }
import ./floor { Place }
import ./rounds { Round }
import ./test_helpers/player { await_take_off, playing, run, stroke }

type Tenths = Int where 6 <= it <= 60
data Stroke { from: Place, to: Place, speed: Tenths, pause: u8 }
type Strokes = List<Stroke> where it.size <= 4

// Where the hand is at each tick, or none while it's lifted.
fn path_of(strokes: Strokes) -> List<Place?> {
  var path = List<Place?>()
  for Stroke { from, to, speed, pause } in strokes {
    ticks = (to - from).abs() * 10 / speed + 1
    for tick in 0..=ticks { path.push(from + (to - from) * tick / ticks) }
    path.grow_by(Int(pause) + 1, none)
  }

  path.grow_by(800, none)
  path
}

// Plays until she takes off, if she does. It watches the fans, and returns the tick at which each
// bench's ripple would reach the middle, counted from her take-off, column by column.
fn arrivals_at_take_off(edit contest: Contest, strokes: Strokes) -> List<List<Int>>? {
  var arrivals = List.filled(400, List<Int>())
  for tick, hand in path_of(strokes) {
    before = copy contest.stadium.columns
    match hand {
      none => contest.lift()
      some(place) if contest.baton.held is none => contest.begin_stroke(place)
      some(place) => contest.drag(place)
    }

    contest.step()
    for id, column in contest.stadium.columns {
      if before[id] != :seated or column == :seated { continue }
      landing = tick + 239 + (if column is :dawdling(_) { 150 } else { 0 })
      arrivals[id] += List.filled_by(
        50,
        bench => landing + bench + contest.stadium.round.place_of(id).abs(),
      )
    }

    if contest.stadium.flight is not none {
      return arrivals.map(ticks => ticks.map(at => at - tick))
    }
  }

  none
}

// There are four faults, so the worst has at least a quarter of the loss, and any with over half is
// the worst.
fn expect_fair_blame(is_blamed: Bool, lost: Int, all_lost: Int) {
  expect if is_blamed { 4 * lost >= all_lost } else { 2 * lost <= all_lost }
}

test "after any strokes, seated fans and late visitors are blamed for what they really cost her" (
  round: Round,
  strokes: Strokes,
) {
  set_time_limit(5m)
  var contest = playing(round), caught = 0, seated = 0, late_visitors = 0
  arrivals = arrivals_at_take_off(edit contest, strokes) else return
  for id, ticks in arrivals {
    caught += 5 * ticks.count(at => -58 < at <= 0)

    // A leap whose ripples began to arrive ten seconds ago was no part of this try.
    leaps = ticks.chunks(50).list().filter(leap => leap[0] > -600)
    nearest = leaps.min_by(leap => (leap[0] + 53).abs()) else {
      seated += 250
      continue
    }

    if round.team_at(round.place_of(id)) == :visitors {
      late_visitors += 5 * nearest.count(at => at > 0)
    }
  }

  expect contest.stadium.flight?.caught == caught
  expect_fair_blame(contest.fault == :left_seated, seated, 100_000 - caught)
  expect_fair_blame(contest.fault == :visitors_late, late_visitors, 100_000 - caught)
}

test "a whole sweep is blamed for its speed, whatever is done too late to reach her" (
  speed: Tenths,
  from: Place,
  to: Place,
  ticks_to_go: u8,
) {
  set_time_limit(5m)
  if 9 <= speed <= 12 { return }
  var contest = playing(:tycho)
  stroke(edit contest, -302, -27, speed)
  var rehearsal = copy contest
  await_take_off(edit rehearsal)

  run(edit contest, rehearsal.round_age - contest.round_age - ticks_to_go)
  stroke(edit contest, from, to, 6400)
  await_take_off(edit contest)
  expect contest.fault == if speed > 10 { Fault.too_fast } else { Fault.too_slow }
}
