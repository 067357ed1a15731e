// Every usual bar can be cleared. keys.tests wins them by keys, and raise.tests has the raised
// ones.
import ../arrows { Arrow }
import ../baton { Baton }
import ../flight { Flight }
import ../pace
import ../rounds { Round }
import ../stadium { Stadium }
import ../world { World }
import ../test_helpers/hand { Hand, Pixels }

// Conducts a wave with one hand, which drifts up to `drift` ticks ahead of the light and behind it.
fn follow_light(round: Round, drift: F64, from: Int) -> Flight {
  var stadium = Stadium(round), baton = Baton()
  for tick in 0..1200 {
    error = (drift * (F64(tick) / 20.0).sin()).to_int_clamped()
    cue = pace.due_cue(round, max(from - tick + error, 0))
    if baton.held?.is_aside != cue.is_aside { baton.lift() }
    baton.sweep_to(cue.place, edit stadium)
    stadium.step()
    if stadium.flight is some(jump) and jump.age == jump.top_age() {
      stadium.arch()
      break
    }
  }

  stadium.flight else panic("she never took off")
}

test "every bar can be cleared: following the light brings her every fan's ripple" {
  for round in Round.all {
    jump = follow_light(round, 0.0, pace.first_count(round))
    expect jump.caught == 100_000
    expect jump.verdict(round.bar) == :cleared
  }
}

test "every bar can be cleared by a hand that drifts a sixth of a second either way" {
  for round in Round.all {
    expect follow_light(round, 10.0, pace.first_count(round)).verdict(round.bar) == :cleared
  }
}

test "she falls short if the visitors get no head start" {
  expect follow_light(:kepler, 0.0, 233).verdict(Round.kepler.bar) == :too_low
  expect follow_light(:shackleton, 0.0, 283).verdict(Round.shackleton.bar) == :too_low
}

type Across = Int where -10 <= it <= 110

type Move =
  | press(Across)
  | drag(Across)
  | lift
  | wait(u8)
  | choose(Round)
  | ask_coach
  | down
  | up
  | hold(Arrow, Bool)

type Moves = List<Move> where it.size <= 12

// Makes these moves, lets go, and waits until the stadium is at rest or the coach has it.
fn settled_after(moves: Moves) -> World {
  var world = World()
  for move in moves {
    match move {
      :press(percent) => world.press(:stadium(F32(percent) / 100))
      :drag(percent) => world.drag(F32(percent) / 100)
      :lift => world.contest.lift()
      :wait(ticks) => for _ in 0..ticks { world.step() }
      :choose(round) => world.contest.choose(round)
      :ask_coach => world.contest.ask_coach()
      :down => world.press_on_light()
      :up => world.contest.lift_keys()
      :hold(arrow, is_held) => world.contest.hold(arrow, is_held)
    }
  }

  world.contest.lift()
  world.contest.lift_keys()
  var waited = 0
  while not (world.contest.stadium.is_at_rest() or world.contest.is_coached()) and waited < 2000 {
    world.contest.step()
    waited += 1
  }

  expect waited < 2000
  world
}

test "whatever the player has done, the stadium comes to rest, and its bar can still be cleared" (
  moves: Moves,
) {
  set_time_limit(5m)
  var world = settled_after(moves)
  world.contest.take_over()
  expect_win(Hand {}, edit world)
}

// Plays the round that's showing. It takes two strokes if there are visitors, and otherwise one.
fn expect_win(hand: Hand, edit world: World) {
  (round, misses) = (world.contest.stadium.round, world.contest.scorecard.misses)
  expect hand.conduct(edit world) == if round is :kepler | :shackleton { 2 } else { 1 }
  hand.finish(edit world)
  expect world.contest.scorecard.cleared.has(round) and world.contest.scorecard.misses == misses
  expect world.contest.stadium.round == round.next() and not world.contest.is_coached()
}

const steady_mouse = Hand {}
const shaky_thumb = Hand { width: 390, gap: 6, wobble: 2, pause: 45, reaction: 54 }

test "a player who follows the light and answers the ring wins all six rounds in a row" {
  set_time_limit(5m)
  hand = each(steady_mouse, shaky_thumb)
  var world = World()
  world.press(:stadium(0.5))
  world.contest.lift()
  for round in Round.all {
    expect world.contest.stadium.round == round and not world.contest.scorecard.has_all_six()
    expect_win(hand, edit world)
  }

  expect world.contest.scorecard.has_all_six()
}

type Gap = Int where 1 <= it <= 6
type Centimeters = Int where -100 <= it <= 100
type Delay = Int where 0 <= it <= 45

test "any bar can be cleared in any window, by a hand that keeps within a meter of the light" (
  round: Round,
  width: Pixels,
  height: Pixels,
  gap: Gap,
  wobble: Centimeters,
  pause: Delay,
  reaction: Delay,
) {
  set_time_limit(5m)
  var world = World()
  world.contest.choose(round)
  expect_win(Hand { width, height, gap, wobble: F32(wobble) / 100, pause, reaction }, edit world)
}
