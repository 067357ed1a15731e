// The rivals' jumps, and cutting one short.
import shading { Vec2 }
import ../athlete
import ../commentary { remark_on }
import ../figure { Pose }
import ../places { Athlete }
import ../props
import ../rounds { Round }
import ../scorecard { Scorecard }
import ../stadium { Stadium }
import ../world { World }
import ../test_helpers/player { card_of, earn, in_final, run }

// A final that has just been passed up to this round.
fn arriving_at(round: Round) -> World {
  var world = World()
  world.contest.go_to_final()
  for _ in 0..Int(round) { world.contest.pass() }
  world
}

// The heights of all that's drawn in someone's suit.
fn drawn_at(world: World, who: Athlete) -> List<F32> {
  suit = athlete.posed(who, Vec2.zero(), Pose {}).suit
  props.in_front_of_fans(world, 0).strokes.filter(it => it.color == suit).map(it => it.from.y)
}

test "each rival rides a real wave over their own bar, by less than 3 m, whatever Space does" {
  set_time_limit(5m)
  round = Round.all[each(0..6)]
  var world = arriving_at(round), top = 0, leapt = Set<Int>()
  card = card_of(world.contest)
  while world.contest.is_rivals_turn() {
    stadium = copy world.contest.stadium
    for id, column in stadium.columns {
      if column != :seated and stadium.flight is none { _ = leapt.add(id) }
    }

    if stadium.flight is some(jump) and jump.age == jump.top_age() {
      top = jump.height()
      expect jump.verdict(round.bar) == :cleared and jump.caught == 250 * leapt.size
      heights = drawn_at(world, :rival(round))
      expect not heights.is_empty() and heights.all(y => (y - F32(top) / 1000).abs() < 2)
      expect drawn_at(world, :her).is_empty()
    }

    expect remark_on(world.contest).headline.starts_with(round.rival)
    world.contest.arch()
    world.step()
  }

  expect round.bar <= top < round.bar + 3000
  expect world.contest.stadium == Stadium(round) and not world.contest.is_watching()
  expect card_of(world.contest) == card and world.contest.scorecard == Scorecard()
}

// The fans are in the air at 300, their ripples are gathering at 540, the rival has arched at 830,
// and the crowd is celebrating at 1150.
test "a press, Down or R cuts a rival's jump short, and leaves her nothing of it" {
  var world = arriving_at(:tranquility), fresh = Stadium(:tranquility)
  run(edit world.contest, each(300, 540, 830, 1150))
  expect world.contest.is_rivals_turn() and not world.contest.stadium.is_at_rest()
  match each(0..3) {
    0 => world.press(:stadium(0.5))
    1 => world.contest.start_over()
    else => {
      world.press_on_light()
      fresh.cue(rounds.Cue { place: -229 })
      expect world.contest.baton.held?.place == -229
    }
  }

  expect world.contest.stadium == fresh and not world.contest.is_watching()
  expect world.contest.is_in_final() and card_of(world.contest) == ""
}

type Percent = Int where 0 <= it <= 100
type Drags = List<(Percent, u8)> where it.size <= 4
type Tenths = Int where 0 <= it <= 190

test "the press that cuts any rival short stirs nobody, wherever it lands and goes on to" (
  round: Round,
  moment: Tenths,
  from: Percent,
  drags: Drags,
) {
  set_time_limit(5m)
  var world = arriving_at(round)
  run(edit world.contest, 6 * moment)
  expect world.contest.is_rivals_turn()
  card = card_of(world.contest)
  world.press(:stadium(F32(from) / 100))
  for (to, ticks) in drags {
    world.drag(F32(to) / 100)
    run(edit world.contest, Int(ticks))
    expect world.contest.stadium == Stadium(round)
  }

  world.contest.lift()
  expect world.contest.stadium == Stadium(round) and world.contest.baton.held is none
  expect world.contest.is_between_tries() and not world.contest.is_watching()
  expect card_of(world.contest) == card
}

test "a rival jumps when she first reaches their bar, and never again in that final" {
  var contest = in_final()
  contest.go_to_practice()
  contest.go_to_final()
  expect not contest.is_watching()
  earn(edit contest, "X")
  player.conduct(edit contest)
  player.arch_at_top(edit contest)
  contest.go_to_practice()
  contest.go_to_final()
  expect contest.is_rivals_turn() and contest.stadium == Stadium(:copernicus)
  contest.new_final()
  expect contest.is_rivals_turn() and contest.stadium == Stadium(:tranquility)
}
