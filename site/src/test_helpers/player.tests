// Helpers for the tests that play a contest without a page.
import ../commentary { Remark, remark_on }
import ../contest { Contest }
import ../floor { Place }
import ../rounds { Round }
import ../world { World }

pub fn playing(round: Round) -> Contest {
  var contest = Contest()
  contest.choose(round)
  contest
}

pub fn world_with(take contest: Contest) -> World {
  var world = World()
  world.contest = contest
  world
}

// Every height that a crater's bar can be put at, from the usual one up.
pub fn pegs_of(round: Round) -> List<Int> {
  List.filled_by(200, meters => meters * 1000).filter(height => round.has_pegs_at(height))
}

// A fresh round with its bar at this height, by clearing each one below it.
pub fn raised_to(round: Round, bar: Int) -> Contest {
  var contest = playing(round)
  while contest.stadium.bar < bar {
    conduct(edit contest)
    arch_at_top(edit contest)
    await_verdict(edit contest)
    expect contest.can_raise()
    contest.raise()
  }

  contest
}

// A new final, with the baton in the player's hand.
pub fn in_final() -> Contest {
  var contest = Contest()
  contest.go_to_final()
  contest.take_over()
  contest
}

// Plays on to earn these marks, such as "O X– XO". Each miss is a good jump with no arch.
pub fn earn(edit contest: Contest, signs: Str) {
  for sign in signs.replace(" ", "").chars {
    if sign == '–' {
      contest.pass()
    } else {
      conduct(edit contest)
      if sign == 'O' { arch_at_top(edit contest) }
      land(edit contest)
    }

    contest.take_over()
  }
}

// Her marks, as the card has them.
pub fn card_of(contest: Contest) -> Text {
  Round.all.map(round => contest.final.marks.at(round)).join(" ").trim()
}

pub fn run(edit contest: Contest, ticks: Int) {
  for _ in 0..ticks { contest.step() }
}

// Sweeps from the left rim to the middle at so many cells a tick, and waits until she takes off.
pub fn launch(edit contest: Contest, speed: F64) {
  var place = F64(contest.stadium.round.left_rim() - 3)
  contest.begin_stroke(place.to_int_clamped())
  while contest.stadium.flight is none {
    contest.step()
    place = min(place + speed, 0.0)
    contest.drag(place.to_int_clamped())
  }

  contest.lift()
}

// Sweeps well in any crater, with an aside to any visitors, and waits until she takes off.
pub fn conduct(edit contest: Contest) {
  round = contest.stadium.round
  if round.visitors != (0, 0) {
    stroke(edit contest, round.visitors.0, round.visitors.1 - 1, 10)
    while contest.baton.count > -round.left_rim() { contest.step() }
  }

  rim = if round.right_rim() > -round.left_rim() { round.right_rim() } else { round.left_rim() }
  stroke(edit contest, rim, 0, 10)
  await_take_off(edit contest)
}

// Makes one whole stroke, at so many tenths of a cell a tick.
pub fn stroke(edit contest: Contest, from: Place, to: Place, tenths: Int) {
  contest.begin_stroke(from)
  ticks = ((to - from).abs() * 10).ceil_div(tenths)
  for tick in 1..=ticks {
    contest.step()
    contest.drag(from + (to - from) * tick / ticks)
  }

  contest.lift()
}

pub fn await_take_off(edit contest: Contest) {
  while contest.stadium.flight is none { contest.step() }
}

pub fn await_verdict(edit contest: Contest) {
  while contest.stadium.outcome() is none { contest.step() }
}

pub fn arch_at_top(edit contest: Contest) {
  while contest.stadium.flight is some(jump) and jump.age < jump.top_age() { contest.step() }
  contest.arch()
}

pub fn land(edit contest: Contest) {
  while contest.stadium.flight is not none { contest.step() }
}

pub fn settle(edit contest: Contest) {
  while not contest.stadium.is_at_rest() { contest.step() }
}

pub fn remark_at_verdict(edit contest: Contest) -> Remark {
  await_verdict(edit contest)
  remark_on(contest)
}
