// Raising the bar in Practice.
import ../commentary { remark_on }
import ../contest { Contest }
import ../rounds { Round }
import ../stadium { Stadium }
import ../test_helpers/hand { Hand, shows_green }
import ../test_helpers/player {
  arch_at_top, await_take_off, await_verdict, conduct, earn, land, pegs_of, playing, raised_to, run,
  stroke, world_with,
}

fn is_fresh_at(contest: Contest, round: Round, bar: Int) -> Bool {
  not contest.is_watching() and contest.stadium == Stadium(round, bar: bar)
}

test "a clearance earns one raise in its own crater, which starts the round over" {
  var contest = playing(:tranquility)
  contest.raise()
  expect not contest.can_raise() and is_fresh_at(contest, :tranquility, 75_000)
  earn(edit contest, "O")
  expect not contest.can_raise() and is_fresh_at(contest, :copernicus, 88_000)
  contest.choose(:tranquility)
  stroke(edit contest, -232, 0, 10)
  for _ in 0..2 {
    contest.raise()
    expect not contest.can_raise() and is_fresh_at(contest, :tranquility, 80_000)
  }

  expect contest.scorecard.misses == 0
}

test "77.8 m gets no green ring at a bar of 80 m, and is a miss that takes nothing away" {
  var world = world_with(raised_to(:tranquility, 80_000))
  stroke(edit world.contest, -232, -104, 10)
  while world.contest.stadium.outcome() is none {
    expect not shows_green(world) and remark_on(world.contest).headline != "Arch now!"
    if world.contest.stadium.flight is some(jump) and jump.age == jump.top_age() {
      expect jump.caught == 64_500 and remark_on(world.contest).detail == "The bar is at 80.0 m."
      world.press(:stadium(0.5))
    }

    world.step()
  }

  expect remark_on(world.contest).headline == "77.8 m isn't enough"
  world.contest.start_over()
  score = world.contest.scorecard
  expect score.misses == 1 and score.cleared.has(:tranquility)
  expect score.highest_bar(:tranquility) == 75_000
  expect is_fresh_at(world.contest, :tranquility, 80_000)
}

test "the coach shows a raised bar and tours the usual ones, and earns the player nothing" {
  var contest = raised_to(:tranquility, 80_000)
  score = copy contest.scorecard
  contest.ask_coach()
  await_verdict(edit contest)
  expect remark_on(contest).headline == "She's over!" and contest.stadium.bar == 80_000
  land(edit contest)
  expect is_fresh_at(contest, :tranquility, 80_000) and not contest.can_raise()
  run(edit contest, 1800)
  expect contest.is_coached() and contest.stadium == Stadium(:tranquility)
  expect not contest.can_raise()
  contest.take_over()
  expect is_fresh_at(contest, :tranquility, 80_000) and contest.scorecard == score
}

test "after a raised bar she stays at that height, and can go one higher" {
  var contest = raised_to(:tranquility, 80_000)
  conduct(edit contest)
  arch_at_top(edit contest)
  await_verdict(edit contest)
  expect remark_on(contest).detail == "122.5 m clears the bar at 80.0 m."
  land(edit contest)
  expect is_fresh_at(contest, :tranquility, 80_000)
  expect contest.scorecard.highest_bar(:tranquility) == 80_000
  contest.raise()
  expect is_fresh_at(contest, :tranquility, 85_000) and not contest.can_raise()
}

// Where the player is after R, or after Show me, so many ticks into a tour that began in Tycho.
fn after_tour(bar: Int, ticks: Int) -> (Round, Int) {
  var by_key = raised_to(:tycho, bar)
  run(edit by_key, 1800 + ticks)
  expect by_key.is_coached() and by_key.stadium.bar == by_key.stadium.round.bar
  var by_button = copy by_key
  by_key.start_over()
  by_button.ask_coach()
  expect by_button.stadium == by_key.stadium
  by_button.take_over()
  expect by_button.stadium == by_key.stadium
  (by_key.stadium.round, by_key.stadium.bar)
}

test after_tour {
  100_000, 0    => (Round.tycho, 100_000)
  100_000, 2000 => (Round.tycho, 100_000)
  95_000, 2000  => (Round.kepler, 100_000)
}

test "Raise waits from her take-off until its verdict, and doesn't score that jump again" {
  var contest = raised_to(:tranquility, 80_000)
  earn(edit contest, "O")
  conduct(edit contest)
  is_arched = each(true, false)
  while contest.stadium.outcome() is none {
    contest.raise()
    expect not contest.can_raise() and contest.stadium.bar == 80_000
    if is_arched and remark_on(contest).headline == "Arch now!" { contest.arch() }
    contest.step()
  }

  contest.raise()
  expect is_fresh_at(contest, :tranquility, 85_000)
  expect contest.scorecard.highest_bar(:tranquility) == 80_000
  expect contest.scorecard.misses == if is_arched { 0 } else { 1 }
}

test "a jump that's left in mid-air is judged by its own bar, and not by the next one" {
  var contest = raised_to(:tranquility, 80_000)

  // These go to 77.8 m, and to less than Tycho's 95 m.
  (nearest, misses, highest) = each((-104, 1, 75_000), (-90, 0, 80_000))
  stroke(edit contest, -232, nearest, 10)
  await_take_off(edit contest)
  arch_at_top(edit contest)
  match each(0..4) {
    0 => contest.choose(:tycho)
    1 => contest.choose(:tranquility)
    2 => contest.go_to_final()
    else => contest = Contest(record: contest.record_if_left())
  }

  expect contest.stadium.bar == contest.stadium.round.bar
  expect (contest.scorecard.misses, contest.scorecard.highest_bar(:tranquility) else 0)
    == (misses, highest)
}

test "the final keeps its own bars, and earns no raise" {
  var contest = raised_to(:tranquility, 85_000)
  run(edit contest, each(0, 1800))
  contest.go_to_final()
  expect contest.stadium == Stadium(:tranquility)
  await_verdict(edit contest)
  expect contest.winning_jump() is some(pips) and 75_000 <= pips.top_height() < 78_000
  contest.take_over()
  contest.raise()
  expect not contest.can_raise() and is_fresh_at(contest, :tranquility, 75_000)
  earn(edit contest, "O O")
  contest.go_to_practice()
  expect is_fresh_at(contest, :tranquility, 75_000)
  contest.choose(:copernicus)
  expect not contest.can_raise()
}

test "a player who follows the light clears every raised bar, and Raise stops at the last" {
  set_time_limit(5m)
  round = Round.all[each(0..6)]
  var world = world_with(raised_to(round, round.bar + 5000))
  for bar in pegs_of(round)[1..] {
    expect is_fresh_at(world.contest, round, bar) and not world.contest.can_raise()
    _ = Hand {}.conduct(edit world)
    Hand {}.finish(edit world)
    expect world.contest.scorecard.highest_bar(round) == bar
    world.contest.raise()
  }

  limit = [120_000, 118_000, 120_000, 120_000, 119_000, 118_000][Int(round)]
  expect is_fresh_at(world.contest, round, limit) and not world.contest.can_raise()
  world.contest.ask_coach()
  await_verdict(edit world.contest)
  expect world.contest.winning_jump() is not none and world.contest.stadium.bar == limit
}

test "a bar's pegs go up by 5 m, as far as the whole crowd can send her" {
  expect pegs_of(:kepler) == [100_000, 105_000, 110_000, 115_000, 120_000]
  expect pegs_of(:shackleton) == [108_000, 113_000, 118_000]
}
