// Conducting by keys.
import ../arrows { Arrow }
import ../commentary { remark_on }
import ../contest { Contest }
import ../flight { Flight }
import ../floor { Place }
import ../rounds { Round }
import ../world { Target, World }
import ../test_helpers/hand { Pixels }
import ../test_helpers/player {
  await_take_off, land, launch, pegs_of, playing, raised_to, run, world_with,
}

fn place(contest: Contest) -> Place { contest.baton.held?.place else panic("the baton is lifted") }

// Holds an arrow and lets it go by turns, until the baton is this near the middle, and then lifts.
fn pulse(edit contest: Contest, held: Int, eased: Int, until: Int) {
  contest.begin_on_light()
  arrow = if place(contest) < 0 { Arrow.right } else { Arrow.left }
  while place(contest).abs() >= until {
    contest.hold(arrow, true)
    run(edit contest, held)
    contest.hold(arrow, false)
    run(edit contest, eased)
  }

  contest.lift_keys()
}

// Presses Space if the ring turns green, and waits for the verdict.
fn finish(edit contest: Contest) -> Flight {
  while contest.stadium.outcome() is none {
    if remark_on(contest).headline == "Arch now!" { contest.arch() }
    contest.step()
  }

  contest.stadium.flight else panic("a verdict comes during a flight")
}

test "holding Right all the way is too fast" {
  var contest = playing(:tranquility)
  pulse(edit contest, 1, 0, 30)
  expect 68_000 < finish(edit contest).top_height() < 72_000
  expect remark_on(contest).detail.starts_with("The near ripples came too soon.")
  expect contest.scorecard.misses == 1
}

test "easing off for every other fifth of a second clears the first bar by far" {
  var contest = playing(:tranquility)
  pulse(edit contest, 12, 12, 30)
  expect finish(edit contest).top_height() > 115_000
  expect contest.scorecard.cleared.has(:tranquility)
}

// Kepler's light is beside its visitors 15 ticks after it leaves the rim, and a press there is an
// aside. So a player who's slower than that has to press Down while the light is still waiting.
test "keys alone win all six rounds in a row" {
  set_time_limit(5m)
  (beat, reaction) = (each(6, 12), each(0, 12, 15, 20))
  var contest = playing(:tranquility)
  for round in Round.all {
    if round is :kepler | :shackleton {
      pulse(edit contest, beat, beat, -round.visitors.1 + 4)
      while contest.baton.count > -round.left_rim() + 4 { contest.step() }
      if reaction >= 15 { contest.begin_on_light() }
      run(edit contest, reaction)
    }

    pulse(edit contest, beat, beat, 30)
    expect finish(edit contest).verdict(round.bar) == :cleared
    land(edit contest)
  }

  expect contest.scorecard.has_all_six() and contest.scorecard.misses == 0
}

test "keys alone clear each crater's highest bar" {
  set_time_limit(5m)
  round = Round.all[each(0..6)]
  limit = pegs_of(round).max() else panic("there's no bar")
  var contest = raised_to(round, limit)
  if round is :kepler | :shackleton {
    pulse(edit contest, 6, 6, -round.visitors.1 + 4)
    while contest.baton.count > -round.left_rim() + 4 { contest.step() }
  }

  pulse(edit contest, 6, 6, 30)
  expect finish(edit contest).verdict(limit) == :cleared
}

test "Down does what a press on the light would, whenever it shows" (round: Round, ticks: u8) {
  var by_keys = playing(round)
  by_keys.begin_on_light()
  by_keys.lift_keys()
  run(edit by_keys, 2 * Int(ticks))
  var by_pointer = copy by_keys
  if by_keys.baton.pace_light(by_keys.stadium) is some(light) {
    by_pointer.begin_stroke(light.place)
  }

  by_keys.begin_on_light()
  expect by_keys.stadium == by_pointer.stadium and by_keys.baton == by_pointer.baton
}

test "one arrow sweeps two cells a tick, and both or neither leave the baton still" {
  (left, right, end) =
    each((false, true, -219), (true, false, -239), (true, true, -229), (false, false, -229))
  var contest = playing(:tranquility)
  contest.hold(:left, left)
  contest.begin_on_light()
  contest.hold(:right, right)
  run(edit contest, 5)

  // A second Down doesn't take it back to the light.
  contest.begin_on_light()
  expect place(contest) == end
}

test "no arrow moves a pointer's stroke or lifts it, and nor does losing the focus" {
  var contest = playing(:tranquility)
  contest.begin_stroke(-100)
  contest.begin_on_light()
  contest.hold(:right, true)
  run(edit contest, 5)
  contest.lift_keys()
  contest.lose_focus()
  expect place(contest) == -100
}

test "a pointer leaves the keys' stroke alone until it's pressed" {
  var contest = playing(:tranquility)
  contest.begin_on_light()
  contest.drag(-100)
  contest.lift()
  run(edit contest, 5)
  expect place(contest) == -229
  var world = world_with(contest)
  world.contest.hold(:right, true)
  foot = world.deck.point(-100, world.crater())
  world.press(:stadium((world.camera().to_clip(foot).x + 1) / 2))
  run(edit world.contest, 5)
  expect place(world.contest) == -100
  expect world.contest.stadium.columns.count(column => column != :seated) == 2 * (4 + 7)
}

test "her take-off, a fresh round, the coach and losing the focus each lift the keys' stroke" {
  var contest = playing(:tranquility)
  contest.begin_on_light()
  contest.hold(:right, true)
  match each(0..4) {
    0 => await_take_off(edit contest)
    1 => contest.choose(:tranquility)
    2 => contest.ask_coach()
    else => contest.lose_focus()
  }

  expect contest.baton.held is none and contest.grip == :lifted
}

test "during the player's jump, no arrow stirs a fan or spends her press" {
  var contest = playing(:tranquility)
  launch(edit contest, 1.0)
  contest.begin_on_light()
  contest.hold(each(Arrow.left, Arrow.right), true)
  run(edit contest, 20)
  contest.lift_keys()
  expect contest.stadium.is_seated() and contest.stadium.flight?.can_arch() == true
}

test "any press of the pointer lifts the keys' stroke, even one that does nothing else" {
  (target, is_main) =
    each((Target.overlay, true), (Target.available_button, true), (Target.stadium(0.2), false))
  var world = World()
  world.press_on_light()
  before = copy world.contest.stadium
  world.press(target, is_main: is_main)
  expect world.contest.baton.held is none and world.contest.stadium == before
}

test "keys take the baton past every seat, and no farther than a pointer in the window could" (
  round: Round,
  width: Pixels,
  height: Pixels,
) {
  set_time_limit(5m)
  var world = world_with(playing(round))
  world.resize(width, height)
  for arrow in Arrow.all {
    world.contest = playing(round)
    world.contest.begin_on_light()
    world.contest.hold(arrow, true)
    for _ in 0..270 { world.contest.step() }
    end = world.contest.baton.held?.place else panic("the baton was lifted")
    expect match arrow {
      :left => world.place_under(0) < end < round.left_rim()
      :right => round.right_rim() < end < world.place_under(1)
    }
  }
}
