import ./arrows { Arrow }
import ./rounds { ColumnId, Round }
import ./test_helpers/hand { Hand, Pixels }
import ./test_helpers/player { launch, playing, stroke, world_with }

type Across = Int where -10 <= it <= 110

type Move =
  | press(Across)
  | drag(Across)
  | lift
  | wait(u8)
  | choose(Round)
  | ask_coach
  | down
  | up
  | hold(Arrow, Bool)

type Moves = List<Move> where it.size <= 12

// Makes these moves, lets go, and waits until the stadium is at rest or the coach has it.
fn settled_after(moves: Moves) -> World {
  var world = World()
  for move in moves {
    match move {
      :press(percent) => world.press(:stadium(F32(percent) / 100))
      :drag(percent) => world.drag(F32(percent) / 100)
      :lift => world.contest.lift()
      :wait(ticks) => for _ in 0..ticks { world.step() }
      :choose(round) => world.contest.choose(round)
      :ask_coach => world.contest.ask_coach()
      :down => world.press_on_light()
      :up => world.contest.lift_keys()
      :hold(arrow, is_held) => world.contest.hold(arrow, is_held)
    }
  }

  world.contest.lift()
  world.contest.lift_keys()
  var waited = 0
  while not (world.contest.stadium.is_at_rest() or world.contest.is_coached()) and waited < 2000 {
    world.contest.step()
    waited += 1
  }

  expect waited < 2000
  world
}

test "whatever the player has done, the stadium comes to rest, and its bar can still be cleared" (
  moves: Moves,
) {
  set_time_limit(5m)
  var world = settled_after(moves)
  world.contest.take_over()
  expect_win(Hand {}, edit world)
}

// Plays the round that's showing. It takes two strokes if there are visitors, and otherwise one.
fn expect_win(hand: Hand, edit world: World) {
  (round, misses) = (world.contest.stadium.round, world.contest.scorecard.misses)
  expect hand.conduct(edit world) == if round is :kepler | :shackleton { 2 } else { 1 }
  hand.finish(edit world)
  expect world.contest.scorecard.cleared.has(round) and world.contest.scorecard.misses == misses
  expect world.contest.stadium.round == round.next() and not world.contest.is_coached()
}

const steady_mouse = Hand {}
const shaky_thumb = Hand { width: 390, gap: 6, wobble: 2, pause: 45, reaction: 54 }

test "a player who follows the light and answers the ring wins all six rounds in a row" {
  set_time_limit(5m)
  hand = each(steady_mouse, shaky_thumb)
  var world = World()
  world.press(:stadium(0.5))
  world.contest.lift()
  for round in Round.all {
    expect world.contest.stadium.round == round and not world.contest.scorecard.has_all_six()
    expect_win(hand, edit world)
  }

  expect world.contest.scorecard.has_all_six()
}

type Gap = Int where 1 <= it <= 6
type Centimeters = Int where -100 <= it <= 100
type Delay = Int where 0 <= it <= 45

test "any bar can be cleared in any window, by a hand that keeps within a meter of the light" (
  round: Round,
  width: Pixels,
  height: Pixels,
  gap: Gap,
  wobble: Centimeters,
  pause: Delay,
  reaction: Delay,
) {
  set_time_limit(5m)
  var world = World()
  world.contest.choose(round)
  expect_win(Hand { width, height, gap, wobble: F32(wobble) / 100, pause, reaction }, edit world)
}

test "a press stirs the fans who are drawn under it" (
  round: Round,
  id: ColumnId,
  width: Pixels,
  height: Pixels,
) {
  var world = World()
  world.contest.choose(round)
  world.resize(width, height)
  foot = world.deck.point(round.place_of(id), world.crater())
  world.press(:stadium((world.camera().to_clip(foot).x + 1) / 2))
  expect world.contest.baton.held?.place == round.place_of(id)
  expect world.contest.stadium.columns[id] != :seated
}

test "a sweep that begins as she falls from a miss sends the fans up" {
  var world = world_with(playing(:tranquility))
  launch(edit world.contest, 3.0)
  while world.contest.stadium.flight is some(jump) and jump.age < jump.speed() - 30 { world.step() }
  world.press(:stadium((world.camera().to_clip(world.crater().left_rim).x + 1) / 2))
  world.drag(0.5)
  world.contest.lift()
  expect not world.contest.stadium.columns.has(:seated)
}

test "keys take the baton past every seat, and no farther than a pointer in the window could" (
  round: Round,
  width: Pixels,
  height: Pixels,
) {
  set_time_limit(5m)
  var world = world_with(playing(round))
  world.resize(width, height)
  for arrow in Arrow.all {
    world.contest = playing(round)
    world.contest.begin_on_light()
    world.contest.hold(arrow, true)
    for _ in 0..270 { world.contest.step() }
    end = world.contest.baton.held?.place else panic("the baton was lifted")
    expect match arrow {
      :left => world.place_under(0) < end < round.left_rim()
      :right => round.right_rim() < end < world.place_under(1)
    }
  }
}

test "a click on a stand is her one press, and also stirs its fans if her jump is under 45 m" {
  (nearest, fans, height, stirs) = each((-180, 26_500, 41_209, true), (-170, 31_500, 45_369, false))
  var world = world_with(playing(:tranquility))
  stroke(edit world.contest, -232, nearest, 10)
  while world.contest.stadium.flight is none { world.step() }
  for _ in 0..30 { world.step() }
  expect world.contest.stadium.is_seated()
  world.press(:stadium(0.25))
  jump = world.contest.stadium.flight else panic("she's in the air")
  expect (jump.caught, jump.top_height()) == (fans, height) and jump.arched_at == 30
  expect world.contest.stadium.is_seated() == not stirs
}
