import ./rounds { Round }
import ./scorecard { Scorecard }
import ./stadium { Stadium }

type Across = Int where -10 <= it <= 110
type Move = press(Across) | drag(Across) | lift | wait(u8) | choose(Round) | ask_coach
type Moves = List<Move> where it.size <= 12

test "whatever the player has done, the stadium comes to rest or the coach has it" (moves: Moves) {
  set_time_limit(2m)
  var world = World()
  for move in moves {
    match move {
      :press(percent) => world.press(F32(percent) / 100)
      :drag(percent) => world.drag(F32(percent) / 100)
      :lift => world.contest.lift()
      :wait(ticks) => for _ in 0..ticks { world.step() }
      :choose(round) => world.contest.choose(round)
      :ask_coach => world.contest.ask_coach()
    }
  }

  world.contest.lift()
  var waited = 0
  while not (world.contest.stadium.is_at_rest() or world.contest.is_coached()) and waited < 2000 {
    world.contest.step()
    waited += 1
  }

  expect waited < 2000
}

// The coach's fans are in the air at 0, her ripples are gathering at 300, the ring is green at 660,
// she has arched at 700, and the crowd is celebrating at 1100.
test "a press at any stage of the coach's jump leaves the player nothing of it" {
  var world = World()
  for _ in 0..each(0, 300, 660, 700, 1100) { world.step() }
  expect not world.contest.stadium.is_at_rest()
  world.press(0.5)
  world.contest.lift()
  for _ in 0..700 { world.step() }
  expect world.contest.stadium == Stadium(:tranquility)
  expect world.contest.scorecard == Scorecard()
}
