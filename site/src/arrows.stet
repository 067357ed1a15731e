// The Left and Right keys, and where they move a baton that the keys have put down.
import ./floor { Place }
import ./rounds { Round }

// In cells a tick. A ripple moves one.
const sweep_speed = 2

// The baton stops this many cells beyond a rim, which is inside any window.
const overrun = 15

pub type Arrow = left | right

// Which of them are held.
pub data Arrows { left: Bool = false, right: Bool = false }

pub fn Arrows.set(edit self, arrow: Arrow, is_held: Bool) {
  match arrow {
    :left => @left = is_held
    :right => @right = is_held
  }
}

// Where the baton is one tick later.
pub fn Arrows.steer(self, from: Place, round: Round) -> Place {
  if @left == @right { return from }
  goal = if @left { from - sweep_speed } else { from + sweep_speed }
  goal.clamp(round.left_rim() - overrun, round.right_rim() + overrun)
}
