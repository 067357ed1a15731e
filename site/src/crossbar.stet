// Where the bar is: on its pegs, or on its way down after she's hit it. Heights are in millimeters.
import ./gravity { Age }
import ./rounds { Round }
import ./stadium { Stadium }

// The speed at which a bar that's been hit springs off its pegs.
const knock_speed = 90

// A bar that has fallen lies this far above the floor.
const lying_height = 200

// The number of ticks since she hit it, which is 0 if she hasn't.
pub fn knocked_for(stadium: Stadium) -> Age {
  // It comes off just when she's seen to be high enough, and yet to miss.
  claim result == match stadium.outcome() {
    none | some((:cleared | :too_low, _)) => 0
    some((_, since)) => since
  }

  if stadium.outcome() is some((:arched_early | :not_arched, since)) { since } else { 0 }
}

pub fn height(bar: Int, knocked: Age) -> Int {
  require bar >= lying_height
  claim if knocked == 0 { result == bar }
  claim result >= lying_height

  max(bar + gravity.height(knock_speed, knocked), lying_height)
}

// It falls as the fans do, until the tick that would take it through the mat.
pub proof fn the_bar_falls_freely(round: Round, bar: Int, knocked: Age) {
  require round.has_pegs_at(bar) and knocked > 0 and height(bar, knocked) > lying_height

  spec now = height(bar, knocked)
  spec rise = now - height(bar, knocked - 1)
  claim height(bar, knocked + 1) == max(now + rise - gravity.pull, lying_height)
}
