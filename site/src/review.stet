// Keeps track of how a wave is timed, so that a player who falls short can be told why.
import ./crowd { Team }

pub type Fault = left_seated | visitors_late | too_fast | too_slow

// Each loss is in benches whose ripple will miss the swell, which is about one for each tick that a
// column is out by.
pub type Review { cued: Int = 0, lost_early: Int = 0, lost_late: Int = 0, lost_visiting: Int = 0 }

const benches = crowd.seats_per_column / crowd.seats_per_bench

pub fn Review.new() -> Review { Review {} }

pub fn Review.note(edit self, team: Team, ticks_late: Int) {
  loss = min(ticks_late.abs(), benches)
  @cued += 1
  if ticks_late < 0 {
    @lost_early += loss
  } else if team == :visitors and ticks_late > benches {
    @lost_visiting += loss
  } else {
    @lost_late += loss
  }
}

pub fn Review.is_only_a_tap(self) -> Bool { @cued < crowd.column_count / 10 }

pub fn Review.worst_fault(self) -> Fault {
  lost_seated = (crowd.column_count - @cued) * benches
  worst = max(max(lost_seated, @lost_visiting), max(@lost_early, @lost_late))
  if worst == lost_seated { return :left_seated }
  if worst == @lost_visiting { return :visitors_late }
  if worst == @lost_early { :too_fast } else { :too_slow }
}
