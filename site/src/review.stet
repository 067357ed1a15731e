// Keeps track of when each column's ripples are due, so that a player who falls short can be told
// why.
import ./crowd { Team }
import ./floor { Place }
import ./gravity

pub type Fault = left_seated | visitors_late | too_fast | too_slow | before_ready

const benches = crowd.seats_per_column / crowd.seats_per_bench

// A leap is forgotten this many ticks after its first ripple reaches the middle.
const memory = 10 * gravity.ticks_per_second

// One column's leap. `due` is the ticks until its first bench's ripple reaches the middle, and each
// other bench's comes one tick after the last.
pub data Leap { place: Place, team: Team, due: Int }

// The leap of a column that has just had its cue.
pub fn Leap.new(place: Place, team: Team) -> Leap {
  Leap { place, team, due: team.delay + crowd.first_landing + place.abs() }
}

pub fn Leap.delayed(self, ticks: Int) -> Leap { Leap { ..self, due: @due + ticks } }

// How many of its benches' ripples are still to come, and how many have already died away.
fn Leap.late(self) -> Int { (@due + benches - 1).clamp(0, benches) }
fn Leap.early(self) -> Int { (1 - floor.swell_ticks - @due).clamp(0, benches) }

// How many of its fans' ripples are under her.
pub fn Leap.felt(self) -> Int { (benches - @late() - @early()) * crowd.seats_per_bench }

// The ticks until its ripples are in the very middle of the swell.
pub fn Leap.until_crest(self) -> Int { @due - 1 + (benches + floor.swell_ticks) / 2 }
fn Leap.error(self) -> Int { @until_crest().abs() }

pub type Review { leaps: List<Leap> = [] }

pub fn Review.new() -> Review { Review {} }

pub fn Review.note(edit self, leap: Leap) { @leaps.push(leap) }

pub fn Review.step(edit self) {
  for edit leap in @leaps { leap.due -= 1 }
  @leaps.retain(leap => leap.due > -memory)
}

// A column that leapt more than once is judged by its best try.
fn Review.best_leaps(self) -> List<Leap> {
  var best = Map<Place, Leap>()
  for leap in @leaps {
    if leap.error() < best.get_or_insert(leap.place, leap).error() { best[leap.place] = leap }
  }

  best.values()
}

// What costs her the most ripples, if she takes off now.
pub fn Review.worst_fault(self) -> Fault { worst_fault_of(@best_leaps()) }

// `leaps` has one for each column that was stirred.
pub fn worst_fault_of(leaps: [Leap]) -> Fault {
  felt = leaps.filter(leap => leap.felt() > 0)
  felt_distance = felt.sum(leap => leap.place.abs())

  var losses = List.filled(Fault.all.size, 0)
  losses[Int(Fault.left_seated)] = (crowd.column_count - leaps.size) * benches
  for leap in leaps {
    is_far = leap.place.abs() * felt.size > felt_distance
    losses[Int(fault_of(leap.team, is_far, leap.late() > 0))] += leap.late() + leap.early()
  }

  Fault.all.max_by(fault => losses[Int(fault)]) else panic("there are five faults")
}

// A column is far if it's farther out than the average of those whose ripples are under her.
table fault_of(team: Team, is_far: Bool, is_late: Bool) -> Fault {
  :visitors | _     | true  => :visitors_late
  _         | true  | true  => :too_fast
  _         | false | false => :too_fast
  _         | _     | _     => :too_slow
}
