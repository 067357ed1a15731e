// The fans. They sit in columns, which run from the front of the terraces to the back, and a whole
// column takes its cue together.
import ./gravity { Age, Speed }

pub const column_count = 400
pub const seats_per_column = 250
pub const fan_count = column_count * seats_per_column

// The visitors take this many ticks to notice a cue.
pub const visitors_delay = 150

// Each bench leaps a little harder than the one in front, and so lands one tick after it.
pub const seats_per_bench = 5
pub const first_landing = 240
pub const last_landing = first_landing + seats_per_column / seats_per_bench - 1

pub type Seat = Int where 0 <= it < seats_per_column

pub table Team | delay: Int {
  home         | 0
  visitors     | visitors_delay
}

pub type Wait = Int where 1 <= it <= visitors_delay
pub type LeapAge = Int where 0 <= it < last_landing
pub type Column = seated | dawdling(Wait) | leaping(LeapAge)

pub fn leap_speed(seat: Seat) -> Speed { first_landing + seat / seats_per_bench }

// How far a fan is above their seat, this long after their column left the ground.
pub fn fan_height(seat: Seat, age: Age) -> Int {
  claim result == if age < leap_speed(seat) { gravity.height(leap_speed(seat), age) } else { 0 }

  max(gravity.height(leap_speed(seat), age), 0)
}

// No fan hangs in the air, or is snatched out of it.
pub proof fn fans_fall_freely(seat: Seat, age: Age) {
  require fan_height(seat, age) > 0
  claim gravity.is_free_fall(
    fan_height(seat, age - 1),
    fan_height(seat, age),
    fan_height(seat, age + 1),
  )
}

pub fn Column.cue(edit self, team: Team) {
  // Fans in flight can't jump again, and those who are about to jump can't be hurried.
  claim if old self != :seated { self == old self }
  claim if old self == :seated and team == :home { self == :leaping(0) }
  claim if old self == :seated and team == :visitors { self == :dawdling(visitors_delay) }

  if self != :seated { return }
  self = match team {
    :home => :leaping(0)
    :visitors => :dawdling(visitors_delay)
  }
}

// The column one tick later.
pub fn Column.next(self) -> Column {
  claim if self == :seated { result == :seated }

  // Visitors wait out the whole of their delay, and then they do jump.
  claim if self is :dawdling(wait) {
    (result is :dawdling(left) and left == wait - 1) or (result == :leaping(0) and wait == 1)
  }

  // A leap runs its course, and the column isn't free again while any of its fans is in the air.
  claim if self is :leaping(age) {
    (result is :leaping(later) and later == age + 1)
      or (result == :seated and every seat: Seat { fan_height(seat, age + 1) == 0 })
  }

  match self {
    :seated => :seated
    :dawdling(wait) => if wait > 1 { :dawdling(wait - 1) } else { :leaping(0) }
    :leaping(age) => if age + 1 < last_landing { :leaping(age + 1) } else { :seated }
  }
}

spec fn touches_down(seat: Int, age: LeapAge) -> Bool {
  0 <= seat < seats_per_column and fan_height(seat, age) > 0 and fan_height(seat, age + 1) == 0
}

// Of the front `seats` fans, those who touch down together are the ones on a single bench.
proof fn one_bench_lands(age: LeapAge, seats: Size) {
  require seats <= seats_per_column

  spec in_front = (age + 1 - first_landing) * seats_per_bench
  claim range_list(0, seats).count(seat => touches_down(seat, age))
    == if in_front < 0 { 0 } else { min(max(seats - in_front, 0), seats_per_bench) }

  if seats > 0 { one_bench_lands(age, seats - 1) }
}

// How many of the column's fans touch down in the coming tick.
pub fn Column.landings(self) -> Size {
  claim if self is :leaping(age) {
    result == range_list(0, seats_per_column).count(seat => touches_down(seat, age))
  } else {
    result == 0
  }

  proof if self is :leaping(age) { one_bench_lands(age, seats_per_column) }
  if self is :leaping(age) and age + 1 >= first_landing { seats_per_bench } else { 0 }
}
