// One jump of the athlete's, and how it's judged.
import ./crowd
import ./gravity { Age, Speed }

// Her legs give her this speed, and each `fans_per_speed` fans' ripples add one to it.
pub const leg_speed = 300
const fans_per_speed = 250

// She can hold an arch for this many ticks.
pub const arch_ticks = 54

// She takes this long to get up again after she lands.
pub const rest_ticks = 200

// The number of fans whose ripples were under her as she took off.
pub type Caught = Int where 0 <= it <= crowd.fan_count

pub type Verdict = cleared | too_low | arched_early | not_arched

pub type Flight {
  pub readonly caught: Caught,
  pub readonly age: Age = 0,
  pub readonly arched_at: Age? = none,
}

pub fn Flight.new(caught: Caught) -> Flight { Flight { caught } }

pub fn launch_speed(caught: Caught) -> Speed { leg_speed + caught / fans_per_speed }

pub fn best_height(caught: Caught) -> Int { gravity.top_height(launch_speed(caught)) }

// With no ripples she has only her legs, and more ripples never make her jump lower.
pub proof fn ripples_only_help(fewer: Caught, more: Caught) {
  require fewer <= more
  claim best_height(0) == gravity.top_height(leg_speed)
  claim best_height(fewer) <= best_height(more)
}

pub fn Flight.speed(self) -> Speed { launch_speed(@caught) }
pub fn Flight.top_age(self) -> Age { gravity.top_age(@speed()) }
pub fn Flight.top_height(self) -> Int { best_height(@caught) }
pub fn Flight.has_landed(self) -> Bool { @age >= @speed() }
pub fn Flight.can_arch(self) -> Bool { @arched_at is none and not @has_landed() }

pub fn Flight.height(self) -> Int {
  claim result == if @has_landed() { 0 } else { gravity.height(launch_speed(@caught), @age) }
  claim 0 <= result <= best_height(@caught)
  claim if @age == @top_age() { result == best_height(@caught) }

  max(gravity.height(@speed(), @age), 0)
}

// How long until an arch would last to the top. It's 0 or less from then on.
pub fn Flight.ticks_until_arch(self) -> Int { @top_age() - arch_ticks - @age }

// Whether she's still rising toward a bar that she can reach, and has her press left.
pub fn Flight.awaits_arch(self, bar: Int) -> Bool {
  @can_arch() and @age <= @top_age() and @top_height() >= bar
}

// Whether to call for her press. The ring, the commentary and the chime all go by this.
pub fn Flight.is_time_to_arch(self, bar: Int) -> Bool {
  // That's just while a press would turn a miss into a clearance.
  claim result == (@verdict(bar) != :cleared and @pressed().verdict(bar) == :cleared)

  @awaits_arch(bar) and @ticks_until_arch() <= 0
}

// The flight as a press would leave it. It's for claims, which can't call `arch` themselves.
pub fn Flight.pressed(self) -> Flight {
  var jump = copy self
  jump.arch()
  jump
}

// The flight one tick later, or none once she's ready for another.
pub fn Flight.next(self) -> Flight? {
  claim if result is some(later) {
    later == Flight { ..self, age: @age + 1 }
  } else {
    @has_landed()
  }

  if @age >= @speed() + rest_ticks { return none }
  Flight { ..self, age: @age + 1 }
}

// She falls as the fans do, whether or not she's arched.
pub proof fn she_falls_freely(before: Flight, now: Flight, after: Flight) {
  require before.next() == now and now.next() == after and now.height() > 0
  claim gravity.is_free_fall(before.height(), now.height(), after.height())
}

pub fn Flight.arch(edit self) {
  // The first press in the air counts, however early it is, and no other does. It adds no height.
  spec is_first = old @arched_at is none and old @age < launch_speed(old @caught)
  claim @arched_at == if is_first { some(@age) } else { old @arched_at }
  claim @caught == old @caught and @age == old @age

  if @can_arch() { @arched_at = @age }
}

// She has to get as high as the bar, and be arched at the top of her flight. The answer is final
// once she's past the top.
pub fn Flight.verdict(self, bar: Int) -> Verdict {
  claim (result == :too_low) == every age: Age { gravity.height(@speed(), age) < bar }
  claim (result == :cleared)
    == (@top_height() >= bar and @arched_at is some(at) and at <= @top_age() <= at + arch_ticks)

  if @top_height() < bar { return :too_low }
  pressed = @arched_at else return :not_arched
  if pressed > @top_age() { return :not_arched }
  if pressed + arch_ticks < @top_age() { :arched_early } else { :cleared }
}

// When everyone sees how it went: as she comes back down to the bar, or turns back below it.
pub fn Flight.judged_at(self, bar: Int) -> Age {
  claim @top_age() < result <= @speed()
  claim result == @speed() or gravity.height(@speed(), result) <= bar
  claim every age in @top_age() + 1..result { gravity.height(@speed(), age) > bar }

  for age in @top_age() + 1..@speed() {
    if gravity.height(@speed(), age) <= bar { return age }
  }

  @speed()
}
