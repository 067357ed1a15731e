// The one law of falling, which the fans, the athlete, the bar and the dust all use.
// Heights are in millimeters, and times are in ticks.

pub const ticks_per_second = 60

// Whatever is off the ground loses this much speed at each tick.
pub const pull = 2

// An upward speed, in millimeters a tick.
pub type Speed = Int where 0 <= it <= 10_000

// The ticks since something was thrown.
pub type Age = Int where 0 <= it <= 20_000

// How far a thing is above the place that it was thrown from. The units are chosen so that it's
// back there after exactly `speed` ticks.
pub fn height(speed: Speed, age: Age) -> Int {
  claim 2 * result == 2 * speed * age - pull * age * age
  claim (result > 0) == (0 < age < speed)

  age * (speed - age)
}

// The age at which a throw is highest.
pub fn top_age(speed: Speed) -> Age { speed / 2 }

pub fn top_height(speed: Speed) -> Int {
  claim every age: Age { height(speed, age) <= result }

  height(speed, top_age(speed))
}

// Whether these are the heights of something in free fall, at three ticks in a row.
pub spec fn is_free_fall(before: Int, now: Int, after: Int) -> Bool {
  after - now == now - before - pull
}

// However a thing was thrown, each tick's rise is less than the last one's by the same amount.
pub proof fn everything_falls_alike(speed: Speed, before: Age, now: Age, after: Age) {
  require before + 1 == now and now + 1 == after
  claim is_free_fall(height(speed, before), height(speed, now), height(speed, after))
}

test height {
  200, 0   => 0
  200, 100 => 10_000
  200, 200 => 0
  0, 30    => -900
}
