// Follows a wave until the stadium is at rest, so that one which never launches her is answered
// too.
import ./crowd
import ./floor { Place }
import ./review { Fault, Leap }
import ./stadium { Stadium, least_swell }

// A wave that stirs fewer fans than this gets no answer, and in the final it isn't a try.
const least_answered = 10_000

// The latest leap of each column that has stirred. They're all timed from when `age` was 0.
pub type Wave { leaps: Map<Place, Leap> = Map(), age: Int = 0 }

fn Wave.fans(self) -> Int { @leaps.size * crowd.seats_per_column }

// There was no take-off to judge it at, so it's judged at its greatest swell.
fn Wave.worst_fault(self) -> Fault {
  leaps = @leaps.values()
  crests = leaps.map(leap => leap.until_crest())
  crest = crests.max_by(tick => swell_at(leaps, tick)) else panic("the wave stirred nobody")

  // She only lets such a swell go by if she's still busy with her last jump.
  if swell_at(leaps, crest) >= least_swell { return :before_ready }
  review.worst_fault_of(leaps.map(leap => leap.delayed(-crest)))
}

fn swell_at(leaps: [Leap], tick: Int) -> Int { leaps.sum(leap => leap.delayed(-tick).felt()) }

// A stroke that goes on after her take-off is still part of the wave that `launched` her.
pub type Attempt = open(Wave) | launched | too_weak(Fault)

pub fn Attempt.new() -> Attempt { :open(Wave {}) }

pub fn Attempt.fans(self) -> Int {
  if self is :open(wave) { wave.fans() } else { 0 }
}

// Whether a wave that's large enough to answer has yet to launch her, or to die away.
pub fn Attempt.is_in_earnest(self) -> Bool { @fans() >= least_answered }

pub fn Attempt.begin_stroke(edit self) {
  if self is not :open(_) { self = Attempt() }
}

// A stroke that's held until the stadium is at rest can go on to raise another wave.
pub fn Attempt.note(edit self, leap: Leap) {
  if self is :too_weak(_) { self = Attempt() }
  if edit self is :open(wave) { wave.leaps[leap.place] = leap.delayed(wave.age) }
}

// This comes after each of the stadium's steps.
pub fn Attempt.step(edit self, stadium: Stadium) {
  // An answer begins just as the stadium is at rest after a wave of 10,000, with no take-off since.
  claim if stadium.flight?.age == 0 { self == :launched }
  claim if old self is not :too_weak(_) {
    (self is :too_weak(_))
      == (stadium.is_open
        and stadium.is_at_rest()
        and old self is :open(seen)
        and seen.leaps.size * 250 >= 10_000)
  }

  if edit self is :open(wave) { wave.age += 1 }
  if stadium.flight?.age == 0 {
    self = :launched
  } else if stadium.is_at_rest() {
    self = match self {
      :open(wave) if stadium.is_open and @is_in_earnest() => :too_weak(wave.worst_fault())
      :open(_) | :launched => Attempt()
      :too_weak(_) => return
    }
  }
}
