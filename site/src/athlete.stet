// How the athlete carries herself. Her height is the flight's, and the rest is acting.
import math { pi }
import shading { Rgb, Vec2, mix, rgb, saturate, sin, smoothstep, vec2 }
import ./crater { meters }
import ./figure { Figure, Pose }
import ./flight { Flight }
import ./places { Athlete }
import ./rounds { Round }
import ./sketch { Sketch }

const suit = rgb(1.25, 1.25, 1.35)
const trim = rgb(1.4, 0.08, 0.12)
const rivals_trim = rgb(0.26, 0.3, 0.48)

table rival_suit(round: Round) -> Rgb {
  :tranquility => rgb(1.3, 0.8, 0.1)
  :copernicus  => rgb(0.2, 0.9, 1.3)
  :tycho       => rgb(0.7, 0.25, 1.4)
  :kepler      => rgb(1.6, 0.1, 0.5)
  :aristarchus => rgb(1.4, 0.35, 0.05)
  :shackleton  => rgb(0.1, 1.2, 0.3)
}

pub const ring_green = rgb(0.2, 3, 0.5)

const standing = Pose { shoulder: 0.1, elbow: 0.4, stride: 0.14 }
const crouching = Pose { arch: -0.8, hip: 1.2, knee: 2, shoulder: -0.7, elbow: 0.3, stride: 0.08 }
const soaring = Pose { arch: 0.15, hip: 0.15, knee: 0.35, shoulder: 2.4, elbow: 0.3, stride: 0.14 }
const arched = Pose { arch: 0.7, hip: -0.25, knee: 0.7, shoulder: 1.9, elbow: 0.5, stride: 0.16 }
pub const cheering = Pose { arch: 0.1, shoulder: 3.2, stride: -0.5 }

// Someone in their own suit.
pub fn posed(who: Athlete, hips: Vec2, pose: Pose, turn: F32 = 0) -> Figure {
  match who {
    :her => Figure { hips, pose, suit, trim, turn }
    :rival(round) => Figure { hips, pose, suit: rival_suit(round) * 0.7, trim: rivals_trim, turn }
  }
}

// `ground` is the height of her mat, which rises as the ripples gather under it.
pub fn waiting(ground: F32, seconds: F32, who: Athlete) -> Figure {
  crouch = saturate(ground / 2.2 + 0.08 + sin(seconds * 2.5) * 0.06)
  hips = vec2(0, ground + figure.leg_length - crouch * crouch * 0.72)
  posed(who, hips, standing.mix(crouching, crouch))
}

pub fn jumping(jump: Flight, bar: Int, ground: F32, who: Athlete = :her) -> Figure {
  is_cleared = jump.verdict(bar) == :cleared
  (age, top, landing) = (F32(jump.age), F32(jump.top_age()), F32(jump.speed()))
  judged = F32(jump.judged_at(bar))
  recovery = smoothstep(-45, -5, age - landing - flight.rest_ticks)
  finale = if is_cleared { cheering } else { flailing(age) }
  pose = soaring.mix(finale, smoothstep(judged, judged + 25, age)).mix(arched, arch_amount(jump))

  // She somersaults down onto her feet after a clearance, and goes head first into the mat after a
  // miss.
  lean = smoothstep(top * 0.4, top + 10, age) * pi / 2
  spin = saturate((age - judged) / (landing - judged))
  turn = lean
    + if is_cleared { smoothstep(0, 1, spin) * 3.5 * pi } else { (spin * 6.5 + recovery) * pi }
  stance = if is_cleared or age < top {
    figure.leg_length
  } else {
    mix(0.45, figure.leg_length, recovery)
  }

  // A jump's height is measured to the small of her back, which is what has to get over the bar.
  hips = vec2(0, max(meters(jump.height()) + 0.45, ground + stance))
  posed(who, hips, pose.mix(standing, recovery), turn: turn)
}

fn arch_amount(jump: Flight) -> F32 {
  pressed = jump.arched_at else return 0
  held = F32(jump.age - pressed)
  smoothstep(0, 9, held) * smoothstep(25, 0, held - flight.arch_ticks)
}

fn flailing(age: F32) -> Pose {
  Pose {
    arch: -0.1,
    hip: 0.3,
    knee: 0.6 + sin(age * 0.31) * 0.4,
    shoulder: 1.5,
    elbow: 0.5,
    stride: sin(age * 0.2) * 0.75,
  }
}

// A ring closes in on her, and turns green for just as long as a press would take her over.
pub fn draw_arch_cue(edit sketch: Sketch, jump: Flight, bar: Int, around: Vec2) {
  wait = F32(jump.ticks_until_arch())
  if jump.is_time_to_arch(bar) {
    sketch.ring(around, 3.2, 0.22, ring_green)
    sketch.glow(around, around, 7, rgb(0.02, 0.4, 0.08))
  } else if jump.awaits_arch(bar) and wait < 130 {
    sketch.ring(around, 3.2, 0.05, rgb(0.5, 0.5, 0.6))
    sketch.ring(around, 3.2 + wait * 0.08, 0.14 * smoothstep(130, 90, wait), rgb(2, 1.4, 0.4))
  }
}
