// Draws the high jump's apparatus, and the rival who watches from beside the bar.
import math { pi }
import shading { direction, rgb, sin, smoothstep, vec2, white }
import ./athlete
import ./crater { meters }
import ./crossbar
import ./figure { Pose }
import ./gravity { Age }
import ./moon
import ./rounds { Round }
import ./sketch { Sketch }

pub const mast_x: F32 = 5
const mast_height = 120
const steel = rgb(0.13, 0.15, 0.24)
const red = rgb(1.8, 0.06, 0.08)

pub fn draw_masts(edit sketch: Sketch) {
  for x in [-mast_x, mast_x] {
    for rail in [x - 0.25, x + 0.25] {
      sketch.line(vec2(rail, -moon.spring_length), vec2(rail, mast_height + 1), 0.04, steel)
    }

    for level in 0..=mast_height {
      at = vec2(x, F32(level))
      slant: F32 = if level % 2 == 0 { 0.25 } else { -0.25 }
      sketch.line(at - vec2(slant, 0), at + vec2(slant, 1), 0.022, steel)
      if level % 10 == 0 and level > 0 { sketch.glow(at, at, 0.8, rgb(5, 2.2, 0.5)) }
    }
  }
}

// `knocked` is the number of ticks since she hit it, which is 0 if she hasn't.
pub fn draw_bar(edit sketch: Sketch, bar: Int, knocked: Age) {
  height = meters(crossbar.height(bar, knocked))
  along = direction(smoothstep(0, 280, F32(knocked)).sqrt() * -3 * pi) * mast_x
  (left, right) = (vec2(0, height) - along, vec2(0, height) + along)
  sketch.glow(left, right, 1.6, red * 0.1)
  for stripe in 0..9 {
    (from, to) = (left.mix(right, F32(stripe) / 9), left.mix(right, F32(stripe + 1) / 9))
    sketch.tube(from, to, 0.14, if stripe % 2 == 0 { red } else { white * 1.8 })
  }
}

// The mat is deep enough to swallow her to the waist.
pub fn draw_mat(edit sketch: Sketch, ground: F32) {
  for layer in reverse 0..3 {
    (middle, half) = (vec2(0, ground - 0.25 - F32(layer) * 0.5), vec2(2.9 - F32(layer) * 0.25, 0))
    sketch.tube(
      middle - half,
      middle + half,
      0.32,
      if layer == 1 { white * 0.8 } else { red * 0.5 },
    )
  }
}

// `glee` runs from -1, for a rival who's been beaten, to 1, for one who's seen a miss.
pub fn draw_rival(edit sketch: Sketch, round: Round, bar: Int, glee: F32, seconds: F32) {
  feet = vec2(-mast_x - 1.7, meters(bar))
  watching = Pose { shoulder: 0.3, elbow: 1.7, stride: 0.1 }
  gloating = Pose { arch: 0.3, shoulder: 2.5 + sin(seconds * 7) * 0.3, elbow: 0.4, stride: 0.2 }
  slumped = Pose { arch: -1, shoulder: 0.8, stride: 0.05 }
  pose = watching.mix(if glee > 0 { gloating } else { slumped }, glee.abs())
  sketch.tube(feet + vec2(-1.3, -0.1), feet + vec2(1.5, -0.1), 0.1, steel * 2)
  sketch.line(feet + vec2(-1, -0.1), feet + vec2(1.45, -2), 0.04, steel)
  athlete.posed(:rival(round), feet + vec2(0, figure.leg_length), pose).draw(edit sketch)
}
