// Draws a person in a spacesuit, seen from the side.
import shading { Rgb, Vec2, cos, direction, rgb, sin, vec2, white }
import ./sketch { Sketch }

// The height of a standing figure's hips.
pub const leg_length: F32 = 1.75

// No part of a figure is farther than this from its hips, in any pose.
pub const reach: F32 = 2.5

// These are angles. `arch` bends the back backward, `hip` and `shoulder` swing the limbs forward
// from hanging straight, and `stride` moves the near and far limbs in opposite directions.
pub data Pose {
  arch: F32 = 0,
  hip: F32 = 0,
  knee: F32 = 0,
  shoulder: F32 = 0,
  elbow: F32 = 0,
  stride: F32 = 0,
}

pub Pose is vector

pub fn Pose.mix(self, other: Pose, amount: F32) -> Pose { self + (other - self) * amount }

// `turn` tips the figure over backward.
pub data Figure { hips: Vec2, pose: Pose, suit: Rgb, trim: Rgb, turn: F32 = 0 }

// A step of this length, at an angle that goes forward from the figure's own "down".
fn Figure.toward(self, angle: F32, length: F32) -> Vec2 {
  vec2(sin(angle), -cos(angle)).rotate(direction(@turn)) * length
}

fn Figure.waist(self) -> Vec2 { @hips - @toward(@pose.arch * 0.2, 0.45) }
fn Figure.chest(self) -> Vec2 { @waist() - @toward(@pose.arch * 0.7, 0.5) }

pub fn Figure.draw(self, edit sketch: Sketch) {
  @draw_limbs(edit sketch, -1, 0.5)
  @draw_body(edit sketch)
  @draw_helmet(edit sketch)
  @draw_limbs(edit sketch, 1, 1)
}

const quarter_turn: F32 = 1.571

fn Figure.draw_body(self, edit sketch: Sketch) {
  back = @toward(@pose.arch * 0.7 - quarter_turn, 0.36)
  belt = @toward(@pose.arch * 0.2 + quarter_turn, 0.27)
  buckle = @hips.mix(@waist(), 0.55)
  sketch.tube(@waist() + back, @chest() + back, 0.24, @trim)
  sketch.tube(@hips, @waist(), 0.31, @suit)
  sketch.tube(@waist(), @chest(), 0.35, @suit)
  sketch.tube(buckle - belt, buckle + belt, 0.08, @trim)
}

fn Figure.draw_helmet(self, edit sketch: Sketch) {
  head = @chest() - @toward(@pose.arch * 1.2, 0.66)
  ahead = @toward(@pose.arch * 1.2 + quarter_turn, 1)
  glint = head + ahead * 0.16 + vec2(-0.08, 0.12)
  sketch.tube(head, head, 0.48, @suit)
  sketch.line(head + ahead * 0.06, head + ahead * 0.18, 0.33, rgb(0.02, 0.01, 0.03))
  sketch.tube(head + ahead * 0.09, head + ahead * 0.21, 0.28, rgb(1.2, 0.55, 0.05))
  sketch.glow(glint, glint, 0.22, white * 4)
}

// `side` is 1 for the near limbs, and -1 for the far ones, which are in shadow.
fn Figure.draw_limbs(self, edit sketch: Sketch, side: F32, light: F32) {
  (suit, trim) = (@suit * light, @trim * light)
  thigh = @pose.hip + @pose.stride * side
  shin = thigh - @pose.knee
  knee = @hips + @toward(thigh, 0.8)
  ankle = knee + @toward(shin, 0.78)
  sketch.tube(knee, ankle, 0.18, suit)
  sketch.tube(@hips, knee, 0.23, suit)
  sketch.tube(ankle, ankle + @toward(shin + quarter_turn - @pose.arch, 0.26), 0.19, trim)

  arm = @pose.shoulder + @pose.arch * 0.7 - @pose.stride * side * 1.5
  elbow = @chest() + @toward(arm, 0.62)
  hand = elbow + @toward(arm + @pose.elbow, 0.6)
  sketch.tube(elbow, hand, 0.135, suit)
  sketch.tube(@chest(), elbow, 0.16, suit)
  sketch.tube(hand, hand, 0.18, trim)
}
