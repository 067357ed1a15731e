// Draws the beams that the baton throws on the terraces, and the pace light that it should follow.
import shading { Rgb, rgb, sign, sin, vec2 }
import ./crater { Crater }
import ./fans
import ./rounds { Cue, Round }
import ./sketch { Sketch }

fn tint(cue: Cue) -> Rgb {
  if cue.is_aside { fans.visitors_green } else { rgb(1, 0.85, 0.5) }
}

// There's a second beam across the crater whenever the fans there are joining in.
pub fn draw_baton(edit sketch: Sketch, cue: Cue, round: Round) {
  draw_beam(edit sketch, cue.place, Crater(round), tint(cue))
  if not cue.is_aside and round.left_rim() <= -cue.place <= round.right_rim() {
    draw_beam(edit sketch, -cue.place, Crater(round), tint(cue) * 0.4)
  }
}

fn draw_beam(edit sketch: Sketch, place: Int, crater: Crater, color: Rgb) {
  x = crater.x_of(F32(place))
  foot = vec2(x, crater.floor_at(x))
  top = foot + vec2(0, crater.terraces_at(x) + 1)
  sketch.glow(foot, top, 2.5, color * 0.35)
  sketch.glow(foot, top, 0.4, color * 2)
}

// The light runs under the springs, where no leaping fan can hide it, and points the way to go.
pub fn draw_pace(edit sketch: Sketch, cue: Cue, crater: Crater, seconds: F32) {
  x = crater.x_of(F32(cue.place))
  at = vec2(x, crater.floor_at(x) - 6)
  (color, inward) = (tint(cue) * 1.6, -sign(x))
  sketch.glow(at, at, 5 + sin(seconds * 5), color * 0.3)
  sketch.ring(at, 1.5, 0.22, color)
  sketch.line(at + vec2(-0.3 * inward, 0.65), at + vec2(0.45 * inward, 0), 0.14, color)
  sketch.line(at + vec2(-0.3 * inward, -0.65), at + vec2(0.45 * inward, 0), 0.14, color)
  for k in 0..20 {
    dot = at + vec2(0, 2 + (4.5 + crater.terraces_at(x)) * F32(k) / 19)
    sketch.line(dot, dot, 0.12, color)
  }
}
