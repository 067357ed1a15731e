// Draws the baton, the pace light that it should follow, and the stadium's lamps.
import shading { Rgb, black, rgb, sign, sin, vec2, white }
import ./crater { Crater }
import ./crowd
import ./deck { Deck }
import ./rounds { Cue, Round }
import ./seating
import ./sketch { Sketch }

fn tint(cue: Cue) -> Rgb {
  if cue.is_aside { seating.visitors_green } else { rgb(1, 0.55, 0.1) }
}

// There's a second beam across the crater whenever the fans there are joining in.
pub fn draw_baton(edit sketch: Sketch, cue: Cue, round: Round) {
  draw_beam(edit sketch, cue.place, Crater(round), tint(cue))
  if not cue.is_aside and round.left_rim() <= -cue.place <= round.right_rim() {
    draw_beam(edit sketch, -cue.place, Crater(round), tint(cue) * 0.4)
  }

  draw_wand(edit sketch, cue.place, Crater(round))
}

// The baton itself is white and solid, as the light never is. Its grip is among the springs, where
// no fan can hide it, and a dark edge sets it off from their suits.
fn draw_wand(edit sketch: Sketch, place: Int, crater: Crater) {
  x = crater.x_of(F32(place))
  grip = vec2(x, crater.floor_at(x) - 1.6)
  tip = grip + vec2(0, 7)
  for (edge, color) in [(F32(0.2), black), (F32(0), white * 2)] {
    sketch.line(grip, tip, 0.22 + edge, color)
    sketch.line(grip, grip + vec2(0, 0.6), 0.65 + edge, color)
  }
}

fn draw_beam(edit sketch: Sketch, place: Int, crater: Crater, color: Rgb) {
  x = crater.x_of(F32(place))
  foot = vec2(x, crater.floor_at(x))
  top = foot + vec2(0, crater.terraces_at(x) + 1)
  sketch.glow(foot, top, 2.5, color * 0.35)
  sketch.glow(foot, top, 0.4, color * 2)
}

// The light runs under the springs, where no leaping fan can hide it, and points the way to go.
pub fn draw_pace(edit sketch: Sketch, cue: Cue, crater: Crater, seconds: F32) {
  x = crater.x_of(F32(cue.place))
  at = vec2(x, crater.floor_at(x) - 4.4)
  (color, inward) = (tint(cue) * 1.6, -sign(x))
  sketch.glow(at, at, 5 + sin(seconds * 5), color * 0.3)
  sketch.ring(at, 1.5, 0.22, color)
  sketch.line(at + vec2(-0.3 * inward, 0.65), at + vec2(0.45 * inward, 0), 0.14, color)
  sketch.line(at + vec2(-0.3 * inward, -0.65), at + vec2(0.45 * inward, 0), 0.14, color)
  for k in 0..20 {
    dot = at + vec2(0, 2 + (3 + crater.terraces_at(x)) * F32(k) / 19)
    sketch.line(dot, dot, 0.12, color)
  }
}

// All of the light is below this height, anywhere from the middle out to x.
pub fn pace_top(crater: Crater, x: F32) -> F32 { crater.floor_at(x) + crater.terraces_at(x) + 1 }

// A lamp and a stiff lunar pennant stand at the top of each aisle, in the colors of those below.
pub fn draw_lamps(edit sketch: Sketch, round: Round, deck: Deck) {
  crater = Crater(round)
  for column in 0..=crowd.column_count by seating.columns_per_block {
    place = round.place_of(min(column, crowd.column_count - 1))
    if place.abs() <= rounds.infield { continue }
    foot = deck.point(place, crater)
    lamp = foot + vec2(0, crater.terraces_at(foot.x) + 2.4)
    color = if round.team_at(place) == :visitors {
      seating.visitors_green
    } else {
      seating.kit_for(round).low
    }

    sketch.line(lamp - vec2(0, 2.4), lamp, 0.04, rgb(0.2, 0.22, 0.32))
    for thread in 0..5 {
      sketch.line(
        lamp - vec2(0, 0.4 + F32(thread) * 0.15),
        lamp + vec2(1.3 * sign(foot.x), -0.7),
        0.08,
        color * 0.7,
      )
    }

    sketch.glow(lamp, lamp, 0.6, rgb(4, 4, 5))
  }
}
