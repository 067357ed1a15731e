// Draws the floor, the springs that it rests on, and the ripples that run through it.
import shading { Rgb, rgb, saturate, vec2 }
import ./crater { Crater }
import ./deck { Deck }
import ./floor { Place }
import ./moon
import ./rounds { Round }
import ./sketch { Sketch }

const steel = rgb(0.16, 0.19, 0.3)
const cells_per_spring = 10
const coil_turns = 4

// The floor hangs this far below the surface that people stand on.
const underside = vec2(0, -0.28)

pub fn draw(edit sketch: Sketch, deck: Deck, round: Round) {
  crater = Crater(round)
  for place in round.left_rim()..=round.right_rim() {
    if place.abs() % cells_per_spring == cells_per_spring / 2 {
      draw_spring(edit sketch, place, deck, crater)
    }
  }

  for place in round.left_rim()..round.right_rim() by 2 {
    (from, to) = (deck.point(place, crater) + underside, deck.point(place + 2, crater) + underside)
    sketch.line(from, to, -underside.y, steel * 1.5 + shine(deck.lift_at(place)) * 2.5)
  }

  for place in round.left_rim()..round.right_rim() by 2 {
    (at, lift) = (deck.point(place, crater) + underside, deck.lift_at(place))
    if lift > 0.02 { sketch.glow(at, at, 2 + lift * 1.5, shine(lift) * 0.22) }
  }
}

// A faint ripple is blue, and the more fans are in it, the whiter it burns.
fn shine(lift: F32) -> Rgb {
  rgb(0.02, 0.45, 1).mix(rgb(0.55, 1, 1), saturate(lift / 2.8).powi(2)) * saturate(lift * 4)
}

fn draw_spring(edit sketch: Sketch, place: Place, deck: Deck, crater: Crater) {
  top = deck.point(place, crater) + underside
  foot = vec2(top.x, crater.floor_at(top.x) - moon.spring_length + 0.15)
  (color, side) = (steel + shine(deck.lift_at(place)) * 0.6, vec2(0.48, 0))
  rise = (top - foot) / coil_turns
  for turn in 0..coil_turns {
    start = foot + rise * F32(turn)
    sketch.line(start + side + rise / 2, start - side + rise, 0.055, color * 0.35)
    sketch.line(start - side, start + side + rise / 2, 0.065, color)
  }

  sketch.tube(foot - side, foot + side, 0.2, steel)
}
