// Where things are in the picture. These are in meters, from the athlete's mat, with y running up.
import shading { Vec2, abs, exp, mix, saturate, sign, sin, vec2 }
import ./floor { Place }
import ./rounds { Round }

const cell_width: F32 = 0.2
pub const infield: F32 = F32(rounds.infield) * cell_width

// The rims are where the floor ends. In an uneven crater the cells are stretched in some parts and
// squeezed in others, so ripples are seen to race and then crawl.
pub data Crater { left_rim: Vec2, right_rim: Vec2, unevenness: F32 }

// The heights of the left and right rims, and the unevenness.
table profile(round: Round) -> (F32, F32, F32) {
  :tranquility => (13, 13, 0)
  :copernicus  => (18, 18, 0)
  :tycho       => (19, 5, 0)
  :kepler      => (15, 15, 0)
  :aristarchus => (18, 11, 0.55)
  :shackleton  => (18, 8, 0.35)
}

pub fn Crater.new(round: Round) -> Crater {
  (left, right, unevenness) = profile(round)
  Crater {
    left_rim: vec2(stretch(F32(round.left_rim()), unevenness), left),
    right_rim: vec2(stretch(F32(round.right_rim()), unevenness), right),
    unevenness,
  }
}

pub fn meters(millimeters: Int) -> F32 { F32(millimeters) / 1000 }

fn stretch(place: F32, unevenness: F32) -> F32 {
  into_stand = max(abs(place) - F32(rounds.infield), 0)
  (place + sign(place) * unevenness * 24 * sin(into_stand / 24)) * cell_width
}

pub fn Crater.x_of(self, place: F32) -> F32 { stretch(place, @unevenness) }

// The cell of the floor that's nearest to x.
pub fn Crater.place_at(self, x: F32) -> Place {
  for place in -floor.reach..floor.reach {
    if x < @x_of(F32(place) + 0.5) { return place }
  }

  floor.reach
}

pub fn Crater.rim_toward(self, x: F32) -> Vec2 {
  if x < 0 { @left_rim } else { @right_rim }
}

// This runs from 0 at the nearest seats to 1 at the rim.
pub fn Crater.outwardness(self, x: F32) -> F32 {
  saturate((abs(x) - infield) / (abs(@rim_toward(x).x) - infield))
}

// The height of the floor when it's at rest.
pub fn Crater.floor_at(self, x: F32) -> F32 {
  outward = @outwardness(x)
  @rim_toward(x).y * outward * mix(0.15, 1, outward)
}

// How far the back of the terraces is above their front.
pub fn Crater.terraces_at(self, x: F32) -> F32 { 11 - 8 * exp(-2.6 * @outwardness(x)) }

test "each place is found again from where it's drawn" (round: Round, place: Place) {
  crater = Crater(round)
  expect crater.place_at(crater.x_of(F32(place))) == place
}
