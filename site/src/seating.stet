// Where each of the hundred thousand fans sits, and what they wear.
import gpu
import shading { Rgb, floor, fract, mix, random, rgb, saturate, sqrt }
import ./crowd
import ./rounds { Round }

pub const terrace_count = 12
pub const columns_per_block = 20

// `depth` runs from 0 at the front of the terraces to 1 at the back, and `across` is the offset
// from the middle of the column, in cells. `shade` picks a suit from the kit, and `quirk` is a
// random number. Both run from 0 to 1.
pub data Fan { column: u16, seat: u8, depth: F32, across: F32, height: F32, shade: F32, quirk: F32 }

// The fans at the back come first, so that those in front are drawn over them.
pub fn everyone() -> gpu.Buffer<Fan> {
  gpu.Buffer.of(List.filled_by(crowd.fan_count, number => Fan(number)))
}

fn Fan.new(number: Int) -> Fan {
  column = number % crowd.column_count
  seat = crowd.seats_per_column - 1 - number / crowd.column_count
  (quirk, whim) = (random(4 * number), random(4 * number + 1))

  // The terraces at the back are farther away, so more of their fans fit in a column.
  order = (F32(seat) + random(4 * number + 2)) / crowd.seats_per_column
  terrace = order.pow(0.62) * terrace_count
  depth = (floor(terrace) + fract(terrace) * 0.52) / terrace_count

  // Each block huddles together a little, which leaves an aisle beside it.
  from_block_middle = F32(column % columns_per_block) - F32(columns_per_block - 1) / 2
  across = random(4 * number + 3) - 0.5 - from_block_middle * 0.085

  // A few fans are big enough to make out from across the crater, and a few wear the wrong color.
  height = mix(0.42, 0.16, sqrt(depth)) * (if whim < 0.012 { 2.7 } else { 1 })
  shade = if whim < 0.08 { fract(quirk * 97) } else { saturate(depth * 1.06) }
  Fan { column: u16(column), seat: u8(seat), depth, across, height, shade, quirk }
}

pub const visitors_green = rgb(0.3, 1, 0.03)

// The home fans' colors, from the front terrace to the back one.
pub data Kit { front: Rgb, low: Rgb, high: Rgb, back: Rgb }

const gold = rgb(1, 0.62, 0.06)
const flame = rgb(1, 0.14, 0.02)
const rose = rgb(1, 0.04, 0.2)
const violet = rgb(0.45, 0.07, 1)
const blue = rgb(0.03, 0.18, 1)
const ice = rgb(0.05, 0.8, 1)
const pearl = rgb(0.95, 0.85, 0.8)

pub table kit_for(round: Round) -> Kit {
  :tranquility or :shackleton => Kit { front: gold, low: rose, high: violet, back: ice }
  :copernicus                 => Kit { front: violet, low: rose, high: flame, back: gold }
  :tycho                      => Kit { front: pearl, low: ice, high: blue, back: rose }
  :kepler                     => Kit { front: flame, low: rose, high: violet, back: pearl }
  :aristarchus                => Kit { front: blue, low: ice, high: gold, back: flame }
}

pub fn Kit.suit(self, shade: F32) -> Rgb {
  @front
    .mix(@low, saturate(shade * 3))
    .mix(@high, saturate(shade * 3 - 1))
    .mix(@back, saturate(shade * 3 - 2))
}

test "every seat of every column has one fan in it" {
  seats = Set.of(List.filled_by(crowd.fan_count, number => (Fan(number).column, Fan(number).seat)))
  expect seats.size == 100_000
  expect seats.all(((column, seat)) => column < 400 and seat < 250)
}
