// Draws the terraces, and every one of the hundred thousand fans.
import gpu
import graphics { RenderPass }
import math { pi }
import shading {
  Quad, Rgb, Rgba, Vec2, abs, direction, floor, fract, mix, random, rgb, saturate, sign, sin,
  smoothstep, vec2, white,
}
import ./camera { Camera }
import ./crater { Crater }
import ./crowd { Seat }
import ./deck { Deck }
import ./rounds { ColumnId }
import ./sketch { from_line }
import ./stadium { Stadium }

const terrace_count = 12
const columns_per_block = 20
pub const visitors_green = rgb(0.3, 1, 0.03)

// `depth` runs from 0 at the front of the terraces to 1 at the back, `across` is the offset from
// the middle of the column, in cells, and `quirk` is a random number from 0 to 1.
pub data Fan { column: u16, seat: u8, depth: F32, across: F32, quirk: F32, suit: Rgb }

// One column, as it is in this frame. `foot` is where it meets the floor, and `span` runs along the
// floor from one side of it to the other. `age` is 0 unless it's leaping.
data Slice { foot: Vec2, span: Vec2, height: F32, age: u16, is_visiting: Bool, stirring: F32 }

// The fans at the back come first, so that those in front are drawn over them.
pub fn seat_everyone() -> gpu.Buffer<Fan> {
  gpu.Buffer.of(List.filled_by(crowd.fan_count, number => Fan(number)))
}

fn Fan.new(number: Int) -> Fan {
  column = number % crowd.column_count
  seat = crowd.seats_per_column - 1 - number / crowd.column_count
  quirk = random(3 * number)

  // The terraces at the back are farther away, so more of their fans fit in a column.
  terrace =
    ((F32(seat) + random(3 * number + 1)) / crowd.seats_per_column).pow(0.62) * terrace_count
  depth = (floor(terrace) + fract(terrace) * 0.52) / terrace_count

  // Each block huddles together a little, which leaves an aisle beside it.
  from_block_middle = F32(column % columns_per_block) - F32(columns_per_block - 1) / 2
  across = random(3 * number + 2) - 0.5 - from_block_middle * 0.085
  Fan {
    column: u16(column),
    seat: u8(seat),
    depth,
    across,
    quirk,
    suit: home_suit(depth, fract(quirk * 97)),
  }
}

const home_colors: [Rgb; 6] = [
  rgb(1, 0.75, 0.12), rgb(1, 0.3, 0.03), rgb(1, 0.05, 0.14), rgb(0.8, 0.06, 0.7),
  rgb(0.22, 0.16, 1), rgb(0.05, 0.75, 1),
]

// The home fans dress as a sunset, from gold in front to blue behind. A few didn't get the message.
fn home_suit(depth: F32, whim: F32) -> Rgb {
  shade = (if whim < 0.07 { whim / 0.07 } else { saturate(depth * 1.06) }) * 5
  index = shade.to_int_clamped(0, 4)
  home_colors[index].mix(home_colors[index + 1], shade - F32(index))
}

fn Slice.new(id: ColumnId, stadium: Stadium, crater: Crater, deck: Deck) -> Slice {
  (place, column) = (stadium.round.place_of(id), stadium.columns[id])
  foot = deck.point(place, crater)
  Slice {
    foot,
    span: (deck.point(place + 1, crater) - deck.point(place - 1, crater)) / 2,
    height: crater.terraces_at(foot.x),
    age: if column is :leaping(age) { u16(age) } else { 0 },
    is_visiting: stadium.round.team_at(place) == :visitors,
    stirring: if column is :dawdling(wait) { 0.65 + 0.35 * sin(F32(wait) * 0.2) } else { 0 },
  }
}

pub fn draw(
  edit pass: RenderPass,
  fans: gpu.Buffer<Fan>,
  stadium: Stadium,
  deck: Deck,
  camera: Camera,
  seconds: F32,
) {
  crater = Crater(stadium.round)
  slices = gpu.Buffer.of(List.filled_by(crowd.column_count, id => Slice(id, stadium, crater, deck)))
  pass.draw_quads(slices, :alpha, slice => slice.quad(), (pixel, _) => terrace_color(pixel.uv.y))

  // Each fan is cut out of a single triangle.
  pass.draw(
    :triangles,
    3 * crowd.fan_count,
    1,
    :premultiplied,
    (corner, _) => {
      fan = try fans.items().get(corner / 3)
      slice = try slices.items().get(fan.column)
      (at, look) = try fan.corner(corner % 3, slice, seconds)
      (camera.to_clip(at), Look { ..look, blur: camera.pixel / fan.height() })
    },
    (_, look, _) => look.color(),
  )
}

// Neighbors overlap, so that no crack shows between them as the floor bends.
fn Slice.quad(self) -> Quad {
  half = vec2(0, @height / 2 + 0.1)
  Quad { center: @foot + half, across: @span * 0.75, down: half }
}

fn terrace_color(depth: F32) -> Rgba {
  rgb(0.004, 0.004, 0.016).mix(rgb(0.022, 0.018, 0.06), fract(depth * terrace_count)).opaque()
}

// `at` is a point of the fan, whose boots are at (0, 0) and whose helmet reaches (0, 1).
data Look { at: Vec2, suit: Rgb, cheer: F32, aloft: F32, blur: F32 = 0 }

fn Fan.height(self) -> F32 { mix(0.44, 0.16, @depth.sqrt()) }

fn Fan.corner(self, corner: Int, slice: Slice, seconds: F32) -> (Vec2, Look)? {
  seat = try Seat.of(@seat)
  progress = saturate(F32(slice.age) / F32(crowd.leap_speed(seat)))
  aloft = saturate(sin(progress * pi))
  boots = slice.foot
    + slice.span * @across
    + vec2(0, 0.25 + @depth * slice.height)
    + vec2(
      @sway(progress) * aloft * sign(slice.foot.x),
      crater.meters(crowd.fan_height(seat, slice.age)),
    )

  at = if corner == 0 { vec2(0, -0.75) } else { vec2(F32(corner) * 1.6 - 2.4, 1.15) }
  fidget = sin(seconds * (2 + @quirk * 2) + @quirk * 80)
  tilt = fidget * 0.12 + (@quirk - 0.5) * aloft * 2
  look = Look {
    at,
    suit: @lit_suit(slice, aloft, seconds),
    cheer: saturate(fidget * 0.6 + aloft * 3 + slice.stirring),
    aloft,
  }

  (boots + at.rotate(direction(tilt)) * @height(), look)
}

// Their suits' jets only push sideways. Each terrace weaves a little after the one in front, which
// curls the sheet, and all are back over their own seats by the time that they land.
fn Fan.sway(self, progress: F32) -> F32 {
  sin(progress * 17 - @depth * 6.5) * 3.6 + (fract(@quirk * 31) - 0.5) * 0.9 - @depth * 4
}

// They rise out of the crater's shade into the sun, and now and then somebody's camera flashes.
fn Fan.lit_suit(self, slice: Slice, aloft: F32, seconds: F32) -> Rgb {
  suit = if slice.is_visiting { visitors_green.mix(white, slice.stirring * 0.6) } else { @suit }
  flash = smoothstep(0.9996, 1, fract(@quirk * 13 + seconds * 0.003))
  suit * (
    mix(0.55, 1.05, saturate(aloft * 1.5 + slice.stirring)) * (0.6 + fract(@quirk * 53) * 0.8)
  ) + white * (flash * 5)
}

// A helmet with a dark visor, a body, two legs, and arms that go up in a cheer.
fn Look.color(self) -> Rgba? {
  at = vec2(abs(@at.x), @at.y)
  helmet = (at - vec2(0, 0.79)).length() - 0.21
  body = from_line(at, vec2(0, 0.36), vec2(0, 0.5)).length() - 0.17
  leg = from_line(at, vec2(0.09, 0.3), vec2(0.12, 0.07)).length() - 0.075
  arm = from_line(at, vec2(0.15, 0.54), vec2(0.35, mix(0.36, 0.85, @cheer))).length() - 0.06
  cover = saturate(0.5 - min(min(helmet, body), min(leg, arm)) / @blur)
  if cover == 0 { return none }

  visor = saturate(0.5 - (from_line(at, vec2(0, 0.78), vec2(0.05, 0.78)).length() - 0.1) / @blur)
  shade = (0.45 + at.y) * (1 - visor * 0.92 * smoothstep(0.3, 0.05, @blur))

  // Sunlit suits partly add up, so a sheet is brightest where it folds over itself.
  (@suit * (shade * cover)).with_alpha(cover * (1 - @aloft * 0.6))
}

test "every seat of every column has one fan in it" {
  seats = Set.of(List.filled_by(crowd.fan_count, number => (Fan(number).column, Fan(number).seat)))
  expect seats.size == 100_000
  expect seats.all(((column, seat)) => column < 400 and seat < 250)
}
