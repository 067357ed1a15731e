// Draws the terraces, and every one of the hundred thousand fans.
import gpu
import graphics { RenderPass }
import math { pi }
import shading {
  Quad, Rgb, Rgba, Vec2, abs, direction, fract, mix, rgb, saturate, sign, sin, smoothstep, vec2,
  white,
}
import ./camera { Camera }
import ./crater { Crater, meters }
import ./crowd { Seat }
import ./deck { Deck }
import ./gravity { Age }
import ./rounds { ColumnId }
import ./seating { Fan, Kit, terrace_count, visitors_green }
import ./sketch { from_line }
import ./stadium { Stadium }

// One column, as it is in this frame. `foot` is where it meets the floor, and `span` runs along the
// floor from one side of it to the other. Ripples account for `foot_lift` and `span_lift` of their
// heights. `age` is 0 unless it's leaping.
data Slice {
  foot: Vec2,
  span: Vec2,
  foot_lift: F32,
  span_lift: F32,
  height: F32,
  age: u16,
  is_visiting: Bool,
  stirring: F32,
}

fn Slice.new(id: ColumnId, stadium: Stadium, crater: Crater, deck: Deck) -> Slice {
  (place, column) = (stadium.round.place_of(id), stadium.columns[id])
  foot = deck.point(place, crater)
  Slice {
    foot,
    span: (deck.point(place + 1, crater) - deck.point(place - 1, crater)) / 2,
    foot_lift: deck.lift_at(place),
    span_lift: (deck.lift_at(place + 1) - deck.lift_at(place - 1)) / 2,
    height: crater.terraces_at(foot.x),
    age: if column is :leaping(age) { u16(age) } else { 0 },
    is_visiting: stadium.round.team_at(place) == :visitors,
    stirring: if column is :dawdling(wait) { 0.65 + 0.35 * sin(F32(wait) * 0.2) } else { 0 },
  }
}

pub fn draw(
  edit pass: RenderPass,
  fans: gpu.Buffer<Fan>,
  stadium: Stadium,
  deck: Deck,
  camera: Camera,
  seconds: F32,
) {
  (crater, kit) = (Crater(stadium.round), seating.kit_for(stadium.round))
  slices = gpu.Buffer.of(List.filled_by(crowd.column_count, id => Slice(id, stadium, crater, deck)))
  pass.draw_quads(
    slices,
    :alpha,
    slice => slice.quad(),
    (pixel, slice) => slice.color_at(pixel.position_2d(), crater),
  )

  // Each fan is cut out of a single triangle.
  pass.draw(
    :triangles,
    3 * crowd.fan_count,
    1,
    :premultiplied,
    (corner, _) => {
      fan = try fans.items().get(corner / 3)
      slice = try slices.items().get(fan.column)
      (at, look) = try corner_of(fan, corner % 3, slice, kit, seconds)
      (camera.to_clip(at), Look { ..look, blur: camera.pixel / fan.height })
    },
    (_, look, _) => look.color(),
  )
}

// Neighbors overlap, so that no crack shows between them as the floor bends.
fn Slice.quad(self) -> Quad {
  half = vec2(0, @height / 2 + 0.1)
  Quad { center: @foot + half, across: @span * 0.75, down: half }
}

fn Slice.color_at(self, at: Vec2, crater: Crater) -> Rgba {
  above_floor = at.y - @foot.y - (at.x - @foot.x) * @span.y / @span.x
  depth = above_floor / crater.terraces_at(at.x)
  tread = fract(depth * terrace_count)
  color =
    rgb(0.004, 0.004, 0.016).mix(rgb(0.05, 0.04, 0.13), tread * tread * smoothstep(1, 0.8, tread))
  color.with_alpha(smoothstep(1, 0.99, depth))
}

// `at` is a point of the fan, whose boots are at (0, 0) and whose helmet reaches (0, 1).
data Look { at: Vec2, suit: Rgb, cheer: F32, aloft: F32, blur: F32 = 0 }

// One corner of the triangle that a fan is cut out of.
fn corner_of(fan: Fan, corner: Int, slice: Slice, kit: Kit, seconds: F32) -> (Vec2, Look)? {
  seat = try Seat.of(fan.seat)
  age = try Age.of(slice.age)
  progress = saturate(F32(age) / F32(crowd.leap_speed(seat)))
  aloft = saturate(sin(progress * pi))
  home = slice.foot + slice.span * fan.across + vec2(0, 0.1 + fan.depth * slice.height)

  // A ripple lifts the seat, and not the fan who's in the air above it.
  (height, lift) = (crowd.fan_height(seat, age), slice.foot_lift + slice.span_lift * fan.across)
  above_seat = if height > 0 { max(meters(height) - lift, 0) } else { 0 }
  leap = vec2(sway(fan, progress) * aloft * sign(home.x), above_seat)

  at = if corner == 0 { vec2(0, -0.75) } else { vec2(F32(corner) * 1.6 - 2.4, 1.15) }
  fidget = sin(seconds * (2 + fan.quirk * 2) + fan.quirk * 80)
  tilt = fidget * 0.12 + (fan.quirk - 0.5) * aloft * 2
  suit = lit_suit(fan, slice, kit, aloft, seconds)
  cheer = saturate(fidget * 0.8 + aloft * 3 + slice.stirring)
  (home + leap + at.rotate(direction(tilt)) * fan.height, Look { at, suit, cheer, aloft })
}

// Their suits' jets only push sideways. Each terrace weaves a little after the one in front, which
// curls the sheet. A few stray from it, but all are back over their own seats as they land.
fn sway(fan: Fan, progress: F32) -> F32 {
  straying = fract(fan.quirk * 31) * 2 - 1
  sin(progress * 17 - fan.depth * 6.5) * 3.6
    - fan.depth * 4
    + straying * 0.4
    + straying.powi(41) * 4
}

// They rise out of the crater's shade into the sun, and now and then somebody's camera flashes.
fn lit_suit(fan: Fan, slice: Slice, kit: Kit, aloft: F32, seconds: F32) -> Rgb {
  suit = if slice.is_visiting { visitors_green } else { kit.suit(fan.shade) }
  light = mix(0.55, 1.05, saturate(aloft * 1.5 + slice.stirring)) * (0.5 + fract(fan.quirk * 53))
  flash = smoothstep(0.9996, 1, fract(fan.quirk * 13 + seconds * 0.003))
  suit.mix(white, slice.stirring * 0.4) * light + white * (flash * 5)
}

// A helmet with a dark visor, a body, two legs, and arms that go up in a cheer.
fn Look.color(self) -> Rgba? {
  at = vec2(abs(@at.x), @at.y)
  helmet = (at - vec2(0, 0.79)).length() - 0.21
  body = from_line(at, vec2(0, 0.36), vec2(0, 0.5)).length() - 0.17
  leg = from_line(at, vec2(0.09, 0.3), vec2(0.12, 0.07)).length() - 0.075
  arm = from_line(at, vec2(0.15, 0.54), vec2(0.35, mix(0.36, 0.85, @cheer))).length() - 0.06
  cover = saturate(0.5 - min(min(helmet, body), min(leg, arm)) / @blur)
  if cover == 0 { return none }

  visor = saturate(0.5 - (from_line(at, vec2(0, 0.78), vec2(0.05, 0.78)).length() - 0.1) / @blur)
  shade = (0.45 + at.y) * (1 - visor * 0.92 * smoothstep(0.3, 0.05, @blur))

  // Sunlit suits partly add up, so a sheet is brightest where it folds over itself.
  (@suit * (shade * cover)).with_alpha(cover * (1 - @aloft * 0.6))
}
