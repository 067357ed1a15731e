// The part of the world that the window shows.
import shading { Camera2d, Vec2, Vec4, saturate, smoothstep, vec2, vec4 }
import ./crater { Crater, meters }
import ./flight { Flight }

// A jump that's lower than this, in millimeters, fits in the wide view.
const followed_height = 45_000

pub fn follows(jump: Flight) -> Bool { jump.top_height() >= followed_height }

// A close-up shows this many meters along the window's shorter side, and at least this many
// in the clearing.
const close_up: F32 = 20
const least_clear: F32 = 12

// The wide view shows this many meters above the mat, for the fans to leap into. The pace light
// keeps between the other two heights.
const headroom: F32 = 50
const above_light: F32 = 17
const below_light: F32 = -6.5

// The band of the window that has no text or buttons, between the header and the commentary. These
// run from 0 at the top of the window to 1 at the bottom.
pub data Clearing { top: F32 = 0, bottom: F32 = 1 }

pub Clearing is vector

// `pixel` is the size of one pixel, in meters.
pub data Camera { center: Vec2, size: Vec2, pixel: F32 }

// The whole stadium, with the pace light's path in the clearing. `window` is in pixels.
pub fn Camera.wide(crater: Crater, window: Vec2, clearing: Clearing) -> Camera {
  for_fans = (headroom - below_light) / clearing.bottom
  for_light = (above_light - below_light) / (clearing.bottom - clearing.top)
  width = crater.right_rim.x - crater.left_rim.x + 14
  pixel = max(width / window.x, max(for_fans, for_light) / window.y)
  size = window * pixel
  middle = (crater.left_rim.x + crater.right_rim.x) / 2
  highest = below_light + (clearing.bottom - 0.5) * size.y
  Camera { center: vec2(middle, min(size.y * 0.31, highest)), size, pixel }
}

// Climbs with her, and closes in at the top of her flight and again as she lands.
pub fn Camera.following(self, jump: Flight, bar: Int, clearing: Clearing) -> Camera {
  if not follows(jump) { return self }

  (age, top, landing) = (F32(jump.age), F32(jump.top_age()), F32(jump.speed()))
  attention = smoothstep(0, 90, age) * smoothstep(0, -70, age - landing - flight.rest_ticks)
  (near_top, near_mat) =
    (smoothstep(top, 60, (age - top).abs()), smoothstep(-30, 50, age - landing))

  // If she falls short, the view stays wide enough to show the bar, unless that's a long way off.
  shortfall = meters(max(bar - jump.top_height(), 0))
  to_bar = shortfall * smoothstep(33, 28, shortfall) * near_top
  clear = @size.y * (clearing.bottom - clearing.top)
  closest = max((close_up + to_bar) / min(@size.x, @size.y), least_clear / clear)

  // Once she's above the bar, the clearing takes in all that's between them too.
  lead = eased_excess(meters(jump.height() - bar)) * attention
  zoom = closest.pow(max(near_top, near_mat) * attention) + lead / clear
  subject = meters(jump.height()) + to_bar * 0.4 * near_top - lead / 2
  off_center = (clearing.top + clearing.bottom - 1) / 2 * @size.y
  focus = vec2(0, max(subject + off_center * zoom, @center.y * zoom))
  center = focus + (@center - focus) * ((1 - attention) * zoom)
  Camera { center, size: @size * zoom, pixel: @pixel * zoom }
}

// This is `max(x, 0)` with its corner filled in, so that the camera doesn't jerk there.
fn eased_excess(x: F32) -> F32 { (x + vec2(x, 8).length()) / 2 }

// The place in the world for a point of the window, which runs from (0, 0) to (1, 1), with y down.
pub fn Camera.from_window(self, point: Vec2) -> Vec2 {
  @center + (point - 0.5) * @size * vec2(1, -1)
}

// A pass's camera has y running down, so a negative height turns it over.
pub fn Camera.for_pass(self) -> Camera2d {
  Camera2d { top_left: @from_window(Vec2.zero()), size: @size * vec2(1, -1) }
}

pub fn Camera.to_clip(self, at: Vec2) -> Vec4 {
  clip = (at - @center) / @size * 2
  vec4(clip.x, clip.y, 0.5, 1)
}

// How much of a pixel is covered by a shape whose edge it's this far inside.
pub fn Camera.coverage(self, inside: F32) -> F32 { saturate(inside / @pixel + 0.5) }
