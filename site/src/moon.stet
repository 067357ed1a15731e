// The Moon itself: the far wall of the crater, and the near rock, which is cut away to show the
// springs.
import shading {
  Rgb, Rgba, Vec2, abs, exp, floor, fract, mix, noise, rgb, smoothstep, transparent, vec2,
}
import ./camera { Camera }
import ./crater { Crater }
import ./sky { cell_random, rough_noise }

// The gap between the floor and the rock under it.
pub const spring_length: F32 = 3

// The color is premultiplied, and clear where the sky shows.
pub fn color_at(at: Vec2, crater: Crater, camera: Camera) -> Rgba {
  in_rock = rock_height(at.x, crater) - at.y
  if in_rock > camera.pixel { return rock_color(at, in_rock, crater).opaque() }

  near = hills(at, crater, 1, camera)
  behind = if near.a < 1 { near + hills(at, crater, 0, camera) * (1 - near.a) } else { near }
  behind.mix(sunlit_dust.opaque(), camera.coverage(in_rock))
}

const sunlit_dust = rgb(0.29, 0.3, 0.38)

// The rock follows the floor, rises in a lip at each rim, and then falls away to the plain.
fn rock_height(x: F32, crater: Crater) -> F32 {
  beyond = abs(x) - abs(crater.rim_toward(x).x)
  lip = smoothstep(0, 2.2, beyond) * (5 + noise(vec2(x * 0.6, 3)) * 1.4)
    - smoothstep(2, 30, beyond) * 9
  crater.floor_at(x) - spring_length + lip
}

fn rock_color(at: Vec2, depth: F32, crater: Crater) -> Rgb {
  grain = rough_noise(at * 0.5)
  layer = (at.y - crater.floor_at(at.x) * 0.6) * 0.6 + grain * 0.7
  strata = smoothstep(0.42, 0.52, noise(vec2(at.x * 0.03, layer)))
  stone = rgb(0.009, 0.01, 0.024).mix(rgb(0.019, 0.019, 0.04), strata)
    * (0.6 + grain * 0.8 + pebbles(at * 0.55))
  (stone * mix(0.25, 1.2, exp(-depth * 0.12))).mix(sunlit_dust, exp(-depth * (2 + grain * 7)))
}

// Stones in the rock, which are lit from the upper left.
fn pebbles(at: Vec2) -> F32 {
  cell = at.map(floor)
  spot = cell + vec2(cell_random(cell + 5), cell_random(cell + 60)) * 0.5 + 0.25
  offset = (at - spot) * vec2(1, 1.4) / (0.01 + cell_random(cell).powi(4) * 0.24)
  smoothstep(1, 0.85, offset.length()) * (0.5 + offset.dot(vec2(-0.4, 0.7)))
}

// Sharp peaks, from 0 to 1.
fn ridges(x: F32, seed: F32) -> F32 {
  peaks = abs(fract(x + noise(vec2(x * 1.3, seed)) * 0.7) * 2 - 1)
  peaks * (0.3 + noise(vec2(x * 0.8, seed + 9)) * 0.5) + rough_noise(vec2(x * 4, seed)) * 0.2
}

// One range of the crater's far wall. `nearness` is 0 for the sunlit peaks at the back, and 1 for
// the shaded foothills in front of them.
fn hills(at: Vec2, crater: Crater, nearness: F32, camera: Camera) -> Rgba {
  base = crater.floor_at(at.x) * 0.8 + mix(7, 2.5, nearness)
  if at.y > base + 7 { return transparent }

  (x, seed) = (at.x * 0.085 + nearness * 0.4, crater.left_rim.y + crater.right_rim.y + nearness * 5)
  depth = base + ridges(x, seed) * mix(7, 4, nearness) - at.y

  // A slope's light and shade are carried down from its crest along a wandering line.
  crest = x + (rough_noise(at * vec2(0.35, 0.6)) - 0.62) * depth * 0.11
  sunward = smoothstep(-0.002, 0.004, ridges(crest + 0.02, seed) - ridges(crest - 0.02, seed))
  sunlight = (0.07 + sunward * 0.5) * exp(-max(depth, 0) * 0.33) * mix(1, 0.16, nearness)
  color = rgb(0.009, 0.01, 0.028) * mix(1, 0.5, nearness) + sunlit_dust * sunlight
  color.opaque() * camera.coverage(depth)
}
