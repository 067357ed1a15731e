// The Moon itself: the far wall of the crater, and the near rock, which is cut away to show the
// springs.
import shading {
  Rgb, Rgba, Vec2, abs, exp, floor, mix, noise, rgb, saturate, smoothstep, transparent, vec2,
}
import ./camera { Camera }
import ./crater { Crater }
import ./sky { cell_random, rough_noise }

// The gap between the floor and the rock under it.
pub const spring_length: F32 = 3

// The color is premultiplied, and clear where the sky shows.
pub fn color_at(at: Vec2, crater: Crater, camera: Camera) -> Rgba {
  in_rock = rock_height(at.x, crater) - at.y
  if in_rock > camera.pixel { return rock_color(at, in_rock, crater).opaque() }

  in_wall = wall_height(at.x, crater) - at.y
  if in_wall < -camera.pixel { return transparent }
  wall = wall_color(at, in_wall, crater).mix(sunlit_dust, camera.coverage(in_rock))
  wall.opaque() * camera.coverage(in_wall)
}

const sunlit_dust = rgb(0.3, 0.29, 0.33)

// The rock follows the floor, rises in a lip at each rim, and then falls away to the plain.
fn rock_height(x: F32, crater: Crater) -> F32 {
  beyond = abs(x) - abs(crater.rim_toward(x).x)
  lip = smoothstep(0, 2.2, beyond) * (5 + noise(vec2(x * 0.6, 3)) * 1.4)
    - smoothstep(2, 30, beyond) * 9
  crater.floor_at(x) - spring_length + lip
}

fn rock_color(at: Vec2, depth: F32, crater: Crater) -> Rgb {
  grain = rough_noise(at * 0.5)
  layer = (at.y - crater.floor_at(at.x) * 0.6) * 0.6 + grain * 0.7
  strata = smoothstep(0.42, 0.52, noise(vec2(at.x * 0.03, layer)))
  stone = rgb(0.009, 0.01, 0.024).mix(rgb(0.019, 0.019, 0.04), strata)
    * (0.6 + grain * 0.8 + pebbles(at * 0.55))
  (stone * mix(0.25, 1.2, exp(-depth * 0.12))).mix(sunlit_dust, exp(-depth * (2 + grain * 7)))
}

// Stones in the rock, which are lit from the upper left.
fn pebbles(at: Vec2) -> F32 {
  cell = at.map(floor)
  spot = cell + vec2(cell_random(cell + 5), cell_random(cell + 60)) * 0.5 + 0.25
  offset = (at - spot) * vec2(1, 1.4) / (0.01 + cell_random(cell).powi(4) * 0.24)
  smoothstep(1, 0.85, offset.length()) * (0.5 + offset.dot(vec2(-0.4, 0.7)))
}

fn wall_height(x: F32, crater: Crater) -> F32 {
  crater.floor_at(x) * 0.8 + 6 + rough_noise(vec2(x * 0.09, crater.left_rim.y)) * 9
}

// Ridges catch the low sun near the top of the wall, and its foot is in the stadium's shadow.
fn wall_color(at: Vec2, depth: F32, crater: Crater) -> Rgb {
  on_wall = at * vec2(0.3, 0.2)
  facing_sun = saturate(0.4 + (rough_noise(on_wall) - rough_noise(on_wall + vec2(-0.1, 0.06))) * 6)
  lit = rgb(0.008, 0.009, 0.02) + sunlit_dust * (facing_sun * 0.42 * exp(-depth * 0.3))
  lit * mix(0.35, 1, smoothstep(-1, 3, at.y - crater.floor_at(at.x)))
}
