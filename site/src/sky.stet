// The stars and the Earth.
import gpu
import graphics { RenderPass }
import shading {
  Quad, Rgb, Rgba, Vec2, Vec3, exp, floor, fract, noise, rgb, saturate, smoothstep, sqrt, vec2,
  vec3,
}
import ./camera { Camera }

// Noise at four scales. Rotating by a long vector also scales, and hides the noise's grid.
pub fn rough_noise(at: Vec2) -> F32 {
  noise(at) * 0.52
    + noise(at.rotate(vec2(1.7, 1.2))) * 0.26
    + noise(at.rotate(vec2(1.5, 4.3))) * 0.14
    + noise(at.rotate(vec2(-7.1, 7.4))) * 0.08
}

// A number from 0 to 1 that looks random, and is the same all over one cell of a grid.
pub fn cell_random(cell: Vec2) -> F32 {
  mixed = (vec3(cell.x, cell.y, cell.x) * 0.1031).map(fract)
  spread = mixed + mixed.dot(vec3(mixed.y, mixed.z, mixed.x) + 33.33)
  fract((spread.x + spread.y) * spread.z)
}

// The stars are so far away that they hardly move with the camera, and don't zoom at all.
pub fn color_at(at: Vec2, camera: Camera) -> Rgb {
  in_sky = (at - camera.center) / camera.size.y + vec2(0, camera.center.y * 0.006)
  across_galaxy = in_sky.dot(vec2(0.5, 0.86)) - 0.42
  galaxy = exp(-across_galaxy * across_galaxy * 16) * rough_noise(in_sky * 6).powi(3)
  pixel = camera.pixel / camera.size.y
  rgb(0.0008, 0.001, 0.003)
    + rgb(0.035, 0.028, 0.085) * galaxy
    + stars(in_sky, 13, pixel)
    + stars(in_sky + 7, 55, pixel) * (0.025 + galaxy * 2)
}

// One star in each cell of a grid, most of them faint.
fn stars(at: Vec2, cells: F32, pixel: F32) -> Rgb {
  cell = (at * cells).map(floor)
  spot = vec2(cell_random(cell), cell_random(cell + 91))
  pixels_away = (at - (cell + spot * 0.7 + 0.15) / cells).length() / max(pixel, 0.001)
  brightness = cell_random(cell + 37).powi(5) * exp(-pixels_away * pixels_away * 1.2)

  // A star can't be smaller than a pixel, so in a small window it's fainter instead.
  rgb(0.7, 0.85, 1.3).mix(rgb(1.3, 1, 0.7), spot.x)
    * (brightness * saturate(0.0012 / pixel).powi(2))
}

data Earth { center: Vec2, radius: F32 }

// The Earth hangs over the stadium, and sinks down the window as the camera climbs past it.
pub fn draw_earth(edit pass: RenderPass, camera: Camera, seconds: F32) {
  unit = min(camera.size.y, camera.size.x * 0.9)
  climb = 1 - exp(-max(camera.center.y - camera.size.y * 0.31, 0) / 45)
  earth = Earth {
    center: vec2(
      (0.22 + climb * 0.13) * unit,
      camera.center.y + (0.25 - climb * 0.5) * camera.size.y,
    ),
    radius: (0.1 + climb * 0.22) * unit,
  }

  pass.draw_quads(
    gpu.Buffer.of([earth]),
    :premultiplied,
    globe => Quad.square(globe.center, globe.radius * 1.4),
    (pixel, globe) => earth_color(
      (pixel.position_2d() - globe.center) / globe.radius,
      camera.pixel / globe.radius,
      seconds,
    ),
  )
}

// `at` and `pixel` are measured in the Earth's radii.
fn earth_color(at: Vec2, pixel: F32, seconds: F32) -> Rgba {
  normal = Vec3.of(at, sqrt(saturate(1 - at.length_squared())))
  daylight = smoothstep(-0.15, 0.6, normal.dot(vec3(-0.72, 0.45, 0.52)))
  on_map = at.rotate(vec2(0.93, 0.37)) * (3 / (1 + normal.z)) + vec2(seconds * 0.012 + 3, 8)
  air = rgb(0.1, 0.35, 1) * (daylight + 0.03)
  surface = earth_surface(on_map, daylight) + air * (1 - normal.z).powi(3)
  cover = saturate((1 - at.length()) / pixel + 0.5)
  halo = air * (exp(-max(at.length() - 1, 0) * 26) * 0.6)
  halo.mix(surface, cover).with_alpha(cover)
}

fn earth_surface(on_map: Vec2, daylight: F32) -> Rgb {
  detail = rough_noise(on_map * 11) - 0.5
  altitude = rough_noise(on_map * 1.1) + detail * 0.07
  land = smoothstep(0.53, 0.535, altitude)
  sea = rgb(0.005, 0.05, 0.3).mix(rgb(0.01, 0.2, 0.45), smoothstep(0.42, 0.54, altitude))
  soil = rgb(0.04, 0.22, 0.05).mix(rgb(0.5, 0.36, 0.14), smoothstep(0.57, 0.7, altitude))
  swirl = vec2(noise(on_map * 1.6), noise(on_map * 1.6 + 5)) * 0.9
  cloud = smoothstep(0.54, 0.8, rough_noise(on_map * vec2(1.8, 3.4) + swirl + 20) + detail * 0.3)
  cities = land * smoothstep(0.85, 1.2, noise(on_map * 70) + detail) * smoothstep(0.15, 0, daylight)
  sea.mix(soil, land).mix(rgb(0.9, 0.92, 0.95), cloud) * (daylight + 0.012)
    + rgb(0.6, 0.3, 0.06) * cities
}
