// Moon dust, sparks and confetti. There's no air, so every grain flies in a clean arc.
import gpu
import graphics { RenderPass }
import math { tau }
import shading { Rgb, Vec2, Vec4, cos, direction, fract, random, rgb, sin, smoothstep, vec2 }
import ./camera { Camera }
import ./crater { Crater, meters }
import ./gravity { Age }

const grains_per_puff = 32

pub table Kind | size: F32 {
  moon_dust    | 1
  sparks       | 1.1
  confetti     | 1.8
}

// A handful of grains. They're thrown upward at `speed`, give or take `scatter` in any direction,
// which are in millimeters a tick. `life` is how many ticks they last.
pub data Puff { kind: Kind, at: Vec2, speed: F32, scatter: F32, life: u16 }

data Thrown { puff: Puff, seed: u32, age: u16 = 0 }

pub type Dust { thrown: List<Thrown> = [], seed: u32 = 0 }

pub fn Dust.new() -> Dust { Dust {} }

pub fn Dust.throw(edit self, puff: Puff, handfuls: Int = 1) {
  for _ in 0..handfuls {
    @seed = @seed +% (2 * grains_per_puff)

    // Speeds are whole numbers, so without this nudge a large cloud would settle into rows.
    at = puff.at + vec2(0, random(@seed) * 0.3)
    @thrown.push(Thrown { puff: Puff { ..puff, at }, seed: @seed })
  }
}

pub fn Dust.step(edit self) {
  // Every kind of puff ages by one tick, and nothing else about it changes until it's gone.
  claim identical(
    @thrown,
    (old @thrown)
      .map(thrown => Thrown { ..thrown, age: thrown.age +% 1 })
      .filter(thrown => thrown.age < thrown.puff.life),
  )

  for edit thrown in @thrown { thrown.age += 1 }
  @thrown.retain(thrown => thrown.age < thrown.puff.life)
}

// `lot` is two random numbers from 0 to 1, which tell one grain from another.
fn Puff.velocity_of(self, lot: Vec2) -> Vec2 {
  vec2(0, @speed) + direction(lot.x * tau) * (lot.y * @scatter)
}

fn Puff.grain_at(self, lot: Vec2, age: Age) -> Vec2 {
  // Whatever its kind, a grain is as high as anything else that was thrown so hard, so long ago.
  spec speed = @velocity_of(lot).y.to_int_clamped(0, 1000)
  claim identical(result.y, @at.y + meters(gravity.height(speed, age)))

  velocity = @velocity_of(lot)
  rise = gravity.height(velocity.y.to_int_clamped(0, 1000), age)
  @at + vec2(velocity.x * F32(age) / 1000, meters(rise))
}

fn Thrown.color(self, lot: Vec2) -> Rgb {
  fade = smoothstep(-4, 20, F32(@age)) * smoothstep(1, 0.6, F32(@age) / F32(@puff.life))
  twinkle = 1 + 0.8 * sin(F32(@age) * 0.25 + lot.y * 300)
  hue = lot.x * 90
  tint = match @puff.kind {
    :moon_dust => rgb(0.36, 0.38, 0.46)
    :sparks => rgb(1.5, 0.7, 0.15) * twinkle
    :confetti => (rgb(cos(hue), cos(hue + 2.1), cos(hue + 4.2)) + rgb(1.5, 1.05, 1.2)).map(
      level => level * level
    ) * (twinkle * 0.3)
  }

  tint * fade
}

// `offset` is from the grain's center, in radii.
data Speck { offset: Vec2, color: Rgb }

pub fn Dust.draw(self, edit pass: RenderPass, crater: Crater, camera: Camera) {
  puffs = gpu.Buffer.of(@thrown)
  pass.draw(
    :triangles,
    3 * grains_per_puff * @thrown.size,
    1,
    :add,
    (corner, _) => {
      thrown = try puffs.items().get(corner / 3 / grains_per_puff)
      thrown.corner_of(corner, crater, camera)
    },
    (_, speck, _) => speck.color.with_alpha(smoothstep(1, 0.3, speck.offset.length())),
  )
}

// Each grain is cut out of a single triangle, and is gone once it reaches the floor.
fn Thrown.corner_of(self, corner: Size, crater: Crater, camera: Camera) -> (Vec4, Speck)? {
  seed = @seed +% u32(corner / 3 % grains_per_puff * 2)
  lot = vec2(random(seed), random(seed +% 1))
  at = @puff.grain_at(lot, try Age.of(@age))
  if at.y < crater.floor_at(at.x) { return none }
  offset = direction(F32(corner % 3) * tau / 3) * 2
  radius = (0.025 + camera.pixel) * @puff.kind.size * (0.6 + fract(lot.x * 71) * 0.7)
  (camera.to_clip(at + offset * radius), Speck { offset, color: @color(lot) })
}
