import ./effects
import ./test_helpers/falling { expect_free_fall }
import ./test_helpers/player { launch, playing }

test "a grain that's thrown as hard as a fan leaps goes as high, and lands at the same time" {
  puff = Puff { kind: :moon_dust, at: vec2(3, 0), speed: 240, scatter: 0, life: 300 }
  expect puff.grain_at(vec2(0.3, 0.8), 120) == vec2(3, 14.4)
  expect puff.grain_at(vec2(0.3, 0.8), 240) == vec2(3, 0)
}

// With this camera, a place in the window is the same as one in the world.
const plain_camera = Camera { center: vec2(0, 0), size: vec2(2, 2), pixel: 0.01 }

// The height of the middle of a grain's triangle, or none if it isn't drawn.
fn drawn_height(dust: Dust, grain: Size) -> F32? {
  thrown = try dust.thrown.first()
  var sum: F32 = 0
  for corner in 3 * grain..3 * grain + 3 {
    (at, _) = try thrown.corner_of(corner, Crater(:tranquility), plain_camera)
    sum += at.y
  }

  sum / 3
}

type Grain = Int where 0 <= it < grains_per_puff

test "dust, sparks and confetti are all drawn in free fall, until they reach the ground" (
  speed: u8,
  scatter: u8,
  grain: Grain,
  seed: u32,
) {
  for kind in Kind.all {
    var dust = Dust { seed }, heights = List<F32>()
    dust.throw(Puff { kind, at: vec2(0, 30), speed: F32(speed), scatter: F32(scatter), life: 1000 })
    while drawn_height(dust, grain) is some(height) {
      heights.push(height)
      dust.step()
    }

    expect_free_fall(heights)
    expect 29.99 < heights[0] < 30.31

    // The rim is 13 m high, and no grain falls by as much as a meter in a tick.
    expect -0.01 < heights[heights.size - 1] < 14
  }
}

// Her ages when confetti is fired, after a sweep at this speed and a press at this age.
fn confetti_ages(speed: F64, pressed_at: Int) -> List<Int> {
  var contest = playing(:tranquility), ages = List<Int>()
  launch(edit contest, speed)
  while contest.stadium.flight?.age is some(age) {
    var dust = Dust()
    effects.follow(edit dust, contest.stadium)
    if dust.thrown.any(thrown => thrown.puff.kind == :confetti) { ages.push(age) }
    if age == pressed_at { contest.arch() }
    contest.step()
  }

  ages
}

// After a perfect sweep, she's highest at 350, and lands at 700.
test confetti_ages {
  1.0, 296 => [351, 700]
  1.0, 350 => [351, 700]
  1.0, 295 => []
  1.0, 351 => []
  3.0, 220 => []
}
