// A simulated player, who goes by what's drawn, and can only press, drag and lift.
import shading { vec2 }
import ../props
import ../world { World }

// A window's width or height, for a test to generate.
pub type Pixels = Int where 320 <= it <= 3840

// The window's size is in pixels. The pointer lands on whole ones, and is heard from once in every
// `gap` ticks. It strays up to `wobble` meters from the light. The player needs `pause` ticks to
// get from the end of one stroke to the start of the next, and `reaction` ticks to answer the ring.
pub data Hand {
  width: Int = 1280,
  height: Int = 800,
  gap: Int = 1,
  wobble: F32 = 0,
  pause: Int = 0,
  reaction: Int = 0,
}

// Whether anything green is drawn close to her.
pub fn shows_green(world: World) -> Bool {
  jump = world.contest.stadium.flight else return false
  her = vec2(0, F32(jump.height()) / 1000)
  props.in_front_of_fans(world, 0).strokes.any(stroke => {
    is_green = stroke.color.g > 3 * max(stroke.color.r, stroke.color.b)
    is_green and (stroke.from - her).length() < 4
  })
}

// How far across the window the pace light is drawn, and whether it's green.
fn find_light(world: World) -> (F32, Bool)? {
  strokes = props.in_front_of_fans(world, 0).strokes
  halo = try strokes.last_where(stroke => stroke.finish == :glowing and stroke.radius == 5)
  ((world.camera().to_clip(halo.from).x + 1) / 2, halo.color.g > halo.color.r)
}

fn Hand.aim_at(self, light: F32, tick: Int, world: World) -> F32 {
  stray = @wobble * (F32(tick) / 20).sin() / world.camera().size.x
  ((light + stray) * F32(@width)).round() / F32(@width)
}

// Presses on the light, and follows it until it changes color or goes out.
fn Hand.stroke(self, edit world: World) {
  (start, color) = find_light(world) else panic("there's no light to follow")
  world.press(:stadium(@aim_at(start, 0, world)))
  var tick = 0, at = start
  while find_light(world) is some((light, now)) and now == color {
    at = @aim_at(light, tick, world)
    expect 0 <= at <= 1
    if tick % @gap == 0 { world.drag(at) }
    world.step()
    tick += 1
  }

  world.drag(at)
  world.contest.lift()
}

// Makes strokes for as long as there's a light to follow, and returns how many that took.
pub fn Hand.conduct(self, edit world: World) -> Int {
  world.resize(@width, @height)
  var strokes = 0
  while find_light(world) is not none {
    @stroke(edit world)
    strokes += 1
    for _ in 0..@pause { world.step() }
  }

  strokes
}

// Presses if the ring turns green, and watches until it's all over.
pub fn Hand.finish(self, edit world: World) {
  while not (shows_green(world) or world.contest.stadium.is_at_rest()) { world.step() }
  for _ in 0..@reaction { world.step() }
  world.press(:stadium(0.5))
  world.contest.lift()
  while not world.contest.stadium.is_at_rest() { world.step() }
}
