// Draws the world from far to near, and then lets its bright parts glow.
import browser
import gpu
import graphics { Extent, Frame, RenderPass, Texture }
import shading { Vec2, black, exp, tanh, transparent, vec2 }
import ./fans
import ./gravity
import ./moon
import ./props
import ./seating { Fan }
import ./sky
import ./world { World }

// The glow is worked out in a small picture, so that it spreads as far in a window of any size.
const glow_height = 200

pub fn draw(world: World, everyone: gpu.Buffer<Fan>, canvas: HTMLCanvasElement) {
  var frame = Frame.new(canvas)
  sharp = frame.render_to_texture(
    frame.width,
    frame.height,
    transparent,
    (edit pass) => draw_layers(edit pass, world, everyone),
  )
  smeared = blur(edit frame, sharp, vec2(1, 0))
  glow = blur(edit frame, smeared, vec2(0, 1))
  brightness = world.brightness()
  frame.render_to_screen(black, (edit pass) => pass.fill(pixel => {
    light = pixel.sample(sharp, pixel.uv) + pixel.sample(glow, pixel.uv) * 0.22
    light.rgb().map(tanh) * brightness
  }))
}

fn draw_layers(edit pass: RenderPass, world: World, everyone: gpu.Buffer<Fan>) {
  (camera, crater) = (world.camera(), world.crater())
  seconds = F32(world.ticks) / gravity.ticks_per_second
  pass.camera = camera.for_pass()
  pass.fill(pixel => sky.color_at(pixel.position_2d(), camera))
  sky.draw_earth(edit pass, camera, seconds)
  pass.fill_with_alpha(:premultiplied, pixel => moon.color_at(pixel.position_2d(), crater, camera))
  props.behind_fans(world).draw(edit pass, camera)
  fans.draw(edit pass, everyone, world.contest.stadium, world.deck, camera, seconds)
  world.dust.draw(edit pass, crater, camera)
  props.in_front_of_fans(world, seconds).draw(edit pass, camera)
}

fn blur(edit frame: Frame, picture: Texture, along: Vec2) -> Texture {
  width: Extent = (glow_height * frame.width / frame.height).clamp(1, 1000)
  stride = along / vec2(F32(width), glow_height)
  frame.render_to_texture(width, glow_height, transparent, (edit pass) => pass.fill(pixel => {
    var sum = black
    for k in -5..=5 {
      sum += pixel.sample(picture, pixel.uv + stride * F32(k)).rgb() * exp(F32(k * k) * -0.1)
    }

    sum / 5.5
  }))
}
