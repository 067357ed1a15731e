// Strokes with round ends, of which everything but the crowd, the dust and the scenery is made.
import gpu
import graphics { RenderPass }
import math { tau }
import shading { Quad, Rgb, Rgba, Vec2, direction, saturate, vec2 }
import ./camera { Camera }

pub type Finish = flat | rounded | glowing

pub data Stroke { from: Vec2, to: Vec2, radius: F32, color: Rgb, finish: Finish }

// Later strokes cover earlier ones.
pub type Sketch { pub readonly strokes: List<Stroke> = [] }

pub fn Sketch.new() -> Sketch { Sketch {} }

pub fn Sketch.line(edit self, from: Vec2, to: Vec2, radius: F32, color: Rgb) {
  @strokes.push(Stroke { from, to, radius, color, finish: :flat })
}

// A line that's shaded as the sun would light it.
pub fn Sketch.tube(edit self, from: Vec2, to: Vec2, radius: F32, color: Rgb) {
  @strokes.push(Stroke { from, to, radius, color, finish: :rounded })
}

// Light that fades to nothing at the radius.
pub fn Sketch.glow(edit self, from: Vec2, to: Vec2, radius: F32, color: Rgb) {
  @strokes.push(Stroke { from, to, radius, color, finish: :glowing })
}

pub fn Sketch.ring(edit self, center: Vec2, radius: F32, thickness: F32, color: Rgb) {
  for k in 0..48 {
    (from, to) = (direction(F32(k) * tau / 48), direction(F32(k + 1) * tau / 48))
    @line(center + from * radius, center + to * radius, thickness / 2, color)
  }
}

pub fn Sketch.draw(self, edit pass: RenderPass, camera: Camera) {
  pass.draw_quads(
    gpu.Buffer.of(@strokes),
    :premultiplied,
    stroke => stroke.quad(camera),
    (pixel, stroke) => stroke.color_at(pixel.position_2d(), camera),
  )
}

// The nudge gives a direction to a stroke that's only a dot.
fn Stroke.quad(self, camera: Camera) -> Quad {
  Quad.stroke(@from, @to + vec2(0.001, 0), @radius + camera.pixel)
}

fn Stroke.color_at(self, at: Vec2, camera: Camera) -> Rgba {
  offset = from_line(at, @from, @to)
  if @finish == :glowing {
    return (@color * saturate(1 - offset.length() / @radius).powi(3)).with_alpha(0)
  }

  light = if @finish == :rounded {
    0.66 + offset.dot(vec2(-0.36, 0.32)) / (@radius + camera.pixel)
  } else {
    1
  }

  // A line that's thinner than a pixel gets fainter instead.
  cover = min(camera.coverage(@radius - offset.length()), 2 * @radius / camera.pixel)
  (@color * light).opaque() * cover
}

// The step from the nearest point of a line to `at`.
pub fn from_line(at: Vec2, start: Vec2, end: Vec2) -> Vec2 {
  along = saturate((at - start).dot(end - start) / max((end - start).length_squared(), 1e-6))
  at - start.mix(end, along)
}
