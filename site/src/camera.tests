import ./athlete
import ./flight { Caught }
import ./rounds { Round }
import ./sketch { Sketch, Stroke }
import ./uprights
import ./test_helpers/player { pegs_of }

test "she never leaves the picture" (caught: Caught, round: Round, pick: u8, is_tall: Bool) {
  (window, clearing) =
    (if is_tall { vec2(390, 800) } else { vec2(1600, 700) }, Clearing { top: 0.15, bottom: 0.82 })
  wide = Camera.wide(Crater(round), window, clearing)
  bars = pegs_of(round)
  bar = bars[Int(pick) % bars.size]
  var jump = Flight(caught)
  while jump.next() is some(later) {
    seen = wide.following(jump, bar, clearing).to_clip(vec2(0, meters(jump.height())))
    expect seen.x.abs() < 0.9 and seen.y.abs() < 0.9
    jump = later
  }
}

type Pixels = Int where 320 <= it <= 3840
type Percent = Int where 0 <= it <= 42

// A window, and how much of its height the header and the footer take.
data Layout { width: Pixels, height: Pixels, header: Percent, footer: Percent }

fn Layout.clearing(self) -> Clearing {
  Clearing { top: F32(@header) / 100, bottom: 1 - F32(@footer) / 100 }
}

fn Layout.wide(self, round: Round) -> Camera {
  Camera.wide(Crater(round), vec2(F32(@width), F32(@height)), @clearing())
}

fn expect_in_clearing(strokes: [Stroke], camera: Camera, clearing: Clearing) {
  (low, high) =
    (camera.from_window(vec2(0, clearing.bottom)), camera.from_window(vec2(1, clearing.top)))
  for stroke in strokes {
    if stroke.finish == :glowing { continue }
    for end in [stroke.from, stroke.to] {
      expect low.x + stroke.radius < end.x < high.x - stroke.radius
      expect low.y + stroke.radius < end.y < high.y - stroke.radius
    }
  }
}

type Missed = Int where 0 <= it <= 40_000

test "she, her ring and the bar are in the clearing, from the green ring to the verdict" (
  missed: Missed,
  round: Round,
  pick: u8,
  layout: Layout,
  pressed_at: u8,
) {
  set_time_limit(5m)
  var jump = Flight(100_000 - missed)
  bars = pegs_of(round).filter(it => it <= jump.top_height())
  if bars.is_empty() { return }
  bar = bars[Int(pick) % bars.size]
  judged = jump.judged_at(bar)
  while jump.age <= judged {
    if jump.age == 2 * Int(pressed_at) { jump.arch() }
    if jump.ticks_until_arch() <= 0 {
      var sketch = Sketch()
      her = athlete.jumping(jump, bar, 0)
      her.draw(edit sketch)
      athlete.draw_arch_cue(edit sketch, jump, bar, her.hips)
      uprights.draw_bar(edit sketch, bar, 0)
      camera = layout.wide(round).following(jump, bar, layout.clearing())
      expect_in_clearing(sketch.strokes, camera, layout.clearing())
    }

    jump = jump.next() else panic("a verdict comes during a flight")
  }
}
