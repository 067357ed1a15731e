import ./contest { Contest }
import ./test_helpers/falling { expect_free_fall }
import ./test_helpers/player { arch_at_top, await_verdict, launch, playing }

// Where the middle of the bar is drawn at each tick, from the verdict until the flight is over.
fn bar_heights(edit contest: Contest) -> List<F32> {
  var heights = List<F32>()
  await_verdict(edit contest)
  while contest.stadium.flight is not none {
    var sketch = Sketch()
    draw_jump(edit sketch, contest.stadium, 0, 0, :her)
    bar = sketch.strokes.max_by(stroke => (stroke.to - stroke.from).length().to_int_clamped())
      else panic("nothing is drawn")
    heights.push((bar.from.y + bar.to.y) / 2)
    contest.step()
  }

  heights
}

test "a bar that she hits is drawn in free fall, from its pegs to the mat" {
  var contest = playing(:tranquility)
  launch(edit contest, 1.0)
  heights = bar_heights(edit contest)
  expect heights[0] == 75 and heights[1] > 75
  expect_free_fall(heights.filter(height => height > 0.21))
  expect (heights[heights.size - 1] - 0.2).abs() < 0.001
}

test "the bar stays on its pegs if she goes over it, or never reaches it" {
  var contest = playing(:tranquility)
  launch(edit contest, each(1.0, 3.0))
  arch_at_top(edit contest)
  expect bar_heights(edit contest).all(height => height == 75)
}
