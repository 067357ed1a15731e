import ./flight { Caught }
import ./rounds { Round }

test "she never leaves the picture" (caught: Caught, round: Round, is_tall: Bool) {
  wide = Camera.wide(
    Crater(round),
    if is_tall { vec2(390, 800) } else { vec2(1600, 700) },
    Clearing { top: 0.15, bottom: 0.82 },
  )
  var jump = Flight(caught)
  while jump.next() is some(later) {
    seen = wide.following(jump, round.bar).to_clip(vec2(0, meters(jump.height())))
    expect seen.x.abs() < 0.9 and seen.y.abs() < 0.9
    jump = later
  }
}
