fn fly(edit flight: Flight, ticks: Int) {
  for _ in 0..ticks { flight = flight.next() else panic("the flight is over") }
}

// With half the crowd she leaves at 500, and so is highest at tick 250, at 62,500 mm.
fn verdict_for(pressed_at: Int, bar: Int) -> Verdict {
  var flight = Flight(50_000)
  fly(edit flight, pressed_at)
  flight.arch()
  flight.verdict(bar)
}

test verdict_for {
  195, 60_000 => :arched_early
  196, 60_000 => :cleared
  250, 62_500 => :cleared
  250, 62_501 => :too_low
  251, 60_000 => :not_arched
}

expect Flight(100_000).verdict(60_000) == :not_arched
expect (best_height(0), best_height(100_000)) == (22_500, 122_500)

test "a second press can't mend an early one" {
  var flight = Flight(50_000)
  flight.arch()
  fly(edit flight, 240)
  flight.arch()
  expect flight.verdict(60_000) == :arched_early
}

test "a jump is judged as she comes down to the bar, or at the top if she's below it" {
  expect Flight(50_000).judged_at(60_000) == 300
  expect Flight(50_000).judged_at(90_000) == 251
}

test "she rests on the mat, and then the flight is over" {
  var flight = Flight(0)
  fly(edit flight, 300 + rest_ticks)
  expect flight.height() == 0
  expect flight.next() is none
}

test "the ring is green just when a press would take her over" (caught: Caught) {
  var flight = Flight(caught)
  while flight.next() is some(later) {
    var pressed = copy flight
    pressed.arch()
    is_green = flight.is_time_to_arch(30_000)
    expect is_green == (pressed.verdict(30_000) == :cleared)
    flight = later
  }
}
