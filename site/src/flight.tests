fn fly(edit flight: Flight, ticks: Int) {
  for _ in 0..ticks { flight = flight.next() else panic("the flight is over") }
}

// With half the crowd she leaves at 510, and so is highest at tick 255, at 65,025 mm.
fn verdict_for(pressed_at: Int, bar: Int) -> Verdict {
  var flight = Flight(50_000)
  fly(edit flight, pressed_at)
  flight.arch()
  flight.verdict(bar)
}

test verdict_for {
  200, 60_000 => :arched_early
  201, 60_000 => :cleared
  255, 65_025 => :cleared
  255, 65_026 => :too_low
  256, 60_000 => :not_arched
}

expect Flight(100_000).verdict(60_000) == :not_arched
expect (best_height(0), best_height(100_000)) == (16_900, 144_400)

test "a second press can't mend an early one" {
  var flight = Flight(50_000)
  flight.arch()
  fly(edit flight, 240)
  flight.arch()
  expect flight.verdict(60_000) == :arched_early
}

test "a jump is judged as she comes down to the bar, or at the top if she's below it" {
  expect Flight(50_000).judged_at(62_525) == 305
  expect Flight(50_000).judged_at(90_000) == 256
}

test "she rests on the mat, and then the flight is over" {
  var flight = Flight(0)
  fly(edit flight, 260 + rest_ticks)
  expect flight.height() == 0
  expect flight.next() is none
}
