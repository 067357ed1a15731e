test "a quick stroke misses nobody on its way, but a lifted hand passes over them" {
  var stadium = Stadium(:tranquility), baton = Baton()
  baton.sweep_to(200, edit stadium)
  baton.sweep_to(190, edit stadium)
  baton.lift()
  baton.sweep_to(100, edit stadium)
  expect stadium.columns.count(column => column != :seated) == 2 * (17 + 7)
}

test "the count begins with the first fans to move, and later cues don't reset it" {
  var stadium = Stadium(:tranquility), baton = Baton()
  baton.sweep_to(260, edit stadium)
  expect baton.count == 0
  baton.sweep_to(220, edit stadium)
  baton.step(stadium)
  baton.sweep_to(100, edit stadium)
  expect baton.count == 228
}

test "after a stray tap, a sweep from the rim gets a count of its own" {
  var stadium = Stadium(:tranquility), baton = Baton()
  baton.sweep_to(60, edit stadium)
  baton.lift()
  baton.sweep_to(-232, edit stadium)
  expect baton.count == 229
}

test "an aside may overshoot a little, and becomes a cue for everyone if it goes on" {
  var stadium = Stadium(:kepler), baton = Baton()
  baton.sweep_to(-215, edit stadium)
  baton.sweep_to(-127, edit stadium)
  expect stadium.columns.count(column => column is :dawdling(_)) == 75
  expect stadium.columns.count(column => column is :leaping(_)) == 4 + 10
  expect stadium.columns[200..].all(column => column == :seated)
  baton.sweep_to(-120, edit stadium)
  expect stadium.columns[200..].any(column => column is :leaping(_))
}

test "the light keeps the visitors' time for an aside, and the home fans' for any other stroke" {
  (start, light) = each(
    (-216, Cue { place: -211, is_aside: true }),
    (-200, Cue { place: -203, is_aside: true }),
    (200, Cue { place: -203 }),
  )
  var stadium = Stadium(:kepler), baton = Baton()
  baton.sweep_to(start, edit stadium)
  expect baton.pace_light(stadium) == light
}

test "a stroke from the rim is for everyone, and keeps its count as it crosses the visitors" {
  var stadium = Stadium(:kepler), baton = Baton()
  baton.sweep_to(-226, edit stadium)
  baton.sweep_to(0, edit stadium)
  expect not stadium.columns.has(:seated)
  expect baton.count == 229
}

test "home fans leap when they're swept, even right beside the visitors" {
  var stadium = Stadium(:kepler), baton = Baton()
  baton.sweep_to(-216, edit stadium)
  baton.sweep_to(-100, edit stadium)

  // These are the columns from -216 to -100.
  expect stadium.columns[13..=129].count(column => column == :seated) == 0
}
