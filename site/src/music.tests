import ./contest { Contest }

test "a still stadium is silent, and a sweep toward the middle climbs the scale" {
  var contest = Contest(), pitches = List<Int>()
  expect notes_for(contest.stadium).is_empty()
  for _ in 0..300 {
    contest.step()
    pitches += notes_for(contest.stadium).map(note => note.pitch)
  }

  expect pitches == pitches.sorted() and Set.of(pitches).size == 14
}
