import ./floor { Place }

fn run(edit stadium: Stadium, ticks: Int) {
  for _ in 0..ticks { stadium.step() }
}

// How many fans she catches if the right-hand places are cued in this order, `gap` ticks apart.
fn caught_after(places: [Place], gap: Int) -> Int {
  var stadium = Stadium(:tranquility)
  for place in places {
    stadium.cue(Cue { place })
    run(edit stadium, gap)
  }

  for _ in 0..600 {
    if stadium.flight is some(jump) { return jump.caught }
    stadium.step()
  }

  0
}

const outward: List<Place> = List.filled_by(206, k => 27 + k)

test "far seats first, at a ripple's pace, brings every fan's ripple to her at once" {
  expect caught_after(outward.reversed(), 1) == 100_000
}

test "if everybody jumps at once, only 58 ticks' worth of the ripples are under her together" {
  expect caught_after(outward, 0) == 58 * 500
}

test "near seats first is worse still" { expect caught_after(outward[3..], 1) <= 15_500 }

test "she rides out a small ripple" {
  var stadium = Stadium(:tranquility)
  stadium.cue(Cue { place: 100 })
  run(edit stadium, 500)
  expect stadium.flight is none
  expect (stadium.floor.made, stadium.floor.faded) == (3500, 3500)
}

fn stirred_places(round: Round, cue: Cue) -> List<Int> {
  var stadium = Stadium(round), places = List<Int>()
  stadium.cue(cue)
  for id, column in stadium.columns {
    if column != :seated { places.push(round.place_of(id)) }
  }

  places
}

test "the fans across the crater join in, but an aside carries only to visitors" {
  expect stirred_places(:tranquility, Cue { place: 28 }) == [-31, -30, 30, 31]
  expect stirred_places(:kepler, Cue { place: -137, is_aside: true }) == [-140, -139, -138, -137]
  expect stirred_places(:kepler, Cue { place: -134, is_aside: true }) == [-137, -134]
  expect stirred_places(:tycho, Cue { place: -301 }) == [-299, -298]
  expect stirred_places(:tycho, Cue { place: 0 }) == []
}

type Sweeps = List<(Place, Place, u8)> where it.size <= 6

test "however they're swept, everyone sits down again and the floor falls still" (
  round: Round,
  sweeps: Sweeps,
) {
  var stadium = Stadium(round), leaps = 0
  for (from, to, pause) in sweeps {
    seated = stadium.columns.count(column => column == :seated)
    for place in min(from, to)..=max(from, to) by 7 { stadium.cue(Cue { place }) }
    leaps += seated - stadium.columns.count(column => column == :seated)
    run(edit stadium, pause)
  }

  run(edit stadium, 780)
  expect stadium.columns.all(column => column == :seated)
  expect stadium.floor.caught + stadium.floor.faded == leaps * 250
}

test "no fan's ripple is under her twice at once, even if they all leap again as soon as they can" {
  var stadium = Stadium(:tranquility), greatest = 0
  for tick in 0..1200 {
    for place in max(232 - tick, 27)..=232 by 7 { stadium.cue(Cue { place }) }
    stadium.step()
    greatest = max(greatest, stadium.floor.swell())
  }

  expect stadium.floor.made > 300_000 and greatest == 100_000
}

// The whole crowd sends her to 122.5 m, and 64,500 of them to 77.8 m.
fn verdict_at(bar: Int, nearest: Place) -> Verdict {
  var stadium = Stadium(:tranquility, bar: bar)
  for place in reverse nearest..=232 {
    stadium.cue(Cue { place })
    stadium.step()
  }

  loop {
    if stadium.outcome() is some((verdict, _)) { return verdict }
    if stadium.flight?.ticks_until_arch() == 0 { stadium.arch() }
    stadium.step()
  }
}

test verdict_at {
  75_000, 104 => :cleared
  80_000, 104 => :too_low
  120_000, 30 => :cleared
}
