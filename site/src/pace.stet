// When each column should be cued for all the ripples to arrive together. A *count* runs down by
// one at each tick, and a column is due when the count reaches its lead.
import ./crowd
import ./floor { Place }
import ./rounds { ColumnId, Cue, Round }

// Far seats need a head start for their ripple's journey, and visitors for their dawdling too.
pub fn lead(round: Round, place: Place) -> Int { place.abs() + round.team_at(place).delay }

// The count at which the first column is due.
pub fn first_count(round: Round) -> Int {
  var greatest = 0
  for id in 0..crowd.column_count { greatest = max(greatest, lead(round, round.place_of(id))) }
  greatest
}

// The cue to give at this count, which is where the pace light shines. It passes over the visitors,
// waits just beyond the rim of the longer stand, and then runs down that stand.
pub fn due_cue(round: Round, count: Size) -> Cue {
  side = if -round.left_rim() >= round.right_rim() { -1 } else { 1 }
  early = count - crowd.visitors_delay
  if early > 0 and round.team_at(side * early) == :visitors {
    return Cue { place: side * early, is_aside: true }
  }

  beyond_rim = max(-round.left_rim(), round.right_rim()) + rounds.earshot + 1
  Cue { place: side * min(count, beyond_rim) }
}

// Following the light cues every column by the time that it's due, and at most `earshot` ticks
// sooner.
pub proof fn the_light_keeps_time(round: Round, id: ColumnId, count: Size) {
  spec place = round.place_of(id)
  claim if count == lead(round, place) { round.hears(place, due_cue(round, count)) }
  claim if count > lead(round, place) + rounds.earshot {
    not round.hears(place, due_cue(round, count))
  }
}

// The middle stays up for long enough to hold all of those ripples at once.
claim crowd.last_landing - crowd.first_landing + rounds.earshot < floor.swell_ticks
