// The conductor's hand. It turns strokes into cues, and keeps the count for the pace light.
import ./attempt { Attempt }
import ./crowd
import ./floor { Place }
import ./pace
import ./review { Leap, Review }
import ./rounds { Cue, Round }
import ./stadium { Stadium }

// A stroke that begins this near the visitors is an aside to them, until it has been twice as far
// away. So a hand that overshoots a little sends up only the home fans whom it touches.
const aside_margin = 6

// `held` is the latest cue of the stroke that's under way. `count` is 0 between waves, and
// `wave_size` is how many columns the latest one has stirred.
pub type Baton {
  pub readonly held: Cue? = none,
  pub readonly count: Size = 0,
  pub readonly review: Review = Review(),
  pub readonly attempt: Attempt = Attempt(),
  wave_size: Int = 0,
}

pub fn Baton.new() -> Baton { Baton {} }

// Begins a stroke or carries it on, and cues every place on the way.
pub fn Baton.sweep_to(edit self, goal: Place, edit stadium: Stadium) {
  // A baton only moves fans who are seated.
  claim stadium.round == old stadium.round and stadium.floor == old stadium.floor
  claim stadium.flight == old stadium.flight
  claim every id, before in old stadium.columns {
    before == :seated or stadium.columns[id] == before
  }

  // Nobody whom it passes over stays seated, whatever kind of stroke it is.
  spec from = old @held?.place else goal
  claim every id, column in stadium.columns {
    if min(from, goal) <= stadium.round.place_of(id) <= max(from, goal) { column != :seated }
  }

  // Those whom it stirs have their whole leap before them, and it ends where it was sent.
  claim every id, before in old stadium.columns {
    stadium.columns[id] == before or stadium.columns[id] is :leaping(0) | :dawdling(_)
  }

  claim @held?.place == goal

  // The answer to a weak wave doesn't outlast a new stroke, or any fan's stirring.
  claim if @attempt is :too_weak(_) {
    @attempt == old @attempt and old @held is not none and stadium.columns == old stadium.columns
  }

  // A wave never shrinks, and it only grows by fans who really stir.
  claim @attempt.fans() >= old @attempt.fans()
  claim @attempt.fans() == old @attempt.fans()
    or any column in stadium.columns { column is :leaping(0) | :dawdling(_) }

  if @held is none { @attempt.begin_stroke() }
  start = @held?.place else goal
  for step in 0..=(goal - start).abs() {
    invariant every id, column in stadium.columns {
      place = stadium.round.place_of(id)
      if 0 <= (if goal < start { start - place } else { place - start }) < step {
        column != :seated
      }
    }

    @give_cue(if goal < start { start - step } else { start + step }, edit stadium)
  }
}

fn Baton.give_cue(edit self, place: Place, edit stadium: Stadium) {
  cue = Cue { place, is_aside: @is_aside_at(place, stadium.round) }

  @held = cue
  stirred = stadium.stirred_by(cue)

  // The first fans of a wave set the pace for the rest. An aside keeps the visitors' time, even if
  // it begins on their neighbors.
  if stirred.first() is some(first) {
    delay = if cue.is_aside { crowd.visitors_delay } else { 0 }
    lead = min(first.abs() + delay, pace.first_count(stadium.round))
    if @begins_wave(lead, stadium) { (@count, @wave_size) = (lead, 0) }
  }

  @wave_size += stirred.size
  for noted, seats in stirred {
    invariant if @attempt is :too_weak(_) { noted == 0 and @attempt == old @attempt }
    invariant noted > 0 or @attempt.fans() == old @attempt.fans()

    leap = Leap(seats, stadium.round.team_at(seats))
    @review.note(leap)
    @attempt.note(leap)
  }

  stadium.cue(cue)
}

// A stray tap doesn't tie the pace down, if the hand then goes farther out to begin in earnest.
fn Baton.begins_wave(self, lead: Int, stadium: Stadium) -> Bool {
  is_far_behind = lead > @count + floor.swell_ticks
  is_only_a_tap = @wave_size < crowd.column_count / 10
  stadium.is_seated() or (is_far_behind and is_only_a_tap)
}

fn Baton.is_aside_at(self, place: Place, round: Round) -> Bool {
  if @held?.is_aside == false { return false }
  margin = if @held is none { aside_margin } else { 2 * aside_margin }
  round.team_at(place - margin) == :visitors or round.team_at(place + margin) == :visitors
}

pub fn Baton.lift(edit self) { @held = none }

// This comes after each of the stadium's steps.
pub fn Baton.step(edit self, stadium: Stadium) {
  @count = max(@count - 1, 0)
  @review.step()
  @attempt.step(stadium)
}

// Where the pace light is: running with a wave, or waiting at the place to begin the next one.
pub fn Baton.pace_light(self, stadium: Stadium) -> Cue? {
  if not stadium.is_open { return none }
  if stadium.is_at_rest() {
    return pace.due_cue(stadium.round, pace.first_count(stadium.round))
  }

  if @count >= rounds.infield and stadium.flight is none {
    pace.due_cue(stadium.round, @count)
  } else {
    none
  }
}
