// The coach, who conducts while nobody else does. She has one baton and one press, as a player has.
// A rival's wave is conducted in the same way.
import ./baton { Baton }
import ./flight { Caught }
import ./pace
import ./rounds { Round }
import ./stadium { Stadium }

// She gives the viewer this many ticks to take in a new crater.
const pause = 70

// A rival's wave stops once it's enough to take them this many millimeters over the bar.
const rivals_margin = 1200

fn is_enough_for_rival(fans: Int, round: Round) -> Bool {
  flight.best_height(Caught(fans)) >= round.bar + rivals_margin
}

pub fn conduct(edit baton: Baton, edit stadium: Stadium, round_age: Int, is_for_rival: Bool) {
  claim stadium.round == old stadium.round and stadium.floor == old stadium.floor
  claim stadium.flight == old stadium.flight or stadium.flight == (old stadium.flight)?.pressed()
  claim if baton.attempt is :too_weak(_) {
    old baton.attempt is :too_weak(_) and stadium.columns == old stadium.columns
  }

  count = pace.first_count(stadium.round) + pause - round_age
  is_done = is_for_rival and is_enough_for_rival(baton.attempt.fans(), stadium.round)
  if round_age >= pause and count >= rounds.infield and not is_done {
    cue = pace.due_cue(stadium.round, count)
    if baton.held?.is_aside != cue.is_aside { baton.lift() }
    baton.sweep_to(cue.place, edit stadium)
  } else {
    baton.lift()
  }

  if stadium.flight?.ticks_until_arch() == -flight.arch_ticks / 2 { stadium.arch() }
}
