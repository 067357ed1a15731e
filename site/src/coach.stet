// The coach, who conducts while nobody else does. She has one baton and one press, as a player has.
import ./baton { Baton }
import ./flight
import ./pace
import ./rounds
import ./stadium { Stadium }

// She gives the viewer this many ticks to take in a new crater.
const pause = 70

pub fn conduct(edit baton: Baton, edit stadium: Stadium, round_age: Int) {
  claim stadium.round == old stadium.round and stadium.floor == old stadium.floor
  claim stadium.flight == old stadium.flight or stadium.flight == (old stadium.flight)?.pressed()

  count = pace.first_count(stadium.round) + pause - round_age
  if round_age >= pause and count >= rounds.infield {
    cue = pace.due_cue(stadium.round, count)
    if baton.held?.is_aside != cue.is_aside { baton.lift() }
    baton.sweep_to(cue.place, edit stadium)
  } else {
    baton.lift()
  }

  if stadium.flight?.ticks_until_arch() == -flight.arch_ticks / 2 { stadium.arch() }
}
