// What the player has achieved in Practice.
import json { Json }
import ./flight { Flight }
import ./rounds { Round }

// `best` is her greatest height, in millimeters, on a jump that cleared its bar.
pub type Scorecard {
  pub readonly cleared: Set<Round> = Set(),
  pub readonly misses: Int = 0,
  pub readonly best: Int = 0,
}
  claim @misses >= 0 and @best >= 0

pub Scorecard is Json

pub fn Scorecard.new() -> Scorecard { Scorecard {} }

pub fn Scorecard.record(edit self, round: Round, jump: Flight) {
  // A round is won only by clearing its bar, and stays won.
  spec is_cleared = jump.verdict(round.bar) == :cleared
  claim every other: Round {
    @cleared.has(other) == ((old @cleared).has(other) or (other == round and is_cleared))
  }

  claim @misses == old @misses + (if is_cleared { 0 } else { 1 })
  claim @best == if is_cleared { max(old @best, jump.top_height()) } else { old @best }

  if jump.verdict(round.bar) == :cleared {
    _ = @cleared.add(round)
    @best = max(@best, jump.top_height())
  } else {
    @misses += 1
  }
}

// The card as `record` would leave it.
pub fn Scorecard.after(self, round: Round, jump: Flight) -> Scorecard {
  var card = copy self
  card.record(round, jump)
  card
}

pub fn Scorecard.has_all_six(self) -> Bool {
  claim result == every round: Round { @cleared.has(round) }

  Round.all.all(round => @cleared.has(round))
}
