// What the player has achieved in Practice.
import json { Json }
import ./flight { Flight }
import ./rounds { Round }

// `best` is her greatest height, in millimeters, on a jump that cleared its bar. `raised` has the
// highest bar that she has cleared in each crater where that's above the usual one.
pub type Scorecard {
  pub readonly cleared: Set<Round> = Set(),
  pub readonly misses: Int = 0,
  pub readonly best: Int = 0,
  raised: Map<Round, Int> = Map(),
}
  claim @misses >= 0 and @best >= 0
  claim every round, bar in @raised { @cleared.has(round) and round.has_pegs_at(bar) }

pub Scorecard is Json

pub fn Scorecard.new() -> Scorecard { Scorecard {} }

// The highest bar that she has cleared in a crater.
pub fn Scorecard.highest_bar(self, round: Round) -> Int? {
  if @cleared.has(round) { @raised.get(round) else round.bar } else { none }
}

// Whether she has cleared a crater's bar at this height, or higher.
pub fn Scorecard.has_cleared(self, round: Round, bar: Int) -> Bool {
  @highest_bar(round) is some(highest) and highest >= bar
}

pub fn Scorecard.score_jump(edit self, round: Round, bar: Int, jump: Flight) {
  proved require round.has_pegs_at(bar)

  // A round is won only by clearing its bar, and stays won.
  spec is_cleared = jump.verdict(bar) == :cleared
  claim every other: Round {
    @cleared.has(other) == ((old @cleared).has(other) or (other == round and is_cleared))
  }

  // Only a higher clearance in the same crater moves its highest bar.
  claim every other: Round {
    before = (old self).highest_bar(other)
    @highest_bar(other)
      == if other == round and is_cleared { some(max(before else 0, bar)) } else { before }
  }

  claim @misses == old @misses + (if is_cleared { 0 } else { 1 })
  claim @best == if is_cleared { max(old @best, jump.top_height()) } else { old @best }

  if jump.verdict(bar) == :cleared {
    _ = @cleared.add(round)
    if not @has_cleared(round, bar) { @raised[round] = bar }
    @best = max(@best, jump.top_height())
  } else {
    @misses += 1
  }
}

// The scorecard as `score_jump` would leave it.
pub fn Scorecard.after(self, round: Round, bar: Int, jump: Flight) -> Scorecard {
  proved require round.has_pegs_at(bar)

  var later = copy self
  later.score_jump(round, bar, jump)
  later
}

pub fn Scorecard.has_all_six(self) -> Bool {
  claim result == every round: Round { @cleared.has(round) }

  Round.all.all(round => @cleared.has(round))
}
