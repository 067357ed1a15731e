// What the contest's claims go by. These are kept apart from the code that they check, however
// alike they look, so that one slip can't change both.
part of contest

// The crater and bar that the player has, or that wait for them while the coach tours.
spec fn players_bar(contest: Contest) -> (Round, Int) {
  if contest.conductor == :coach_touring {
    (contest.players_setup.round, contest.players_setup.bar)
  } else {
    (contest.stadium.round, contest.stadium.bar)
  }
}

spec fn has_raised_bar(contest: Contest) -> Bool {
  (round, bar) = players_bar(contest)
  bar != round.bar
}

// Whether a bar is on pegs, and is the usual one or at most 5 m above the highest that she has
// cleared there.
spec fn is_earned(round: Round, bar: Int, scorecard: Scorecard) -> Bool {
  round.has_pegs_at(bar)
    and (bar == round.bar
      or (scorecard.highest_bar(round) is some(highest) and bar <= highest + 5000))
}

// The player's jump in Practice, from take-off until its verdict is seen.
spec fn undecided_jump(contest: Contest) -> Flight? {
  is_undecided = contest.conductor == :player and contest.stadium.outcome() is none
  if is_undecided and contest.game == :practice { contest.stadium.flight } else { none }
}

// A try is a miss, unless she's high enough and has arched in time.
spec fn entry_for(stadium: Stadium) -> Entry {
  is_sure = stadium.flight is some(jump) and jump.verdict(stadium.bar) == :cleared
  Entry { round: stadium.round, mark: if is_sure { :cleared } else { :missed } }
}
