// Practice: choosing a round, raising its bar, and keeping the score.
part of contest

// A round of Practice, with its bar at some height.
data Setup { round: Round, bar: Int }

fn usual(round: Round) -> Setup { Setup { round, bar: round.bar } }

// Goes to a round of Practice, at its usual bar.
pub fn Contest.choose(edit self, round: Round) {
  claim @stadium.round == round and @stadium.bar == round.bar

  @enter_practice(usual(round), :player)
}

// R starts over in either game.
pub fn Contest.start_over(edit self) {
  if @is_in_final() { @go_to_final() } else { @enter_practice(@setup_to_repeat(), :player) }
}

// Goes back to the player's own round.
pub fn Contest.go_to_practice(edit self) {
  // What's kept for a reload is just what leaving in this way gives.
  spec kept = (old self).record_if_left()
  claim identical(@final, kept.final) and identical(@scorecard, kept.practice)
  claim not @is_in_final() and @players_setup == old @players_setup and not @is_watching()

  @enter_practice(@players_setup, :player)
}

pub fn Contest.can_raise(self) -> Bool {
  claim result
    == (not @is_in_final()
      and not @is_watching()
      and undecided_jump(self) is none
      and @scorecard.highest_bar(@stadium.round) is some(highest)
      and highest >= @stadium.bar
      and @stadium.bar + 5000 <= 122_500)

  (round, bar) = (@stadium.round, @stadium.bar)
  @is_practicing()
    and @stadium.jump_awaiting_verdict() is none
    and @scorecard.has_cleared(round, bar)
    and round.has_pegs_at(bar + rounds.raise_step)
}

pub fn Contest.raise(edit self) {
  claim if old @can_raise() {
    players_bar(self) == (old @stadium.round, old @stadium.bar + 5000)
      and @is_practicing()
      and @stadium.is_at_rest()
  } else {
    identical(self, old self)
  }

  // It costs the player nothing.
  claim identical(@record_if_left(), (old self).record_if_left())

  if not @can_raise() { return }
  @enter_practice(Setup { round: @stadium.round, bar: @stadium.bar + rounds.raise_step }, :player)
}

// Leaves whatever is under way, for a fresh stadium in Practice. A jump or a try that the player
// leaves is scored as it stands. The round becomes the player's own, unless it's one of the tour's.
fn Contest.enter_practice(edit self, take setup: Setup, conductor: Conductor) {
  proved require conductor != :rival and is_earned(setup.round, setup.bar, @scorecard)
  proved require if conductor == :coach_touring { setup.bar == setup.round.bar }
  claim not @is_in_final() and @stadium.is_at_rest() and @baton.attempt is :open(_)
  claim @grip == :lifted
  claim if old @stadium.flight is none { identical(@scorecard, old @scorecard) }
  claim if not old @is_trying() { identical(@final, old @final) }

  (@scorecard, @final) = (@scorecard_if_left(), @final_if_left())
  (@game, @conductor, @stadium) = (:practice, conductor, Stadium(setup.round, bar: setup.bar))
  (@baton, @grip, @round_age, @idle_ticks) = (Baton(), :lifted, 0, 0)
  if conductor != :coach_touring { @players_setup = setup }
}

fn Contest.keep_score(edit self) {
  claim identical(self, Contest { ..old self, scorecard: @scorecard, fault: @fault })

  jump = @stadium.flight else return
  if jump.age == 0 { @fault = @baton.review.worst_fault() }
  if @is_practicing() and @stadium.outcome() is some((_, 0)) {
    @scorecard.score_jump(@stadium.round, @stadium.bar, jump)
  }
}

fn Contest.scorecard_if_left(self) -> Scorecard {
  if @is_practicing() and @stadium.jump_awaiting_verdict() is some(jump) {
    return @scorecard.after(@stadium.round, @stadium.bar, jump)
  }

  @scorecard
}
