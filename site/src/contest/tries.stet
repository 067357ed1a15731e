// The final: its tries, their marks, and passing a bar.
part of contest

// A try lasts from when its wave has stirred enough fans until it has its mark.
pub fn Contest.is_trying(self) -> Bool {
  if not @is_in_final() or @conductor != :player or not @stadium.is_open { return false }
  @stadium.flight is not none or @baton.attempt.is_in_earnest()
}

// She isn't between tries until she has got up from the last one.
pub fn Contest.is_between_tries(self) -> Bool {
  @is_in_final() and not @is_trying() and (@conductor != :player or @stadium.flight is none)
}

pub fn Contest.can_pass(self) -> Bool { @is_between_tries() and @final.marks.allows(:passed) }

// A try that she leaves gets its mark as it stands.
pub fn Contest.go_to_final(edit self) {
  claim @is_in_final() and @stadium.is_at_rest() and @baton.attempt is :open(_) and not @is_trying()
  claim @stadium.round == @final.marks.round() and @stadium.is_open == not @final.marks.is_over()

  @enter_final(@final_if_left())
}

pub fn Contest.pass(edit self) {
  spec is_allowed = old @is_between_tries()
    and not old @final.marks.is_over()
    and old @final.marks.round() != :shackleton
  claim if is_allowed {
    @final.marks.entries
      == old @final.marks.entries + [Entry { round: old @final.marks.round(), mark: :passed }]
  } else {
    identical(self, old self)
  }

  if @can_pass() { @enter_final(@final.after(:passed)) }
}

pub fn Contest.new_final(edit self) {
  claim if old @is_between_tries() {
    @final.marks.entries.is_empty()
  } else {
    identical(self, old self)
  }

  if @is_between_tries() { @enter_final(@final.next()) }
}

// Leaves whatever is under way, for a fresh stadium at the bar that she has reached in this final.
fn Contest.enter_final(edit self, take final: Final) {
  // Her round in Practice waits for her, but a raised bar comes down.
  claim @players_setup == usual(old @players_setup.round)

  conductor: Conductor = if final.call_rival() { :rival } else { :player }
  (@scorecard, @final) = (@scorecard_if_left(), final)
  (@game, @conductor, @stadium) = (:final, conductor, stadium_for(@final))
  (@baton, @grip, @round_age, @idle_ticks) = (Baton(), :lifted, 0, 0)
  @players_setup = usual(@players_setup.round)
}

fn stadium_for(final: Final) -> Stadium {
  Stadium(final.marks.round(), is_open: not final.marks.is_over())
}

// A try ends with its verdict, or as its wave dies away, and no other is made in that stadium. If
// the wave died away, the next stadium is there at once. The baton is kept, so that its answer
// stays.
fn mark_if_decided(edit final: Final, edit stadium: Stadium) {
  proved require not final.marks.is_over()

  if stadium.outcome() is none and not stadium.is_at_rest() { return }
  final = final.after(mark_as_it_stands(stadium))
  if stadium.flight is none { stadium = stadium_for(final) } else { stadium.close() }
}

fn Contest.final_if_left(self) -> Final {
  if @is_trying() { @final.after(mark_as_it_stands(@stadium)) } else { @final }
}

fn mark_as_it_stands(stadium: Stadium) -> Mark {
  if stadium.flight?.verdict(stadium.bar) == :cleared { :cleared } else { :missed }
}
