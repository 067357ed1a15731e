// When the coach takes the baton, and how the player gets it back from her or from a rival.
part of contest

// The coach takes over once the stadium has been at rest for this many ticks.
const patience = 30 * gravity.ticks_per_second

pub fn Contest.ask_coach(edit self) {
  if not @is_in_final() { @enter_practice(@setup_to_repeat(), :coach_showing) }
}

fn Contest.watch_for_idling(edit self) {
  is_idle = @is_practicing() and @grip == :lifted and @stadium.is_at_rest()
  @idle_ticks = if is_idle { @idle_ticks + 1 } else { 0 }
  if @idle_ticks >= patience { @enter_practice(usual(@stadium.round), :coach_touring) }
}

// R and Show me stay in the crater that the tour has reached, unless that would lose a raised bar.
fn Contest.setup_to_repeat(self) -> Setup {
  if @players_setup.bar > @players_setup.round.bar { @players_setup } else { usual(@stadium.round) }
}

// The player gets a quiet stadium, and so can't win with a wave that someone else raised.
pub fn Contest.take_over(edit self) {
  claim not @is_watching() and @is_in_final() == old @is_in_final()
  claim if old @is_watching() { @stadium.is_at_rest() } else { identical(self, old self) }
  claim if old @is_watching() { @grip == :lifted and not @is_trying() }

  if @is_rivals_turn() { @go_to_final() } else if @is_coached() { @go_to_practice() }
}
