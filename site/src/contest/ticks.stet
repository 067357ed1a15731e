// What happens at each tick.
part of contest

pub fn Contest.step(edit self) {
  claim Stadium.step.calls.size == 1

  // No jump is cut short before its verdict.
  claim if old @stadium.flight is some(jump) and (old @stadium).outcome() is none {
    @stadium.flight is some(later) and later.caught == jump.caught and later.age == jump.age + 1
  }

  // A wave of hers in the final that's called too weak has cost her a miss.
  claim if @is_in_final()
      and not @is_watching()
      and old @baton.attempt is not :too_weak(_)
      and @baton.attempt is :too_weak(_) {
    @final.marks.entries
      == old @final.marks.entries + [Entry { round: old @stadium.round, mark: :missed }]
  }

  // During a player's try, nobody conducts or presses for them, and no fan jumps unasked.
  claim if not old @is_watching() { coach.conduct never called and Stadium.arch never called }
  claim if not old @is_watching()
      and old @grip == :lifted
      and @winning_jump() is none
      and not @is_honored() {
    every id, before in old @stadium.columns {
      before != :seated or @stadium.columns[id] == :seated
    }
  }

  // Nor does the coach step in on a player's wave: short of a win, an ovation or a verdict in the
  // final, every leap runs its course.
  claim if not old @is_watching()
      and old @closing_jump() is none
      and @winning_jump() is none
      and not @is_honored() {
    every id, before in old @stadium.columns {
      before == :seated or @stadium.columns[id] == before.next()
    }
  }

  // Nobody stays seated whom the keys sweep the baton over.
  claim if old @grip == :keys and old @baton.held is some(from) {
    to = (old @arrows).steer(from.place, old @stadium.round)
    every id, before in old @stadium.columns {
      is_swept = min(from.place, to) <= @stadium.round.place_of(id) <= max(from.place, to)
      if is_swept and before == :seated { @stadium.columns[id] != :seated }
    }
  }

  was_closing = @closing_jump() is not none
  @conduct()
  @run_stadium()
  prove if @baton.attempt is :too_weak(_) { @stadium.is_at_rest() }
  @keep_score()
  @celebrate()
  @watch_for_idling()
  prove if old @grip == :lifted { @grip == :lifted }
  if was_closing and @stadium.flight is none { @move_on() }
}

// The contest as `step` would leave it. It's for claims, which can't call that themselves.
pub fn Contest.stepped(self) -> Contest {
  var later = copy self
  later.step()
  later
}

fn Contest.conduct(edit self) {
  if @is_watching() {
    return coach.conduct(edit @baton, edit @stadium, @round_age, @is_rivals_turn())
  }

  held = @baton.held else return
  next = match @grip {
    :lifted => return
    :pointer(aim) => glide(held.place, aim)
    :keys => @arrows.steer(held.place, @stadium.round)
  }

  @baton.sweep_to(next, edit @stadium)
}

// The stadium's tick may end the keys' stroke or a try. The contest's claims don't hold again until
// those are dealt with, so these helpers are given fields, and not the whole contest.
fn Contest.run_stadium(edit self) {
  claim Stadium.step.calls.size == 1

  was_trying = @is_trying()
  @round_age += 1
  @stadium.step()
  @baton.step(@stadium)
  lift_keys_at_take_off(edit @grip, edit @baton, @stadium)
  if was_trying { mark_if_decided(edit @final, edit @stadium) }
}

// A jump that has had its verdict, and that a fresh stadium will follow. In the final, they all do.
pub fn Contest.closing_jump(self) -> Flight? {
  if @is_in_final() and @stadium.outcome() is not none { @stadium.flight } else { @winning_jump() }
}

// Picks the stadium that follows a closing jump.
fn Contest.move_on(edit self) {
  claim Stadium.step never called

  if @is_in_final() {
    @go_to_final()
  } else if @conductor == :coach_showing or @stadium.is_raised() {
    @go_to_practice()
  } else {
    @enter_practice(usual(@stadium.round.next()), @conductor)
  }
}
