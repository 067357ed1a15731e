// Practice and the final, from one round or try to the next. This file has their state, and the
// rules that every method keeps. The methods are in the parts, by subject.
import ./arrows { Arrow, Arrows }
import ./baton { Baton }
import ./coach
import ./final { Final }
import ./flight { Flight }
import ./floor { Place }
import ./gravity
import ./marks { Entry, Mark }
import ./record { Record }
import ./review { Fault }
import ./rounds { Cue, Round }
import ./scorecard { Scorecard }
import ./stadium { Stadium, verdict_stands }

part contest/specs
part contest/practice
part contest/coaching
part contest/tries
part contest/pointer
part contest/keys
part contest/ovation
part contest/ticks

pub type Game = practice | final

// The coach either shows the player's round and hands it back, or tours them all. In the final, a
// rival has a stadium of their own.
pub type Conductor = player | coach_showing | coach_touring | rival

// What the player is making a stroke with. `aim` is where the pointer is being held.
pub type Grip = lifted | pointer(aim: Place) | keys

// `players_setup` is the player's own round in Practice. It waits while the coach tours, and while
// the final is played.
// `round_age` is the ticks since this crater appeared.
// `fault` is the worst one of the wave that last launched her.
pub type Contest {
  pub readonly stadium: Stadium = Stadium(:tranquility),
  pub readonly baton: Baton = Baton(),
  pub readonly scorecard: Scorecard = Scorecard(),
  pub readonly final: Final = Final(),
  game: Game = :practice,
  pub readonly round_age: Int = 0,
  pub readonly fault: Fault = :left_seated,
  conductor: Conductor = :coach_touring,
  players_setup: Setup = usual(:tranquility),
  idle_ticks: Int = 0,
  pub readonly grip: Grip = :lifted,
  arrows: Arrows = Arrows {},
}
  // ## Who conducts
  // The coach keeps to Practice, and the rivals to the final.
  claim if @is_in_final() { not @is_coached() } else { not @is_rivals_turn() and @stadium.is_open }
  claim if @is_rivals_turn() {
    @stadium.is_open and @final.last_shown == @final.marks.round()
  }
  // A rival begins in a stadium at rest.
  claim every pub method {
    if not old @is_rivals_turn() and @is_rivals_turn() { @stadium.is_at_rest() }
  }
  // The coach and the rivals hand over a stadium at rest, and so does a win, whose celebration
  // makes ripples too.
  claim every pub method {
    if old @is_watching() { @is_watching() or @stadium.is_at_rest() }
  }
  claim every pub method {
    if old @winning_jump() is not none { @winning_jump() is not none or @stadium.is_at_rest() }
  }

  // ## Strokes
  // A lifted baton waits for a press or Down, and until then no key or pointer stirs anybody.
  claim every pub method except [begin_stroke, begin_on_light] {
    if old @grip == :lifted { @grip == :lifted }
  }
  claim every pub method except [begin_stroke, begin_on_light, step] {
    if old @grip == :lifted and old @stadium.is_at_rest() { @stadium.is_at_rest() }
  }
  // The keys' stroke is the player's own, and is over once she takes off.
  claim if @grip == :keys {
    @conductor == :player and @baton.held is not none and @stadium.flight is none
  }
  // Only time and a fresh stadium can add a ripple, disturb a leap or end her jump.
  claim every pub method except [
    step,
    choose,
    raise,
    ask_coach,
    start_over,
    go_to_practice,
    go_to_final,
    pass,
    new_final,
  ] {
    if not old @is_watching() {
      @stadium.floor == old @stadium.floor
        and (@stadium.flight is none) == (old @stadium.flight is none)
        and every id, before in old @stadium.columns {
          before == :seated or @stadium.columns[id] == before
        }
    }
  }
  // A wave is only called too weak while the stadium is at rest, and never in an ovation.
  claim if @baton.attempt is :too_weak(_) { @stadium.is_at_rest() and not @is_honored() }

  // ## Her jump
  // While it lasts, only time and her press change it.
  claim every pub method except [step, arch] {
    if @stadium.flight is not none { @stadium.flight == old @stadium.flight }
  }
  // The bar never moves as she takes off, nor until that flight is over.
  claim every pub method {
    if @stadium.flight is not none {
      @stadium.round == old @stadium.round and @stadium.bar == old @stadium.bar
    }
  }
  // A verdict stands until that flight is over, so it's never seen for the first time twice.
  claim every pub method { verdict_stands(old @stadium, @stadium) }

  // ## Practice's score
  // A player's jump is scored as its verdict is first seen, or as it ends in any other way. The
  // score changes at no other time, and so never while she watches, or without a take-off.
  claim every pub method {
    if undecided_jump(old self) is some(jump) and undecided_jump(self) is none {
      identical(@scorecard, (old @scorecard).after(old @stadium.round, old @stadium.bar, jump))
    } else {
      identical(@scorecard, old @scorecard)
    }
  }

  // ## The bar's height
  // The final and the coach's tour have the usual bars. At other times, the stadium has the
  // player's.
  claim if @is_in_final() or @conductor == :coach_touring {
    @stadium.bar == @stadium.round.bar
  } else {
    @stadium.round == @players_setup.round and @stadium.bar == @players_setup.bar
  }
  // No raised bar waits for the final to end.
  claim if @is_in_final() { @players_setup.bar == @players_setup.round.bar }
  // The player's bar is one that they've earned, even while it waits for the tour to end.
  claim is_earned(players_bar(self).0, players_bar(self).1, @scorecard)
  // Only Raise raises a bar. It then stays up until a round button or Final, whatever else happens.
  claim every pub method except [raise] {
    if has_raised_bar(self) { players_bar(self) == players_bar(old self) }
  }
  claim every pub method except [raise, choose, go_to_final] {
    if has_raised_bar(old self) { players_bar(self) == players_bar(old self) }
  }

  // ## Tries in the final
  // An open stadium is at the bar that she has reached, and she has a try left.
  claim if @is_in_final() and @stadium.is_open {
    @stadium.round == @final.marks.round() and not @final.marks.is_over()
  }
  // So nobody takes off once it's over, and every jump of hers is a try until its verdict.
  claim if @is_in_final() and @stadium.flight is not none and @stadium.outcome() is none {
    not @final.marks.is_over() and (@is_trying() or @is_rivals_turn())
  }
  // A stadium has one jump at most. Her verdict closes it, and one at rest follows.
  claim if @is_in_final() and not @is_watching() and @stadium.outcome() is not none {
    not @stadium.is_open
  }
  claim every pub method {
    if old @is_in_final() and old @stadium.flight is not none and @stadium.flight is none {
      @stadium.is_at_rest()
    }
  }
  // A try gets one mark, at the bar that it was made at, as it ends in any way. Nothing else but a
  // pass or a new final touches her marks.
  claim every pub method except [pass, new_final] {
    if old @is_trying() and not @is_trying() {
      @final.marks.entries == old @final.marks.entries + [entry_for(old @stadium)]
    } else {
      @final.marks == old @final.marks
    }
  }
  // Her best place moves only with a mark.
  claim every pub method {
    if not old @is_trying() { @final.best_place() == (old @final).best_place() }
  }

pub fn Contest.new(record: Record = Record()) -> Contest {
  claim identical(result.record_if_left(), record) and not result.is_trying()

  Contest { scorecard: record.practice, final: record.final }
}

// Both games, as they'd stand if she left now.
pub fn Contest.record_if_left(self) -> Record {
  Record { practice: @scorecard_if_left(), final: @final_if_left() }
}

pub fn Contest.is_coached(self) -> Bool { @conductor is :coach_showing | :coach_touring }
pub fn Contest.is_rivals_turn(self) -> Bool { @conductor == :rival }
pub fn Contest.is_watching(self) -> Bool { @conductor != :player }
pub fn Contest.is_in_final(self) -> Bool { @game == :final }
fn Contest.is_practicing(self) -> Bool { not @is_in_final() and not @is_watching() }

// Her one press.
pub fn Contest.arch(edit self) {
  spec before = old @stadium.flight
  claim @stadium.flight == if old @is_watching() { before } else { before?.pressed() }

  if not @is_watching() { @stadium.arch() }
}
