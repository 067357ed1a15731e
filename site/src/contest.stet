// Practice and the final, from one round or try to the next.
import ./arrows { Arrow, Arrows }
import ./baton { Baton }
import ./coach
import ./final { Final }
import ./flight { Flight }
import ./floor { Place }
import ./gravity
import ./marks { Entry, Mark }
import ./record { Record }
import ./review { Fault }
import ./rounds { Cue, Round }
import ./scorecard { Scorecard }
import ./stadium { Stadium, verdict_stands }

// The crowd begins a wave of its own this many ticks before a winner lands.
const celebration_lead = 10

// After a gold medal, it begins another every so many ticks.
const ovation_gap = 330

// The coach takes over once the stadium has been at rest for this many ticks.
const patience = 30 * gravity.ticks_per_second

pub type Game = practice | final

// The coach either shows the player's round and hands it back, or tours them all. In the final, a
// rival has a stadium of their own.
pub type Conductor = player | coach_showing | coach_touring | rival

// A round of Practice, with its bar at some height.
data Setup { round: Round, bar: Int }

fn usual(round: Round) -> Setup { Setup { round, bar: round.bar } }

// What the player is making a stroke with. `aim` is where the pointer is being held.
pub type Grip = lifted | pointer(aim: Place) | keys

// `players_setup` is the player's own round in Practice. It waits while the coach tours, and while
// the final is played.
// `round_age` is the ticks since this crater appeared.
// `fault` is the worst one of the wave that last launched her.
pub type Contest {
  pub readonly stadium: Stadium = Stadium(:tranquility),
  pub readonly baton: Baton = Baton(),
  pub readonly scorecard: Scorecard = Scorecard(),
  pub readonly final: Final = Final(),
  game: Game = :practice,
  pub readonly round_age: Int = 0,
  pub readonly fault: Fault = :left_seated,
  conductor: Conductor = :coach_touring,
  players_setup: Setup = usual(:tranquility),
  idle_ticks: Int = 0,
  pub readonly grip: Grip = :lifted,
  arrows: Arrows = Arrows {},
}
  // ## Who conducts
  // The coach keeps to Practice, and the rivals to the final.
  claim if @is_in_final() { not @is_coached() } else { not @is_rivals_turn() and @stadium.is_open }
  claim if @is_rivals_turn() {
    @stadium.is_open and @final.last_shown == @final.marks.round()
  }
  // A rival begins in a stadium at rest.
  claim every pub method {
    if not old @is_rivals_turn() and @is_rivals_turn() { @stadium.is_at_rest() }
  }
  // The coach and the rivals hand over a stadium at rest, and so does a win, whose celebration
  // makes ripples too.
  claim every pub method {
    if old @is_watching() { @is_watching() or @stadium.is_at_rest() }
  }
  claim every pub method {
    if old @winning_jump() is not none { @winning_jump() is not none or @stadium.is_at_rest() }
  }

  // ## Strokes
  // A lifted baton waits for a press or Down, and until then no key or pointer stirs anybody.
  claim every pub method except [begin_stroke, begin_on_light] {
    if old @grip == :lifted { @grip == :lifted }
  }
  claim every pub method except [begin_stroke, begin_on_light, step] {
    if old @grip == :lifted and old @stadium.is_at_rest() { @stadium.is_at_rest() }
  }
  // The keys' stroke is the player's own, and is over once she takes off.
  claim if @grip == :keys {
    @conductor == :player and @baton.held is not none and @stadium.flight is none
  }
  // Only time and a fresh stadium can add a ripple, disturb a leap or end her jump.
  claim every pub method except [
    step,
    choose,
    raise,
    ask_coach,
    start_over,
    go_to_practice,
    go_to_final,
    pass,
    new_final,
  ] {
    if not old @is_watching() {
      @stadium.floor == old @stadium.floor
        and (@stadium.flight is none) == (old @stadium.flight is none)
        and every id, before in old @stadium.columns {
          before == :seated or @stadium.columns[id] == before
        }
    }
  }
  // A wave is only called too weak while the stadium is at rest, and never in an ovation.
  claim if @baton.attempt is :too_weak(_) { @stadium.is_at_rest() and not @is_honored() }

  // ## Her jump
  // While it lasts, only time and her press change it.
  claim every pub method except [step, arch] {
    if @stadium.flight is not none { @stadium.flight == old @stadium.flight }
  }
  // The bar never moves as she takes off, nor until that flight is over.
  claim every pub method {
    if @stadium.flight is not none {
      @stadium.round == old @stadium.round and @stadium.bar == old @stadium.bar
    }
  }
  // A verdict stands until that flight is over, so it's never seen for the first time twice.
  claim every pub method { verdict_stands(old @stadium, @stadium) }

  // ## Practice's score
  // A player's jump is scored as its verdict is first seen, or as it ends in any other way. The
  // score changes at no other time, and so never while she watches, or without a take-off.
  claim every pub method {
    if undecided_jump(old self) is some(jump) and undecided_jump(self) is none {
      identical(@scorecard, (old @scorecard).after(old @stadium.round, old @stadium.bar, jump))
    } else {
      identical(@scorecard, old @scorecard)
    }
  }

  // ## The bar's height
  // The final and the coach's tour have the usual bars. At other times, the stadium has the
  // player's.
  claim if @is_in_final() or @conductor == :coach_touring {
    @stadium.bar == @stadium.round.bar
  } else {
    @stadium.round == @players_setup.round and @stadium.bar == @players_setup.bar
  }
  // No raised bar waits for the final to end.
  claim if @is_in_final() { @players_setup.bar == @players_setup.round.bar }
  // The player's bar is one that they've earned, even while it waits for the tour to end.
  claim is_earned(players_bar(self).0, players_bar(self).1, @scorecard)
  // Only Raise raises a bar. It then stays up until a round button or Final, whatever else happens.
  claim every pub method except [raise] {
    if has_raised_bar(self) { players_bar(self) == players_bar(old self) }
  }
  claim every pub method except [raise, choose, go_to_final] {
    if has_raised_bar(old self) { players_bar(self) == players_bar(old self) }
  }

  // ## Tries in the final
  // An open stadium is at the bar that she has reached, and she has a try left.
  claim if @is_in_final() and @stadium.is_open {
    @stadium.round == @final.marks.round() and not @final.marks.is_over()
  }
  // So nobody takes off once it's over, and every jump of hers is a try until its verdict.
  claim if @is_in_final() and @stadium.flight is not none and @stadium.outcome() is none {
    not @final.marks.is_over() and (@is_trying() or @is_rivals_turn())
  }
  // A stadium has one jump at most. Her verdict closes it, and one at rest follows.
  claim if @is_in_final() and not @is_watching() and @stadium.outcome() is not none {
    not @stadium.is_open
  }
  claim every pub method {
    if old @is_in_final() and old @stadium.flight is not none and @stadium.flight is none {
      @stadium.is_at_rest()
    }
  }
  // A try gets one mark, at the bar that it was made at, as it ends in any way. Nothing else but a
  // pass or a new final touches her marks.
  claim every pub method except [pass, new_final] {
    if old @is_trying() and not @is_trying() {
      @final.marks.entries == old @final.marks.entries + [entry_for(old @stadium)]
    } else {
      @final.marks == old @final.marks
    }
  }
  // Her best place moves only with a mark.
  claim every pub method {
    if not old @is_trying() { @final.best_place() == (old @final).best_place() }
  }

// The crater and bar that the player has, or that wait for them while the coach tours.
spec fn players_bar(contest: Contest) -> (Round, Int) {
  if contest.conductor == :coach_touring {
    (contest.players_setup.round, contest.players_setup.bar)
  } else {
    (contest.stadium.round, contest.stadium.bar)
  }
}

spec fn has_raised_bar(contest: Contest) -> Bool {
  (round, bar) = players_bar(contest)
  bar != round.bar
}

// Whether a bar is on pegs, and is the usual one or at most 5 m above the highest that she has
// cleared there.
spec fn is_earned(round: Round, bar: Int, scorecard: Scorecard) -> Bool {
  round.has_pegs_at(bar)
    and (bar == round.bar
      or (scorecard.highest_bar(round) is some(highest) and bar <= highest + 5000))
}

// The player's jump in Practice, from take-off until its verdict is seen.
spec fn undecided_jump(contest: Contest) -> Flight? {
  is_undecided = contest.conductor == :player and contest.stadium.outcome() is none
  if is_undecided and contest.game == :practice { contest.stadium.flight } else { none }
}

// A try is a miss, unless she's high enough and has arched in time.
spec fn entry_for(stadium: Stadium) -> Entry {
  is_sure = stadium.flight is some(jump) and jump.verdict(stadium.bar) == :cleared
  Entry { round: stadium.round, mark: if is_sure { :cleared } else { :missed } }
}

pub fn Contest.new(record: Record = Record()) -> Contest {
  claim identical(result.record_if_left(), record) and not result.is_trying()

  Contest { scorecard: record.practice, final: record.final }
}

// Both games, as they'd stand if she left now.
pub fn Contest.record_if_left(self) -> Record {
  Record { practice: @scorecard_if_left(), final: @final_if_left() }
}

pub fn Contest.is_coached(self) -> Bool { @conductor is :coach_showing | :coach_touring }
pub fn Contest.is_rivals_turn(self) -> Bool { @conductor == :rival }
pub fn Contest.is_watching(self) -> Bool { @conductor != :player }
pub fn Contest.is_in_final(self) -> Bool { @game == :final }

// Goes to a round of Practice, at its usual bar.
pub fn Contest.choose(edit self, round: Round) {
  claim @stadium.round == round and @stadium.bar == round.bar

  @enter_practice(usual(round), :player)
}

pub fn Contest.ask_coach(edit self) {
  if not @is_in_final() { @enter_practice(@setup_to_repeat(), :coach_showing) }
}

pub fn Contest.start_over(edit self) {
  if @is_in_final() { @go_to_final() } else { @enter_practice(@setup_to_repeat(), :player) }
}

// R and Show me stay in the crater that the tour has reached, unless that would lose a raised bar.
fn Contest.setup_to_repeat(self) -> Setup {
  if @players_setup.bar > @players_setup.round.bar { @players_setup } else { usual(@stadium.round) }
}

pub fn Contest.can_raise(self) -> Bool {
  claim result
    == (not @is_in_final()
      and not @is_watching()
      and undecided_jump(self) is none
      and @scorecard.highest_bar(@stadium.round) is some(highest)
      and highest >= @stadium.bar
      and @stadium.bar + 5000 <= 122_500)

  (round, bar) = (@stadium.round, @stadium.bar)
  @is_practicing()
    and @stadium.jump_awaiting_verdict() is none
    and @scorecard.has_cleared(round, bar)
    and round.has_pegs_at(bar + rounds.raise_step)
}

pub fn Contest.raise(edit self) {
  claim if old @can_raise() {
    players_bar(self) == (old @stadium.round, old @stadium.bar + 5000)
      and @is_practicing()
      and @stadium.is_at_rest()
  } else {
    identical(self, old self)
  }

  // It costs the player nothing.
  claim identical(@record_if_left(), (old self).record_if_left())

  if @can_raise() {
    @enter_practice(
      Setup { ..@players_setup, bar: @players_setup.bar + rounds.raise_step },
      :player,
    )
  }
}

// The player gets a quiet stadium, and so can't win with a wave that someone else raised.
pub fn Contest.take_over(edit self) {
  claim not @is_watching() and @is_in_final() == old @is_in_final()
  claim if old @is_watching() { @stadium.is_at_rest() } else { identical(self, old self) }
  claim if old @is_watching() { @grip == :lifted and not @is_trying() }

  if @is_rivals_turn() { @go_to_final() } else if @is_coached() { @go_to_practice() }
}

pub fn Contest.go_to_practice(edit self) {
  // What's kept for a reload is just what leaving in this way gives.
  spec kept = (old self).record_if_left()
  claim identical(@final, kept.final) and identical(@scorecard, kept.practice)
  claim not @is_in_final() and @players_setup == old @players_setup and not @is_watching()

  @enter_practice(@players_setup, :player)
}

// Leaves whatever is under way, for a fresh stadium in Practice. A jump or a try that the player
// leaves is scored as it stands.
fn Contest.enter_practice(edit self, take setup: Setup, conductor: Conductor) {
  proved require conductor != :rival and is_earned(setup.round, setup.bar, @scorecard)
  proved require if conductor == :coach_touring { setup.bar == setup.round.bar }
  claim not @is_in_final() and @stadium.is_at_rest() and @baton.attempt is :open(_)
  claim @grip == :lifted
  claim if old @stadium.flight is none { identical(@scorecard, old @scorecard) }
  claim if not old @is_trying() { identical(@final, old @final) }

  (@scorecard, @final) = (@scorecard_if_left(), @final_if_left())
  (@game, @conductor, @stadium) = (:practice, conductor, Stadium(setup.round, bar: setup.bar))
  (@baton, @grip, @round_age, @idle_ticks) = (Baton(), :lifted, 0, 0)
  if conductor != :coach_touring { @players_setup = setup }
}

// ## The final

// A try lasts from when its wave has stirred enough fans until it has its mark.
pub fn Contest.is_trying(self) -> Bool {
  if not @is_in_final() or @conductor != :player or not @stadium.is_open { return false }
  @stadium.flight is not none or @baton.attempt.is_in_earnest()
}

// She isn't between tries until she has got up from the last one.
pub fn Contest.is_between_tries(self) -> Bool {
  @is_in_final() and not @is_trying() and (@conductor != :player or @stadium.flight is none)
}

pub fn Contest.can_pass(self) -> Bool { @is_between_tries() and @final.marks.allows(:passed) }

pub fn Contest.pass(edit self) {
  spec is_allowed = old @is_between_tries()
    and not old @final.marks.is_over()
    and old @final.marks.round() != :shackleton
  claim if is_allowed {
    @final.marks.entries
      == old @final.marks.entries + [Entry { round: old @final.marks.round(), mark: :passed }]
  } else {
    identical(self, old self)
  }

  if @can_pass() { @enter_final(@final.after(:passed)) }
}

pub fn Contest.new_final(edit self) {
  claim if old @is_between_tries() {
    @final.marks.entries.is_empty()
  } else {
    identical(self, old self)
  }

  if @is_between_tries() { @enter_final(@final.next()) }
}

// A try that she leaves gets its mark as it stands.
pub fn Contest.go_to_final(edit self) { @enter_final(@final_if_left()) }

// Leaves whatever is under way, for a fresh stadium at the bar that she has reached in this final.
fn Contest.enter_final(edit self, take final: Final) {
  claim @is_in_final() and @stadium.is_at_rest() and @baton.attempt is :open(_) and not @is_trying()
  claim @stadium.round == @final.marks.round() and @stadium.is_open == not @final.marks.is_over()

  // Her round in Practice waits for her, but a raised bar comes down.
  claim @players_setup == usual(old @players_setup.round)

  conductor: Conductor = if final.call_rival() { :rival } else { :player }
  (@scorecard, @final) = (@scorecard_if_left(), final)
  (@game, @conductor, @stadium) = (:final, conductor, stadium_for(@final))
  (@baton, @grip, @round_age, @idle_ticks) = (Baton(), :lifted, 0, 0)
  @players_setup = usual(@players_setup.round)
}

fn stadium_for(final: Final) -> Stadium {
  Stadium(final.marks.round(), is_open: not final.marks.is_over())
}

fn mark_as_it_stands(stadium: Stadium) -> Mark {
  if stadium.flight?.verdict(stadium.bar) == :cleared { :cleared } else { :missed }
}

fn Contest.final_if_left(self) -> Final {
  if @is_trying() { @final.after(mark_as_it_stands(@stadium)) } else { @final }
}

// ## The pointer

pub fn Contest.begin_stroke(edit self, place: Place) {
  proved require @grip != :keys

  @lift()
  @grip = :pointer(place)
  @baton.sweep_to(place, edit @stadium)
}

pub fn Contest.drag(edit self, place: Place) {
  if @grip is :pointer(_) { @grip = :pointer(place) }
}

pub fn Contest.lift(edit self) {
  :pointer(aim) = @grip else return
  @grip = :lifted
  @baton.sweep_to(aim, edit @stadium)
  @baton.lift()
}

pub fn Contest.arch(edit self) {
  spec before = old @stadium.flight
  claim @stadium.flight == if old @is_watching() { before } else { before?.pressed() }

  if not @is_watching() { @stadium.arch() }
}

// The baton glides after the pointer, so that a jerky hand still raises a smooth sheet.
fn glide(from: Place, aim: Place) -> Place {
  stride = (aim - from).abs().ceil_div(6)
  if aim < from { from - stride } else { from + stride }
}

// ## The keys

pub fn Contest.begin_on_light(edit self) {
  spec shown = (old @baton).pace_light(old @stadium)
  claim if not old @is_watching() and old @grip == :lifted and shown is some(cue) {
    @grip == :keys and @baton.held?.place == cue.place
  } else {
    identical(self, old self)
  }

  if @is_watching() or @grip != :lifted { return }
  light = @baton.pace_light(@stadium) else return
  @grip = :keys
  @baton.sweep_to(light.place, edit @stadium)
}

// A key stays held from one stroke or round to the next.
pub fn Contest.hold(edit self, arrow: Arrow, is_held: Bool) { @arrows.set(arrow, is_held) }

pub fn Contest.lift_keys(edit self) {
  if @grip != :keys { return }
  @grip = :lifted
  @baton.lift()
}

// A key that's let go in another window is never reported.
pub fn Contest.lose_focus(edit self) {
  @lift_keys()
  @arrows = Arrows {}
}

// ## Time

pub fn Contest.step(edit self) {
  claim Stadium.step.calls.size == 1

  // No jump is cut short before its verdict.
  claim if old @stadium.flight is some(jump) and (old @stadium).outcome() is none {
    @stadium.flight is some(later) and later.caught == jump.caught and later.age == jump.age + 1
  }

  // A wave of hers in the final that's called too weak has cost her a miss.
  claim if @is_in_final()
      and not @is_watching()
      and old @baton.attempt is not :too_weak(_)
      and @baton.attempt is :too_weak(_) {
    @final.marks.entries
      == old @final.marks.entries + [Entry { round: old @stadium.round, mark: :missed }]
  }

  // During a player's try, nobody conducts or presses for them, and no fan jumps unasked.
  claim if not old @is_watching() { coach.conduct never called and Stadium.arch never called }
  claim if not old @is_watching()
      and old @grip == :lifted
      and @winning_jump() is none
      and not @is_honored() {
    every id, before in old @stadium.columns {
      before != :seated or @stadium.columns[id] == :seated
    }
  }

  // Nor does the coach step in on a player's wave: short of a win, an ovation or a verdict in the
  // final, every leap runs its course.
  claim if not old @is_watching()
      and old @closing_jump() is none
      and @winning_jump() is none
      and not @is_honored() {
    every id, before in old @stadium.columns {
      before == :seated or @stadium.columns[id] == before.next()
    }
  }

  // Nobody stays seated whom the keys sweep the baton over.
  claim if old @grip == :keys and old @baton.held is some(from) {
    to = (old @arrows).steer(from.place, old @stadium.round)
    every id, before in old @stadium.columns {
      is_swept = min(from.place, to) <= @stadium.round.place_of(id) <= max(from.place, to)
      if is_swept and before == :seated { @stadium.columns[id] != :seated }
    }
  }

  was_closing = @closing_jump() is not none
  @conduct()
  @run_stadium()
  @keep_score()
  @celebrate()
  @watch_for_idling()
  prove if old @grip == :lifted { @grip == :lifted }
  if was_closing and @stadium.flight is none { @move_on() }
}

// The contest as `step` would leave it. It's for claims, which can't call that themselves.
pub fn Contest.stepped(self) -> Contest {
  var later = copy self
  later.step()
  later
}

fn Contest.conduct(edit self) {
  if @is_watching() {
    return coach.conduct(edit @baton, edit @stadium, @round_age, @is_rivals_turn())
  }

  held = @baton.held else return
  next = match @grip {
    :lifted => return
    :pointer(aim) => glide(held.place, aim)
    :keys => @arrows.steer(held.place, @stadium.round)
  }

  @baton.sweep_to(next, edit @stadium)
}

// The stadium's tick may end the keys' stroke or a try. The contest's claims don't hold again until
// those are dealt with, so these helpers are given fields, and not the whole contest.
fn Contest.run_stadium(edit self) {
  was_trying = @is_trying()
  @round_age += 1
  @stadium.step()
  @baton.step(@stadium)
  lift_keys_at_take_off(edit @grip, edit @baton, @stadium)
  if was_trying { mark_if_decided(edit @final, edit @stadium) }
}

fn lift_keys_at_take_off(edit grip: Grip, edit baton: Baton, stadium: Stadium) {
  if grip != :keys or stadium.flight is none { return }
  grip = :lifted
  baton.lift()
}

// A try ends with its verdict, or as its wave dies away, and no other is made in that stadium. If
// the wave died away, the next stadium is there at once. The baton is kept, so that its answer
// stays.
fn mark_if_decided(edit final: Final, edit stadium: Stadium) {
  proved require not final.marks.is_over()

  if stadium.outcome() is none and not stadium.is_at_rest() { return }
  final = final.after(mark_as_it_stands(stadium))
  if stadium.flight is none { stadium = stadium_for(final) } else { stadium.close() }
}

// Picks the stadium that follows a closing jump.
fn Contest.move_on(edit self) {
  if @is_in_final() {
    @go_to_final()
  } else if @conductor == :coach_showing or @stadium.is_raised() {
    @go_to_practice()
  } else {
    @enter_practice(usual(@stadium.round.next()), @conductor)
  }
}

fn Contest.keep_score(edit self) {
  jump = @stadium.flight else return
  if jump.age == 0 { @fault = @baton.review.worst_fault() }
  if @is_practicing() and @stadium.outcome() is some((_, 0)) {
    @scorecard.score_jump(@stadium.round, @stadium.bar, jump)
  }
}

fn Contest.is_practicing(self) -> Bool { not @is_in_final() and not @is_watching() }

fn Contest.scorecard_if_left(self) -> Scorecard {
  if @is_practicing() and @stadium.jump_awaiting_verdict() is some(jump) {
    return @scorecard.after(@stadium.round, @stadium.bar, jump)
  }

  @scorecard
}

fn Contest.watch_for_idling(edit self) {
  is_idle = @is_practicing() and @grip == :lifted and @stadium.is_at_rest()
  @idle_ticks = if is_idle { @idle_ticks + 1 } else { 0 }
  if @idle_ticks >= patience { @enter_practice(usual(@stadium.round), :coach_touring) }
}

// Her jump, from when she's seen to clear the bar until the next round begins.
pub fn Contest.winning_jump(self) -> Flight? {
  if @stadium.outcome() is some((:cleared, _)) { @stadium.flight } else { none }
}

// A jump that has had its verdict, and that a fresh stadium will follow. In the final, they all do.
pub fn Contest.closing_jump(self) -> Flight? {
  if @is_in_final() and @stadium.outcome() is not none { @stadium.flight } else { @winning_jump() }
}

// Whether her final has ended in gold, and she has got up from its last jump.
pub fn Contest.is_honored(self) -> Bool { @is_between_tries() and @final.place() == 1 }

fn Contest.celebrate(edit self) {
  claim @stadium.flight == old @stadium.flight and @stadium.outcome() == (old @stadium).outcome()
  claim if old @winning_jump() is none and not old @is_honored() { identical(self, old self) }
  claim every id, before in old @stadium.columns {
    before == :seated or @stadium.columns[id] == before
  }

  claim identical(self, Contest { ..old self, stadium: @stadium })
    and @stadium.is_open == old @stadium.is_open

  spread = 2
    * if @winning_jump() is some(jump) {
      jump.age - (jump.speed() - celebration_lead)
    } else if @is_honored() {
      @round_age % ovation_gap
    } else {
      return
    }

  if 0 <= spread <= floor.reach { @stadium.cue(Cue { place: spread }) }
}
