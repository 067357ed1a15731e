// The final, from one round to the next.
import ./baton { Baton }
import ./flight { Flight }
import ./floor { Place }
import ./review { Fault }
import ./rounds { Cue, Round }
import ./scorecard { Scorecard }
import ./stadium { Stadium }

// The crowd begins a wave of its own this many ticks before a winner lands.
const celebration_lead = 110

// `aim` is where the pointer is being held, and `round_age` is the ticks since this crater
// appeared.
// `fault` is the worst one of the wave that last launched her.
pub type Contest {
  pub readonly stadium: Stadium = Stadium(:tranquility),
  pub readonly baton: Baton = Baton(),
  pub readonly scorecard: Scorecard = Scorecard(),
  pub readonly round_age: Int = 0,
  pub readonly fault: Fault = :left_seated,
  aim: Place? = none,
}

pub fn Contest.new() -> Contest { Contest {} }

pub fn Contest.choose(edit self, round: Round) { @move_to(round) }

fn Contest.move_to(edit self, round: Round) {
  (@stadium, @baton, @aim, @round_age) = (Stadium(round), Baton(), none, 0)
}

// ## The player's hand

pub fn Contest.begin_stroke(edit self, place: Place) {
  @lift()
  @aim = place
  @baton.sweep_to(place, edit @stadium)
}

pub fn Contest.drag(edit self, place: Place) {
  if @aim is not none { @aim = place }
}

pub fn Contest.lift(edit self) {
  aim = @aim.take() else return
  @baton.sweep_to(aim, edit @stadium)
  @baton.lift()
}

pub fn Contest.arch(edit self) { @stadium.arch() }

// The baton glides after the pointer, so that a jerky hand still raises a smooth sheet.
fn Contest.follow_aim(edit self) {
  (some(aim), some(held)) = (@aim, @baton.held) else return
  stride = (aim - held.place).abs().ceil_div(6)
  next = if aim < held.place { held.place - stride } else { held.place + stride }
  @baton.sweep_to(next, edit @stadium)
}

// ## Time

pub fn Contest.step(edit self) {
  @follow_aim()
  was_won = @winning_jump() is not none
  @round_age += 1
  @baton.step()
  @stadium.step()
  if @stadium.flight?.age == 0 { @fault = @baton.review.worst_fault() }
  if @stadium.flight is some(jump) and @stadium.outcome() is some((_, 0)) {
    @scorecard.record(@stadium.round, jump)
  }

  @celebrate()
  if was_won and @stadium.flight is none { @move_to(@stadium.round.next()) }
}

// Her jump, from when she's seen to clear the bar until the next round begins.
pub fn Contest.winning_jump(self) -> Flight? {
  if @stadium.outcome() is some((:cleared, _)) { @stadium.flight } else { none }
}

fn Contest.celebrate(edit self) {
  jump = @winning_jump() else return
  spread = 2 * (jump.age - (jump.speed() - celebration_lead))
  if 0 <= spread <= floor.reach { @stadium.cue(Cue { place: spread }) }
}
