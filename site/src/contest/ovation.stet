// The waves that the crowd begins by itself, for a clearance or a gold medal.
part of contest

// The crowd begins a wave of its own this many ticks before a winner lands.
const celebration_lead = 10

// After a gold medal, it begins another every so many ticks.
const ovation_gap = 330

// Her jump, from when she's seen to clear the bar until the next round begins.
pub fn Contest.winning_jump(self) -> Flight? {
  if @stadium.outcome() is some((:cleared, _)) { @stadium.flight } else { none }
}

// Whether her final has ended in gold, and she has got up from its last jump.
pub fn Contest.is_honored(self) -> Bool { @is_between_tries() and @final.place() == 1 }

fn Contest.celebrate(edit self) {
  claim @stadium.flight == old @stadium.flight and @stadium.outcome() == (old @stadium).outcome()
  claim if old @winning_jump() is none and not old @is_honored() { identical(self, old self) }
  claim if old @baton.attempt is :too_weak(_) { identical(self, old self) }
  claim every id, before in old @stadium.columns {
    before == :seated or @stadium.columns[id] == before
  }

  claim identical(self, Contest { ..old self, stadium: @stadium })
    and @stadium.is_open == old @stadium.is_open

  spread = 2
    * if @winning_jump() is some(jump) {
      jump.age - (jump.speed() - celebration_lead)
    } else if @is_honored() {
      @round_age % ovation_gap
    } else {
      return
    }

  if 0 <= spread <= floor.reach { @stadium.cue(Cue { place: spread }) }
}
