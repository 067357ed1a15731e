// The player's latest final, and the best place that she has taken in any.
import json { Json }
import ./marks { Entry, Mark, Marks }
import ./places { Standing }
import ./rounds { Round }

// `last_shown` is the latest round whose rival has begun to jump for her.
pub type Final {
  pub readonly marks: Marks = Marks(),
  pub readonly last_shown: Round? = none,
  earlier_best: Standing? = none,
}

pub Final is Json

pub fn Final.new() -> Final { Final {} }

// She has a place once her final has ended, and none before.
pub fn Final.place(self) -> Standing? {
  // Gold takes the last bar.
  claim if result == 1 {
    @marks.entries.last() == Entry { round: :shackleton, mark: :cleared }
  }

  if @marks.is_over() { places.place_of(@marks, @marks) } else { none }
}

pub fn Final.best_place(self) -> Standing? {
  claim if @place() is some(latest) {
    result is some(best) and best <= latest
  } else {
    result == @earlier_best
  }

  claim if @earlier_best is some(earlier) { result is some(best) and best <= earlier }
  claim result == @place() or result == @earlier_best

  place = @place() else return @earlier_best
  min(place, @earlier_best else place)
}

// Whether the rival of her round is to jump now. Each is only called once.
pub fn Final.call_rival(edit self) -> Bool {
  is_due = @last_shown != @marks.round() and not @marks.is_over()
  @last_shown = @marks.round()
  is_due
}

// The final with one more mark.
pub fn Final.after(self, mark: Mark) -> Final {
  proved require @marks.allows(mark)

  var later = copy self
  later.marks.add(mark)
  later
}

// The final that follows this one, whether this one has ended or is given up.
pub fn Final.next(self) -> Final {
  claim result.marks.entries.is_empty() and result.best_place() == @best_place()

  Final { earlier_best: @best_place() }
}
