// What the page says about the contest.
import ./contest { Contest }
import ./final { Final }
import ./flight { Flight, Verdict }
import ./places
import ./review { Fault }
import ./rounds { Round }
import ./stadium { Stadium }

pub type Mood = calm | good | bad
pub data Remark { headline: Text, detail: Text, mood: Mood = :calm }

// This rounds down, so that a jump which falls short never reads the same as its bar.
pub fn in_meters(millimeters: Int) -> Text { "{millimeters / 1000}.{millimeters / 100 % 10} m" }

pub table ordinal(place: Int) -> Text {
  1    => "1st"
  2    => "2nd"
  3    => "3rd"
  else => "{place}th"
}

pub fn tries_left(final: Final) -> Text {
  "{final.marks.tries_left().with_noun("try", "tries")} left"
}

// How her final ended, if it has.
pub fn result_of(final: Final) -> Remark? {
  (place, height) = (try final.place(), places.height(final.marks))
  level = places.placings(final.marks).filter(it => it.place == place and it.athlete != :her)
  shared = if level.first() is some(rival) {
    ", shared with {rival.athlete.short_name()}"
  } else {
    ""
  }

  feat = if height > 0 { "She cleared {in_meters(height)}." } else { "No height." }
  detail = "{ordinal(place)} place{shared}. {feat}"
  match places.medal_for(place) {
    none => Remark { headline: "The final is over", detail }
    some(:gold) => Remark { headline: "Gold! Champion of the Moon!", detail, mood: :good }
    some(medal) => Remark { headline: "{medal.title} medal", detail, mood: :good }
  }
}

pub fn remark_on(contest: Contest) -> Remark {
  // The page calls for a press just while the player's own would take her over.
  claim (result.headline == "Arch now!")
    == (not contest.is_watching()
      and contest.stadium.flight?.is_time_to_arch(contest.stadium.bar) == true)

  if contest.is_rivals_turn() { return on_rival(contest.stadium) }
  remark = play_by_play(contest)
  if not contest.is_coached() { return remark }
  detail = "The coach is conducting. Press anywhere to take the baton."
  if contest.stadium.flight?.is_time_to_arch(contest.stadium.bar) == true {
    return Remark { headline: "The coach presses on green", detail }
  }

  Remark { ..remark, detail }
}

fn on_rival(stadium: Stadium) -> Remark {
  (name, bar) = (stadium.round.rival, in_meters(stadium.bar))
  skip = "Press anywhere to take your turn."
  if stadium.flight is some(jump) and stadium.outcome() is some((:cleared, _)) {
    return Remark { headline: "{name} is over", detail: "{in_meters(jump.top_height())}. {skip}" }
  }

  Remark { headline: "{name} jumps first", detail: "The bar is at {bar}. {skip}" }
}

fn play_by_play(contest: Contest) -> Remark {
  jump = contest.stadium.flight else return before_take_off(contest)
  (verdict, _) = contest.stadium.outcome() else return on_the_way(jump, contest.stadium.bar)
  if verdict == :cleared { on_clearance(contest, jump) } else { on_miss(contest, jump, verdict) }
}

table briefing(round: Round) -> (Str, Str) {
  :tranquility => ("Drag from the rim to the middle", "Keep pace with the gold light. The other side joins in.")
  :copernicus  => ("A deeper crater, a higher bar", "Far seats first, near seats later, and leave nobody out.")
  :tycho       => ("A lopsided crater", "Start on the long side. The short side will join in.")
  :kepler      => ("The visitors always jump late", "Sweep the green seats first. Let go, then sweep from the rim.")
  :aristarchus => ("An uneven floor", "Ripples race and crawl here, and so does the light.")
  :shackleton  => ("The highest bar", "Green seats first. Let go, then follow the light from the rim.")
}

fn before_take_off(contest: Contest) -> Remark {
  if contest.baton.attempt is :too_weak(fault) {
    return Remark { headline: "Not enough to lift her", detail: advice(fault) }
  }

  if contest.is_in_final() and result_of(contest.final) is some(ending) { return ending }
  stadium = contest.stadium
  if stadium.is_at_rest() or contest.baton.count >= rounds.infield {
    (headline, detail) = briefing(stadium.round)
    return Remark { headline, detail }
  }

  Remark { headline: "Here it comes", detail: "Every landing sends a ripple to the middle." }
}

fn on_the_way(jump: Flight, bar: Int) -> Remark {
  claim (result.headline == "Arch now!") == jump.is_time_to_arch(bar)

  headline = "She caught {jump.caught.with_commas()} ripples"
  if not jump.awaits_arch(bar) {
    return Remark { headline, detail: "The bar is at {in_meters(bar)}." }
  }

  if not jump.is_time_to_arch(bar) {
    return Remark { headline, detail: "You get one press. Wait for the ring to turn green." }
  }

  Remark { headline: "Arch now!", detail: "Click, tap or press Space.", mood: :good }
}

fn on_clearance(contest: Contest, jump: Flight) -> Remark {
  // In the final the rival has cleared this bar too, and a raised bar isn't theirs.
  if contest.is_in_final() or contest.stadium.is_raised() {
    detail = "{in_meters(jump.top_height())} clears the bar at {in_meters(contest.stadium.bar)}."
    return Remark { headline: "She's over!", detail, mood: :good }
  }

  Remark {
    headline: if contest.scorecard.has_all_six() and not contest.is_coached() {
      "All six cleared"
    } else {
      "She's over!"
    },
    detail: "{in_meters(jump.top_height())} beats {contest.stadium.round.rival}.",
    mood: :good,
  }
}

table advice(fault: Fault) -> Str {
  :left_seated   => "Too many fans never left their seats."
  :visitors_late => "The visitors landed late. Sweep them first, and then wait for the light."
  :too_fast      => "The near ripples came too soon. Start at the rim, and don't outrun the light."
  :too_slow      => "The ripples straggled in. Start at the rim, and keep up with the light."
  :before_ready  => "The ripples came before she was ready. Wait for the light."
}

fn on_miss(contest: Contest, jump: Flight, verdict: Verdict) -> Remark {
  if verdict == :too_low {
    headline = "{in_meters(jump.top_height())} isn't enough"
    return Remark { headline, detail: advice(contest.fault), mood: :bad }
  }

  slip = if verdict == :arched_early { "She arched too soon." } else { "She didn't arch in time." }
  Remark {
    headline: "A glorious miss!",
    detail: "{slip} Press while the ring is green.",
    mood: :bad,
  }
}
