// The final: its tries, their marks, and how it ends.
import ../commentary { remark_on }
import ../contest { Contest }
import ../dust { Dust }
import ../floor { Place }
import ../scorecard { Scorecard }
import ../stadium { Stadium }
import ../test_helpers/player {
  await_verdict, card_of, conduct, earn, in_final, land, playing, run, settle, stroke, world_with,
}

fn place_after(signs: Str) -> Int? {
  var contest = in_final()
  earn(edit contest, signs)
  expect card_of(contest) == signs and contest.scorecard == Scorecard()
  contest.final.place()
}

test place_after {
  "O O O O O O"           => 1
  "XXO XXO XXO XXO XXO O" => 1
  "– – – – – O"           => 1
  "XO O O XO O XO"        => 2
  "X– X– O XXX"           => 4
  "X– X– X"               => 7
  "X– X– O"               => none
}

test "a best place outlasts a worse final, and a final that's given up earns none" {
  var contest = in_final()
  earn(edit contest, "O O O O O XX")
  contest.new_final()
  contest.take_over()
  expect contest.final.best_place() is none and contest.stadium == Stadium(:tranquility)
  for (signs, best) in [("O O O O XXX", 3), ("O O O XO XXX", 3), ("– – – – – O", 1)] {
    earn(edit contest, signs)
    expect contest.final.best_place() == best
    contest.new_final()
    contest.take_over()
    expect contest.final.best_place() == best and card_of(contest) == ""
  }
}

test "a stroke that stirs 38 columns leaves no mark" {
  var contest = in_final()
  stroke(edit contest, -150, -138, 10)
  expect contest.stadium.columns.count(column => column != :seated) == 38 and contest.can_pass()
  if each(true, false) { settle(edit contest) } else { contest.start_over() }
  expect card_of(contest) == "" and contest.stadium.is_at_rest()
}

test "a stroke that stirs 40 is a try, and so is a full sweep that's started over" {
  var contest = in_final()
  stroke(edit contest, -150, -137, 10)
  expect contest.stadium.columns.count(column => column != :seated) == 40
  contest.pass()
  contest.new_final()
  expect not contest.can_pass() and contest.is_trying() and card_of(contest) == ""
  settle(edit contest)
  expect card_of(contest) == "X" and contest.can_pass() and contest.stadium == Stadium(:tranquility)
  expect remark_on(contest).headline == "Not enough to lift her"
  expect remark_on(contest).detail == "Too many fans never left their seats."
  stroke(edit contest, -232, 0, 10)
  contest.start_over()
  expect card_of(contest) == "XX" and contest.final.marks.tries_left() == 1
  expect contest.scorecard.misses == 0
}

test "a sweep as she falls from a miss is no try, and no coach or Practice disturbs the final" {
  var contest = in_final()
  conduct(edit contest)
  await_verdict(edit contest)
  run(edit contest, each(0, 90))
  stroke(edit contest, -232, 0, 10)
  expect not contest.stadium.columns.has(:seated) and not contest.can_pass()
  land(edit contest)
  expect card_of(contest) == "X" and contest.stadium == Stadium(:tranquility)
  contest.ask_coach()
  run(edit contest, 3600)
  expect card_of(contest) == "X" and contest.stadium == Stadium(:tranquility)
  expect not contest.is_coached()
  contest.choose(:tycho)
  earn(edit contest, "O")
  contest.go_to_final()
  run(edit contest, 600)
  expect card_of(contest) == "X" and contest.stadium == Stadium(:tranquility)
  expect contest.scorecard.cleared.size == 1 and contest.scorecard.misses == 0
  contest.go_to_practice()
  expect contest.stadium == Stadium(:kepler)
}

// Her card, if she's left so many ticks after take-off. Her ring is green from 296 until 350.
fn card_on_leaving(arched_at: Int?, left_at: Int) -> Text {
  cards = [true, false].map(is_for_practice => {
    var contest = in_final()
    conduct(edit contest)
    for age in 0..left_at {
      if age == arched_at { contest.arch() }
      contest.step()
    }

    if is_for_practice { contest.go_to_practice() } else { contest.start_over() }
    run(edit contest, 900)
    expect contest.scorecard == Scorecard()
    card_of(contest)
  })

  expect cards[0] == cards[1]
  cards[0]
}

test card_on_leaving {
  none, 0   => "X"
  none, 300 => "X"
  295, 300  => "X"
  296, 297  => "O"
  296, 650  => "O"
  none, 650 => "X"
}

test "a jump in Practice that's left for the final is a miss there, and only there" {
  var contest = playing(:tranquility)
  conduct(edit contest)
  contest.go_to_final()
  expect contest.scorecard.misses == 1 and card_of(contest) == ""
}

test "after her third miss the fans still leap, but she doesn't" {
  var contest = in_final()
  earn(edit contest, "XX")
  match each(0..3) {
    0 => earn(edit contest, "X")
    1 => {
      stroke(edit contest, -150, -137, 10)
      settle(edit contest)
      expect remark_on(contest).headline == "Not enough to lift her"
    }
    else => {
      stroke(edit contest, -232, 0, 10)
      contest.start_over()
    }
  }

  stroke(edit contest, -232, 0, 10)
  settle(edit contest)
  expect contest.stadium.floor.faded == 100_000 and contest.stadium.floor.caught == 0
  expect card_of(contest) == "XXX" and remark_on(contest).headline != "Not enough to lift her"
}

test "gold, even if it's shared, brings wave after wave and confetti, and silver doesn't" {
  (signs, is_gold) = each(("– – – – – O", true), ("O O O XO O XO", true), ("– – – – – XXO", false))
  var world = world_with(in_final())
  earn(edit world.contest, signs)
  for _ in 0..100 { world.step() }
  expect (world.dust != Dust()) == is_gold
  for _ in 0..1200 { world.step() }
  expect (world.contest.stadium.floor.made > 300_000) == is_gold
  expect world.contest.stadium.floor.caught == 0 and card_of(world.contest) == signs
}

// Someone who counts her tries by watching the fans. `wave` has the columns that have stirred since
// the stadium was last at rest.
data Steward { contest: Contest, wave: Set<Int> = Set(), tries: Int = 0, is_over: Bool = false }

fn Steward.watch(edit self, act: fn(edit Contest)) {
  before = copy @contest.final.marks.entries
  act(edit @contest)
  expect @contest.final.marks.entries.starts_with(before)
  if @contest.stadium.is_at_rest() { (@wave, @is_over) = (Set(), @contest.final.marks.is_over()) }
  if not @contest.is_in_final() or @contest.is_watching() { return }
  if @is_over {
    expect @contest.stadium.flight is none
    return
  }

  was_begun = @wave.size >= 40
  for id, column in @contest.stadium.columns {
    if column != :seated { _ = @wave.add(id) }
  }

  if @wave.size >= 40 and not was_begun { @tries += 1 }

  // Whenever the page might close, each try so far has one mark in what's kept.
  expect @contest.record_if_left().final.marks.entries.count(it => it.mark != :passed) == @tries
}

type Length = Int where 0 <= it <= 60

type Move =
  | sweep_well
  | flick(Place, Length)
  | wait(u8)
  | wait_for_green
  | wait_for_rest
  | space
  | start_over
  | pass
  | visit_practice
  | reload

type Moves = List<Move> where it.size <= 12

fn Steward.make(edit self, move: Move) {
  match move {
    :sweep_well => {
      @watch((edit it) => it.take_over())
      rim = max(-@contest.stadium.round.left_rim(), @contest.stadium.round.right_rim())
      @watch((edit it) => it.begin_stroke(rim))
      for place in reverse 0..rim {
        @contest.drag(place)
        @watch((edit it) => it.step())
      }

      @watch((edit it) => it.lift())
    }
    :flick(from, length) => {
      @watch((edit it) => it.take_over())
      @watch((edit it) => it.begin_stroke(from))
      @contest.drag(if from < 0 { from + length } else { from - length })
      @watch((edit it) => it.lift())
    }
    :wait(ticks) => for _ in 0..2 * Int(ticks) { @watch((edit it) => it.step()) }
    :wait_for_green | :wait_for_rest => for _ in 0..1500 {
      is_green = remark_on(@contest).headline == "Arch now!"
      if @contest.stadium.is_at_rest() or (is_green and move == :wait_for_green) { break }
      @watch((edit it) => it.step())
    }
    :space => @watch((edit it) => it.arch())
    :start_over => @watch((edit it) => it.start_over())
    :pass => @watch((edit it) => it.pass())
    :visit_practice | :reload => {
      @watch((edit it) => if move == :reload {
        it = Contest(record: it.record_if_left())
      } else {
        it.go_to_practice()
      })

      @watch((edit it) => it.go_to_final())
    }
  }
}

test "whatever she does, each try that a steward sees begin gets one mark, for good" (
  moves: Moves,
) {
  set_time_limit(5m)
  var steward = Steward { contest: in_final() }
  for move in moves { steward.make(move) }
  steward.make(:visit_practice)
  expect steward.contest.final.marks.entries.count(it => it.mark != :passed) == steward.tries
  expect steward.contest.scorecard == Scorecard()
}
