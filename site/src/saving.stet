// Keeps the record in the browser. Of several tabs, the one that saved last has the game.
import json { Json }
import storage
import ./game
import ./record { Record }

// Counting the presses of Final makes each one a save, even if no score has changed.
data Saved { record: Record, final_presses: u32 }

// Saves that are already in browsers have the older name.
Saved is Json { final_presses as "claims" }

live slot = storage.slot(
  "everybody-jump",
  Saved { record: Record(), final_presses: 0 },
  shows_notice: false,
  on.outside_change: give_way(),
)

// What this tab last saved, or took up.
var known = @slot.value
var final_presses = @known.final_presses
var was_unreadable = @slot.is_unreadable
var has_given_way = false

pub live notices = [
  (@was_unreadable, "Saved scores couldn't be read."),
  (@slot.has_failed, "Scores can't be saved here."),
  (@has_given_way, "Another tab has taken over."),
]
  .filter(it => it.0)
  .map(it => it.1)

pub fn on_arrival() -> Record { @known.record }

pub fn count_final_press() { @final_presses = @final_presses +% 1 }

fn give_way() {
  @known = @slot.value
  (@final_presses, @has_given_way) = (@known.final_presses, true)
  game.resume(@known.record)
}

task save {
  restart on game.record, @final_presses

  (before, now) = (@known, Saved { record: game.record, final_presses: @final_presses })
  if now == before { return }

  // A tab that was asleep may not have heard that another has saved.
  is_ours = @slot.change(it => {
    if it != before { return false }
    it = copy now
    true
  })

  if is_ours { (@known, @has_given_way) = (now, false) } else { give_way() }
}
