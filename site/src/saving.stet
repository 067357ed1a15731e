// Keeps the record in the browser. Of several tabs, the one that saved last has the game.
import json { Json }
import storage
import ./game
import ./record { Record }

// `claims` counts the presses of Final, so that one is a save even if no score has changed.
data Saved { record: Record, claims: u32 }

Saved is Json

live slot = storage.slot(
  "everybody-jump",
  Saved { record: Record(), claims: 0 },
  shows_notice: false,
  on.outside_change: give_way(),
)

// What this tab last saved, or took up.
var known = @slot.value
var claims = @known.claims
var was_unreadable = @slot.is_unreadable
var has_given_way = false

pub live notices = [
  (@was_unreadable, "Saved scores couldn't be read."),
  (@slot.has_failed, "Scores can't be saved here."),
  (@has_given_way, "Another tab has taken over."),
]
  .filter(it => it.0)
  .map(it => it.1)

pub fn on_arrival() -> Record { @known.record }

pub fn claim_final() { @claims = @claims +% 1 }

fn give_way() {
  @known = @slot.value
  (@claims, @has_given_way) = (@known.claims, true)
  game.resume(@known.record)
}

task save {
  restart on game.record, @claims

  (before, now) = (@known, Saved { record: game.record, claims: @claims })
  if now == before { return }

  // A tab that was asleep may not have heard that another has saved.
  is_ours = @slot.change(it => {
    if it != before { return false }
    it = copy now
    true
  })

  if is_ours { (@known, @has_given_way) = (now, false) } else { give_way() }
}
