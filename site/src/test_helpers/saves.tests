// Helpers that open the page in a browser that has something saved.
import json
import test_tabs { BrowserTab }
import ../marks { Marks }
import ../rounds { Round }
import ./tabs { open_page, reload }

pub const save_key = "everybody-jump"

// `cleared` has the highest bar that she has cleared in each crater that she has won. `marks` are
// those of her latest final, such as "O X– XO", and `best_place` is from an earlier one.
pub data Save {
  cleared: List<(Round, Int)> = [],
  misses: Int = 0,
  marks: Text = "",
  best_place: Int? = none,
}

// A save that gives the header all that it can have to say.
pub const veteran = Save { cleared: Round.all.map(it => (it, it.bar)), misses: 120, best_place: 2 }

// Her best height is that of a perfect jump, if she has cleared anything.
pub fn Save.text(self) -> Text {
  raised = @cleared.filter(((round, bar)) => bar > round.bar)
  record = json.fill(
    `{"practice":{"cleared":?,"misses":?,"best":?,"raised":?},"final":{"marks":?,"earlier_best":?}}`,
    @cleared.map(((round, _)) => round.name),
    @misses,
    if @cleared.is_empty() { 0 } else { 122_500 },
    raised.map(((round, bar)) => (round.name, bar)),
    Marks.read(@marks),
    @best_place,
  )
  save_of(record)
}

// The text of a save that has this record in it.
pub fn save_of(record: Str, final_presses: Int = 1) -> Text {
  `{"record":` + record + `,"claims":` + "{final_presses}}"
}

// Puts this text where the page keeps its save, and reloads.
pub fn reload_with(tab: BrowserTab, text: Str) {
  tab.store(:local, save_key, text)
  reload(tab)
}

pub fn open_with(save: Save, has_touch: Bool = false) -> BrowserTab {
  tab = open_page(has_touch: has_touch)
  reload_with(tab, save.text())
  tab
}
