// What's remembered, through reloads, bad saves and a second tab.
import test_tabs { BrowserTab, css, wait }
import ../test_helpers/gestures {
  arch_on_green, await_green, await_take_off, conduct, follow_light, miss, raise_fully,
}
import ../test_helpers/saves { Save, open_with, reload_with, save_key, save_of }
import ../test_helpers/tabs {
  card_rows, header, highest, open_final, open_page, open_stadium, reload,
}

with test_tabs

// Goes to the final, and reads her line of the card.
fn her_line(tab: BrowserTab) -> Text {
  tab.click("Final")
  tab.click("Card")
  line = card_rows(tab)[0]
  tab.click("Close")
  wait(500ms)
  line
}

test "a reload scores a try as it stands, and a second one changes nothing" {
  set_time_limit(10m)
  tab = open_final()
  conduct(tab)
  reload(tab)
  expect header(tab) == ["Tranquility · bar at 75.0 m"]
  expect her_line(tab) == "You X" and tab.is_visible("Drag from the rim to the middle")
  conduct(tab)
  arch_on_green(tab)
  reload(tab)
  expect her_line(tab) == "You XO" and tab.is_visible("Ines Valk of Europa jumps first")
  for _ in 0..2 { miss(tab) }
  follow_light(tab, 9)
  await_take_off(tab)
  for _ in 0..2 {
    reload(tab)
    expect header(tab) == ["Tranquility · bar at 75.0 m", "Best place: 6th"]
    tab.click("Final")
    expect card_rows(tab)[5..] == ["6 You XO XXX 75 m", "6 Pip XO XXX 75 m"]
    expect tab.is_visible("6th place, shared with Pip. She cleared 75.0 m.")
  }
}

test "Practice's score is kept, with any jump that was left in mid-air" {
  set_time_limit(5m)
  tab = open_stadium()
  for is_arched in [true, false] {
    tab.click("Tranquility")
    conduct(tab)
    await_green(tab)
    if is_arched { tab.press("space") }
    reload(tab)
  }

  expect header(tab) == ["Tranquility · bar at 75.0 m", "Best 122.5 m · 1 miss"]
  expect tab.texts(css(".won")) == ["1"] and her_line(tab) == "You"
}

test "nonsense is said to be unreadable, and a final can still be played to its end" {
  set_time_limit(5m)
  nonsense = each(
    "nonsense",
    "\{}",
    Save { best_place: 0 }.text(),
    Save { marks: "O" }.text().replace("tranquility", "shackleton"),
  )
  tab = open_with(Save { best_place: 2 })
  expect header(tab) == ["Tranquility · bar at 75.0 m", "Best place: 2nd"]
  reload_with(tab, nonsense)
  expect header(tab) == ["Tranquility · bar at 75.0 m", "Saved scores couldn't be read."]
  tab.click("Final")
  for _ in 0..3 { miss(tab) }
  expect card_rows(tab)[6] == "7 You XXX No height"
  reload(tab)
  expect header(tab) == ["Tranquility · bar at 75.0 m", "Best place: 7th"]
}

test "a browser that can't save says so, and the final goes on" {
  set_time_limit(5m)
  tab = open_final()
  miss(tab)
  tab.set_storage_full(true)
  miss(tab)
  tab.click("Pass")
  expect header(tab)
    == ["Copernicus · bar at 88.0 m", "Final · 1 try left", "Scores can't be saved here."]
  tab.set_storage_full(false)
  wait(500ms)
  tab.click("Pass")
  expect header(tab) == ["Tycho · bar at 95.0 m", "Final · 1 try left"]
  reload(tab)
  expect her_line(tab) == "You XX– –"
}

test "a second tab takes the final over, and the try that the first was making is one miss" {
  set_time_limit(5m)
  first = open_final()
  conduct(first)
  await_green(first)
  second = open_page()
  second.click("Final")
  first.press("space")
  expect header(first) == ["Tranquility · bar at 75.0 m", "Another tab has taken over."]
  expect header(second) == ["Tranquility · bar at 75.0 m", "Final · X · 2 tries left"]
  miss(second)
  expect her_line(first) == "You XX" and not first.is_visible("Another tab has taken over.")
  expect second.is_visible("Another tab has taken over.") and second.is_visible("Show me")
}

// This has every name that a save can have, and none of them may change.
const whole_record = `{"practice":{"cleared":["tranquility"],"misses":2,"best":122500,`
  + `"raised":[["tranquility",85000]]},"final":{"marks":{"entries":[`
  + `{"bar":"tranquility","mark":"missed"},{"bar":"tranquility","mark":"passed"}]},`
  + `"last_shown":"copernicus","earlier_best":3}}`

test "a save with every field is read whole, and is written back under the same names" {
  set_time_limit(5m)
  tab = open_page()
  reload_with(tab, save_of(whole_record, final_presses: 4))
  expect header(tab)[1..] == ["Best 122.5 m · 2 misses", "Best place: 3rd"]
  expect highest(tab) == "Highest bar 85.0 m"
  tab.click("Final")
  expect header(tab)[..2] == ["Copernicus · bar at 88.0 m", "Final · 2 tries left"]

  // Ines has had her turn.
  expect tab.is_visible("A deeper crater, a higher bar")
  expect tab.stored(:local, save_key) == save_of(whole_record, final_presses: 5)
}

// The game wrote this before bars could be raised. Her marks are O O O O XXX.
const older_record = `{"practice":{"cleared":["tranquility","kepler"],"misses":2,"best":122500},`
  + `"final":{"marks":{"entries":[{"bar":"tranquility","mark":"cleared"},`
  + `{"bar":"copernicus","mark":"cleared"},{"bar":"tycho","mark":"cleared"},`
  + `{"bar":"kepler","mark":"cleared"},{"bar":"aristarchus","mark":"missed"},`
  + `{"bar":"aristarchus","mark":"missed"},{"bar":"aristarchus","mark":"missed"}]},`
  + `"last_shown":"aristarchus"}}`

test "an older score loads whole, and its craters count as cleared at their usual heights" {
  set_time_limit(5m)
  tab = open_page()
  reload_with(tab, save_of(older_record))
  expect header(tab)
    == ["Tranquility · bar at 75.0 m", "Best 122.5 m · 2 misses", "Best place: 3rd"]
  tab.click("Kepler")
  expect tab.texts(css(".won")) == ["1", "4"] and highest(tab) == "Highest bar 100.0 m"
  expect raise_fully(tab) == ["Kepler · bar at 105.0 m"]
  tab.click("Final")
  tab.click("Close")
  expect header(tab)[1] == "Final · XXX · 3rd place"
}
