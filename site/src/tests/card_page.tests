// The final's card and its podium, in the page.
import test_tabs { BoundingBox, becomes_true, css, wait }
import ../test_helpers/gestures { arch_on_green, follow_light, miss, sweep, tab_to_and_press }
import ../test_helpers/saves { Save, open_with, veteran }
import ../test_helpers/tabs { card_rows, open_final, open_page }

with test_tabs

test "between tries the card stops at the current bar, and a rival's jump waits for it" {
  set_time_limit(5m)
  tab = open_page()
  tab.click("Final")
  tab.click("Card")
  expect card_rows(tab) == ["You", "Pip XO", "Ines O", "Juno O", "Mara O", "Wren O", "Vega O"]
  expect tab.is_focused("Close") and not tab.is_visible(css(".podium"))
  wait(12s)
  tab.click("Close")
  expect tab.texts(css(".her-mark")) == ["0.0 m"]
  miss(tab)
  tab.click("Pass")
  tab.click("Card")
  expect card_rows(tab)
    == ["You X–", "Pip XO XXX", "Ines O XO", "Juno O O", "Mara O XO", "Wren O O", "Vega O O"]
  expect tab.is_visible("88.0 m · 2 tries left")

  // A final that's given up earns no place.
  tab.click("New final")
  expect tab.texts(css("hgroup p")) == ["Tranquility · bar at 75.0 m", "Final · 3 tries left"]
  expect tab.is_visible("Pip Okafor of Ceres jumps first")
}

test "a third miss brings up the whole card, once its advice has been seen" {
  set_time_limit(5m)
  tab = open_final()
  for _ in 0..2 {
    miss(tab)
    tab.click("Pass")
  }

  tab.press("r")
  sweep(tab, -12.0, -9.0, 3)
  expect becomes_true(9s, () => tab.is_visible("Not enough to lift her"))
  wait(3s)
  expect tab.is_visible("Too many fans never left their seats.")
  wait(1.5s)
  expect tab.texts(css(".heading > *"))
    == ["The final is over", "7th place. No height.", "Best place: 7th"]
  expect card_rows(tab) == [
    "1 Vega O O O O XO XO 108 m",
    "2 Wren O O XO O XO XXX 104 m",
    "3 Mara O XO O O XXX 100 m",
    "4 Juno O O XXO XXX 95 m",
    "5 Ines O XO XXX 88 m",
    "6 Pip XO XXX 75 m",
    "7 You X– X– X No height",
  ]
  expect tab.texts(css(".podium p")) == ["Vega Gold", "Wren Silver", "Mara Bronze"]
  tab.press("escape")
  expect tab.is_visible("Final · X · 7th place") and tab.is_disabled("Pass")
  tab.click("Practice")
  expect tab.is_visible("Best place: 7th")
  tab.click("Final")
  expect tab.is_visible("No height")
}

test "keys alone begin a final, win it, and begin another" {
  set_time_limit(5m)
  tab = open_page()
  tab_to_and_press(tab, "Final")
  for _ in 0..5 {
    tab_to_and_press(tab, "Pass")
    wait(500ms)
  }

  follow_light(tab, 3)
  wait(900ms)
  follow_light(tab, 11)
  wait(7s)
  arch_on_green(tab, within: 5s)
  wait(10.5s)
  expect tab.texts(css(".remark h2")) == ["Gold! Champion of the Moon!"]
  expect tab.is_visible("Final · O · 1st place") and not tab.is_visible(css(".podium"))
  wait(4s)
  expect tab.is_visible(css(".golden .podium")) and card_rows(tab)[0] == "1 You – – – – – O 108 m"
  expect tab.texts(css(".podium p")) == ["You Gold", "Vega Silver", "Wren Bronze"]

  // She's in white, and Vega is in green.
  suits =
    [".gold", ".silver"].map(step => tab.attribute(css("{step} line:nth-of-type(8)"), "stroke"))
  expect suits == ["rgb(92% 92% 94%)", "rgb(29% 84% 48%)"]
  tab_to_and_press(tab, "New final")
  expect tab.texts(css("hgroup p"))
    == ["Tranquility · bar at 75.0 m", "Final · 3 tries left", "Best place: 1st"]
  tab.press("down")
  expect tab.is_visible("Drag from the rim to the middle")
}

fn is_inside(box: BoundingBox, frame: BoundingBox) -> Bool {
  frame.x <= box.x <= frame.x + frame.width - box.width
    and frame.y <= box.y <= frame.y + frame.height - box.height
}

test "the whole final card is in the window, with everyone who's on its podium" {
  set_time_limit(5m)
  (signs, medallists) = each(
    ("XO O O O XXX", "Vega Gold, Wren Silver, You Bronze, Mara Bronze"),
    ("O O O XO O XO", "You Gold, Vega Gold, Wren Bronze"),
    ("XX– – – – – X", "Vega Gold, Wren Silver, Mara Bronze"),
  )
  tab = open_with(Save { ..veteran, marks: signs }, has_touch: each(false, true))
  tab.click("Final")
  wait(4.1s)
  expect tab.texts(css(".podium p")).join(", ") == medallists
  for (width, height) in [(1100, 620), (780, 390), (390, 780), (667, 375)] {
    tab.resize(width, height)
    card = tab.bounding_box(css("dialog"))
    expect is_inside(card, tab.bounding_box(css("canvas")))
    expect not tab.overflows_horizontally(css(".lines"))
    parts = tab.bounding_boxes(css(".heading, .podium, .lines table, .choices"))
    expect parts.size == 4 and parts.all(part => is_inside(part, card))
    expect parts.all(part => parts.count(other => other.overlaps(part)) == 1)
  }
}
