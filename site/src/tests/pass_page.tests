// Passing a bar in the final, in the page.
import random
import test_tabs { BrowserTab, css, wait }
import ../rounds { Round }
import ../test_helpers/gestures { tab_to_and_press }
import ../test_helpers/tabs { card_rows, header, open_final, open_page }

with test_tabs

test "a double click on Pass gives up one bar, and its rival goes on jumping" {
  set_time_limit(5m)
  tab = open_page()
  tab.click("Final")
  tab.double_click("Pass")
  expect header(tab) == ["Copernicus · bar at 88.0 m", "Final · 3 tries left"]
  expect tab.is_visible("Ines Valk of Europa jumps first")
  tab.click("Card")
  expect card_rows(tab)[0] == "You –"
  wait(1s)
  tab.click("Close")
  tab.click("Pass")
  expect header(tab)[0] == "Tycho · bar at 95.0 m"
}

type Means = mouse | finger | keyboard

fn press_pass(tab: BrowserTab, means: Means, held_ms: Int) {
  if means == :mouse {
    tab.hover("Pass")
    tab.pointer_down()
  }

  if means == :finger { tab.finger_down("Pass", 20.0, 15.0) }
  if means != :keyboard { wait(Duration.from_ms(held_ms)) }
  match means {
    :mouse => tab.pointer_up()
    :finger => tab.finger_up()
    :keyboard => tab.press_in("Pass", "enter")
  }
}

test "however Pass is pressed, a press counts just if it begins half a second after the last pass" {
  set_time_limit(10m)
  var draws = random.new(each(1, 2))
  tab = open_page(has_touch: true)
  tab.click("Final")
  var passes = 0, since_pass = 500
  for _ in 0..40 {
    means = Means.all[draws.below(3)]
    (pause, held) = ([0, 120, 240, 490, 510][draws.below(5)], [0, 210][draws.below(2)])
    wait(Duration.from_ms(pause))
    press_pass(tab, means, held)
    if since_pass + pause >= 500 {
      (passes, since_pass) = (passes + 1, 0)
    } else {
      since_pass += pause + if means == :keyboard { 0 } else { held }
    }

    expect header(tab)[0].starts_with(Round.all[passes].title)
    expect tab.is_visible("{Round.all[passes].rival} jumps first")
    if passes == 5 {
      for button in ["Card", "New final"] { tab_to_and_press(tab, button) }
      wait(1s)
      (passes, since_pass) = (0, 1000)
    }
  }
}

test "five passes lead to the last bar, where there's no passing" {
  set_time_limit(5m)
  tab = open_final()
  for _ in 0..5 {
    tab.click("Pass")
    wait(500ms)
  }

  expect tab.texts(css("hgroup p")) == ["Shackleton · bar at 108.0 m", "Final · 3 tries left"]
  expect tab.is_disabled("Pass")
}
