// The rivals' jumps, and cutting one short, in the page.
import shading { vec2 }
import test_tabs { BrowserTab, css, wait }
import ../pace
import ../test_helpers/gestures { arch_on_green, conduct_in_any_window, follow_light }
import ../test_helpers/pixels { look }
import ../test_helpers/tabs { header, open_page, tries }
import ../test_helpers/twin { color_in, in_pixels, ring_box, twin_of }

with test_tabs

test "Final brings its own buttons, and Pip jumps first, out of Space's reach" {
  set_time_limit(5m)
  tab = open_page()
  tab.click("Final")
  expect tab.texts(css("nav .wordy, .round")) == ["Pass", "Card", "Practice"]
  var top = 0.0
  for _ in 0..170 {
    tab.press("space")
    wait(100ms)
    expect tab.texts(css(".remark h2"))[0].starts_with("Pip Okafor of Ceres")
    top = max(top, tab.texts(css(".her-mark"))[0].cut(' ').0.to_float() else panic("no height"))
  }

  expect 75.0 <= top < 78.0 and tab.is_visible("Pip Okafor of Ceres is over")
  wait(6s)
  expect tab.is_visible("Drag from the rim to the middle") and tries(tab) == "Final · 3 tries left"
}

fn open_on_pip(width: Int, height: Int, has_touch: Bool = false) -> BrowserTab {
  tab = open_page(has_touch: has_touch)
  tab.click("Final")
  tab.resize(width, height)
  wait(1s)
  expect tab.is_visible("Pip Okafor of Ceres jumps first")
  tab
}

// A leap would have sent the light on its way, and then put it out.
fn is_light_waiting(tab: BrowserTab) -> Bool {
  wait(500ms)
  look(tab)
  seen = color_in(tab, ring_box(twin_of(tab, :tranquility), pace.first_count(:tranquility)))
  seen.r > 150 and seen.r > seen.b + 30 and tab.is_visible("Drag from the rim to the middle")
}

test "a finger that slides as it cuts Pip short leaves her three tries" {
  set_time_limit(5m)
  tab = open_on_pip(390, 780, has_touch: true)
  (x, y) = in_pixels(twin_of(tab, :tranquility), vec2(-30, 8))
  tab.finger_down(css("canvas"), x, y)
  tab.finger_move(css("canvas"), x + each(10.0, 20.0), y)
  tab.finger_up()
  expect is_light_waiting(tab)
  wait(15s)
  expect is_light_waiting(tab) and header(tab)[1] == "Final · 3 tries left"
  conduct_in_any_window(tab)
  arch_on_green(tab)
  wait(5s)
  expect header(tab) == ["Tranquility · bar at 75.0 m", "Final · O · 3 tries left"]
}

test "a whole drag that cuts Pip short does nothing else" {
  set_time_limit(5m)
  tab = open_on_pip(1100, 620)
  conduct_in_any_window(tab)
  expect not tab.is_disabled("Pass") and is_light_waiting(tab)
}

test "Down cuts Pip short, and begins the stroke that clears the bar" {
  set_time_limit(5m)
  tab = open_on_pip(660, 438)
  follow_light(tab, 9)
  arch_on_green(tab)
  wait(5s)
  expect header(tab)[1] == "Final · O · 3 tries left"
}
