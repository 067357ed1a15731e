// Conducting by keys, in the page.
import test_tabs { BrowserTab, becomes_true, css, wait }
import ../test_helpers/gestures { arch_on_green, click_in, follow_light, unspent }
import ../test_helpers/pixels { color, is_white, look, patch }
import ../test_helpers/tabs { header, make_room_for_keys, open_final, open_page, open_stadium }

with test_tabs

fn open_for_keys() -> BrowserTab {
  tab = open_page()
  tab.press("r")
  make_room_for_keys(tab)
  wait(500ms)
  tab
}

// Whether the baton's white grip is at this place in the first crater.
fn is_baton_at(tab: BrowserTab, place: Int) -> Bool {
  outward = F64(place.abs() - 30) / 199.0
  floor = 13.0 * outward * (0.15 + 0.85 * outward)
  is_white(color(tab, F64(place) / 5.0, floor - 1.5))
}

test "keys alone clear the last bar, and no arrow spends her press" {
  set_time_limit(5m)
  tab = open_for_keys()
  tab.press_in("Shackleton", "enter")
  follow_light(tab, 3)
  wait(900ms)
  follow_light(tab, 11)
  wait(7s)
  for key in ["down", "left", "right", "up"] { tab.press(key) }
  expect tab.is_visible(unspent)
  arch_on_green(tab, within: 5s)
  wait(3.5s)
  expect tab.is_visible("She's over!") and tab.texts(css(".won")) == ["6"]
}

test "the white baton runs ahead of the gold light, and holding Down counts once" {
  set_time_limit(5m)
  tab = open_for_keys()
  tab.key_down("down")
  tab.key_down("right")
  wait(1s)
  tab.key_down("left")
  look(tab)
  light = color(tab, -32.4, 1.8)
  expect is_baton_at(tab, -109) and light.r > 200 and not is_white(light)
  tab.key_up("right")
  wait(200ms)
  tab.key_up("left")
  look(tab)
  expect is_baton_at(tab, -133) and not is_baton_at(tab, -109)
  tab.press("up")
  tab.key_repeat("down")
  look(tab)
  expect not is_baton_at(tab, -133) and not is_baton_at(tab, -145)
}

test "leaving the window lifts the baton and lets go of the keys, and a click lifts it too" {
  set_time_limit(5m)
  tab = open_for_keys()
  tab.press("down")
  tab.key_down("right")
  wait(300ms)
  tab.hide()
  tab.show()
  wait(400ms)
  look(tab)
  expect not is_baton_at(tab, -193) and patch(tab, -32.0, 7.0).r > 120
  tab.press("down")
  tab.key_repeat("right")
  wait(300ms)
  look(tab)
  expect is_baton_at(tab, -181)
  tab.click("Sound")
  look(tab)
  expect not is_baton_at(tab, -181)
}

test "the keys are named in a large window, and on a phone once one is pressed" {
  set_time_limit(5m)
  tab = open_stadium()
  tab.resize(1100, 620)
  expect tab.texts(css("dl > div")) == [
    "Begin on the light ↓",
    "Sweep left ←",
    "Sweep right →",
    "Lift ↑",
    "Arch Space",
    "Start over R",
  ]
  for (width, height) in [(780, 390), (390, 780)] {
    tab.resize(width, height)
    expect not tab.is_visible("Sweep left")
  }

  tab.press("tab")
  expect tab.is_visible("Sweep left")
}

test "a click on the greyed-out Pass lifts the keys' stroke there and then" {
  set_time_limit(5m)
  (is_clicked, verdict, advice) = each(
    (true, "43.2 m isn't enough", "Too many fans never left their seats."),
    (false, "70.2 m isn't enough", "The near ripples came too soon."),
  )
  tab = open_final()
  tab.press("down")
  tab.key_down("right")
  wait(500ms)
  expect tab.is_disabled("Pass")
  if is_clicked { click_in(tab, tab.bounding_box("Pass")) }
  expect becomes_true(15s, () => header(tab)[1] == "Final · X · 2 tries left")
  expect tab.texts(css(".remark h2")) == [verdict]
  expect tab.texts(css(".remark p"))[0].starts_with(advice)
}

test "a visit to the card lets go of an arrow that's held" {
  set_time_limit(5m)
  is_visited = each(true, false)
  tab = open_final()
  tab.key_down("right")
  if is_visited {
    for button in ["Card", "Close"] { tab.click(button) }
  }

  tab.press("down")
  wait(2s)
  look(tab)
  expect is_baton_at(tab, -229) == is_visited and tab.is_disabled("Pass") == not is_visited
}
