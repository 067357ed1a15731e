// Her one press, and where it may land, in the page.
import test_tabs { BrowserTab, becomes_true, css, role, wait }
import ../test_helpers/gestures {
  arch_on_green, await_green, await_take_off, click_in, conduct, follow_light, point_into,
  tab_to_and_press, tap_in, unspent,
}
import ../test_helpers/saves { Save, open_with }
import ../test_helpers/tabs { header, open_final, open_stadium, tries }

with test_tabs

// Practice, with Tranquility's bar raised to 80 m for the first time.
fn open_at_80() -> BrowserTab {
  tab = open_with(Save { cleared: [(:tranquility, 75_000)] })
  tab.click("Tranquility")
  tab.click("Raise")
  tab
}

test "a click on the greyed-out Pass arches her" {
  set_time_limit(5m)
  tab = open_final()
  conduct(tab)
  await_green(tab)
  click_in(tab, tab.bounding_box("Pass"))
  wait(5s)
  expect tab.is_visible("She's over!") and header(tab)[1] == "Final · O · 3 tries left"
}

test "a click on the greyed-out Raise arches her, and is no more even if it outlasts the verdict" {
  set_time_limit(5m)
  tab = open_at_80()
  follow_light(tab, 9)
  await_green(tab)
  point_into(tab, tab.bounding_box("Raise"))
  tab.pointer_down()
  wait(each(0s, 5s))
  tab.pointer_up()
  expect becomes_true(5s, () => tab.is_visible("She's over!"))
  expect header(tab) == ["Tranquility · bar at 80.0 m", "Best 122.5 m · 0 misses"]
  expect tab.texts(css(".raising p")) == ["Highest bar 80.0 m"]
  tab.press_in("Raise", "enter")
  expect header(tab)[0] == "Tranquility · bar at 85.0 m"
}

test "a click on a round button's tooltip arches her" {
  set_time_limit(5m)
  tab = open_stadium()
  conduct(tab)
  tab.hover("Tycho")
  wait(500ms)
  tab.hover(role(:tooltip))
  await_green(tab)
  expect tab.is_visible(role(:tooltip))
  tab.pointer_down()
  tab.pointer_up()
  wait(5s)
  expect header(tab) == ["Tranquility · bar at 75.0 m", "Best 122.5 m · 0 misses"]
  expect tab.texts(css(".won")) == ["1"]
}

test "an early click on the greyed-out Card spends her press, and one on Sound doesn't" {
  set_time_limit(5m)
  tab = open_final()
  for (button, marks) in [("Card", "X · 2 tries left"), ("Sound", "XO · 3 tries left")] {
    conduct(tab)
    await_take_off(tab)
    wait(1s)
    click_in(tab, tab.bounding_box(button))
    wait(4.3s)
    expect tab.is_visible("Arch now!") == (button == "Sound")
    tab.press("space")
    wait(4.5s)
    expect header(tab)[1] == "Final · {marks}"
    tab.press("r")
  }

  expect tab.attribute("Sound", "aria-pressed") == "true"
}

// All that the page lays over the stadium, but for its available buttons.
const overlays = "button:disabled, hgroup, .raising p, .marker, .her-mark, .remark, dl"

// Starts over, and waits until she's rising on a good wave.
fn launch(tab: BrowserTab) {
  tab.press("r")
  follow_light(tab, 9)
  wait(5s)
  await_take_off(tab)
}

test "her press counts on whatever the page shows, other than on an available button" {
  set_time_limit(10m)
  (is_final, by_touch) = each((false, false), (true, true))
  tab = open_at_80()
  if is_final { tab.click("Final") }
  launch(tab)

  // These are let go elsewhere, so that they don't do their jobs.
  for nth in 1..=tab.count(css("button:enabled")) {
    tab.hover(css("nav :nth-child({nth} of button:enabled)"))
    tab.pointer_down()
    point_into(tab, tab.bounding_box(css("#clearing")))
    tab.pointer_up()
  }

  tab.right_click(css("canvas"))
  expect tab.is_visible(unspent)
  count = tab.bounding_boxes(css(overlays)).size
  expect count == 7
  for index in 0..count {
    if index > 0 { launch(tab) }
    box = tab.bounding_boxes(css(overlays))[index]
    if by_touch { tap_in(tab, box) } else { click_in(tab, box) }
    expect tab.texts(css(".remark p")) == ["The bar is at {if is_final { 75 } else { 80 }}.0 m."]

    // That's a miss, and three would end her final.
    if is_final {
      tab.press("r")
      for button in ["Card", "New final"] { tab_to_and_press(tab, button) }
    }
  }
}

test "her jump waits for a tab that's hidden for a minute" {
  set_time_limit(5m)
  tab = open_final()
  conduct(tab)
  await_take_off(tab)
  wait(1s)
  tab.hide()
  wait(1m)
  tab.show()
  wait(200ms)
  expect tab.is_visible(unspent)
  arch_on_green(tab)
  wait(5s)
  expect tries(tab) == "Final · O · 3 tries left"
}
