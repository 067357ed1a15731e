// Tests that the bar's marker keeps out of the way, in the page.
import test_tabs { BrowserTab, css, wait }
import ./twin { expect_in_sight, expect_path_in_sight, her_box, twin_of }
import ./viewer { arch_on_green, follow_light, open_page, open_with }

with test_tabs

const over_120 = `{"practice":{"cleared":["tranquility"],"best":122500,`
  + `"raised":[["tranquility",120000]]},"final":{"earlier_best":3}}`

fn expect_both_in_sight(tab: BrowserTab) {
  wait(500ms)
  expect_in_sight(tab, [her_box(twin_of(tab, :tranquility))])
  expect_path_in_sight(tab, :tranquility)
}

test "at 568 by 320, she's in sight on her mat after a first clearance by keys" {
  set_time_limit(5m)
  tab = open_page()
  tab.resize(568, 320)
  follow_light(tab, 9)
  arch_on_green(tab)
  wait(5s)
  tab.click("Tranquility")
  expect tab.texts(css(".won")) == ["1"]
  expect_both_in_sight(tab)
}

test "so she is on a touch screen under a full header, and a large window still has its marker" {
  set_time_limit(5m)
  tab = open_with(over_120, has_touch: true)
  tab.resize(568, 320)
  tab.tap("Tranquility")
  expect_both_in_sight(tab)
  tab.press("up")
  expect_both_in_sight(tab)
  tab.resize(1100, 620)
  expect_both_in_sight(tab)
  expect tab.texts(css(".marker > *")) == ["Bar 75.0 m", "Pip Okafor of Ceres"]
}
