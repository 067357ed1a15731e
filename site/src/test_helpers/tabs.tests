// Helpers that open the page, and read what it says.
import test_tabs { BrowserTab, css, open_blank_tab, wait }

pub fn open_page(has_touch: Bool = false) -> BrowserTab {
  tab = open_blank_tab()
  tab.add_gpu()
  if has_touch { tab.add_touch_screen() }
  tab.resize(660, 410)
  tab.set_frame_rate(10)
  tab.visit("/")
  tab.set_gpu_drawing(false)
  tab
}

pub fn reload(tab: BrowserTab) {
  tab.reload()
  tab.set_gpu_drawing(false)
}

// Takes over from the coach in the first round, and waits for the picture to fade in.
pub fn open_stadium() -> BrowserTab {
  tab = open_page()
  tab.click("Tranquility")
  wait(500ms)
  tab
}

// Begins a final, and cuts the first rival short.
pub fn open_final() -> BrowserTab {
  tab = open_page()
  tab.click("Final")
  tab.press("r")
  make_room_for_keys(tab)
  wait(500ms)
  tab
}

// The first key brings up a row that names them all. This makes room for it below the picture.
pub fn make_room_for_keys(tab: BrowserTab) { tab.resize(660, 438) }

pub fn header(tab: BrowserTab) -> List<Text> { tab.texts(css("hgroup p")) }

// The rows of the open card, with one space between cells.
pub fn card_rows(tab: BrowserTab) -> List<Text> {
  tab.texts(css(".lines tbody tr")).map(row => row.words().list().join(" "))
}

// What the page says beside Raise.
pub fn highest(tab: BrowserTab) -> Text { tab.texts(css(".raising p")).join("") }

// The header's line about her tries in the final.
pub fn tries(tab: BrowserTab) -> Text { tab.texts(css(".tries")).join("") }
