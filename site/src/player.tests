// Helpers for the page tests, which read the page and press its keys.
import test_tabs { BrowserTab, css, open_tab, wait }

pub fn open_reef(address: Str = "/") -> BrowserTab {
  tab = open_tab(address)
  tab.set_frame_rate(4)
  tab
}

pub fn trail(tab: BrowserTab) -> Text { tab.texts(css(".panel .trail li")).join(" ") }
pub fn status(tab: BrowserTab) -> Text { tab.texts(css(".tray [role=status]")).join("") }
pub fn tally(tab: BrowserTab) -> List<Text> { tab.texts(css(".tally dd")) }
pub fn offered(tab: BrowserTab) -> List<Text> { tab.texts(css(".offer .word")) }

// Each key is given time for the swim that it may start.
pub fn press_each(tab: BrowserTab, keys: Str) {
  for key in keys.words() {
    tab.press(key)
    wait(1s)
  }
}
