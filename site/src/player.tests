// Helpers for the page tests, which read the page and press its keys.
import test_tabs { BrowserTab, css, open_tab, wait }
import ./dive { Dive, Move }
import ./level { Level }
import ./outings { course_through, level_at, steps_in }
import ./words { spell }

pub fn open_reef(address: Str = "/", browser: Str = "tab") -> BrowserTab {
  tab = open_tab(address, browser: browser)
  tab.set_frame_rate(4)
  tab
}

pub fn trail(tab: BrowserTab) -> Text { tab.texts(css(".panel .trail li")).join(" ") }
pub fn status(tab: BrowserTab) -> Text { tab.texts(css(".tray [role=status]")).join("") }
pub fn tally(tab: BrowserTab) -> List<Text> { tab.texts(css(".tally dd")) }
pub fn is_helped(tab: BrowserTab) -> Bool { tab.texts(css(".helped")) == ["Helped"] }
pub fn is_sonar_on(tab: BrowserTab) -> Bool { tab.attribute("Sonar", "aria-pressed") == "true" }
pub fn offered(tab: BrowserTab) -> List<Text> { tab.texts(css(".offer .word")) }

// Each key is given time for the swim that it may start.
pub fn press_each(tab: BrowserTab, keys: Str) {
  for key in keys.words() {
    tab.press(key)
    wait(1s)
  }
}

// No time passes, so this suits keys that each make one move.
pub fn press_at_once(tab: BrowserTab, keys: Str) {
  for key in keys.words() { tab.press(key) }
}

pub fn play_route(tab: BrowserTab, level: Level) { play_moves(tab, level.start, level.route) }

// Plays the words as `steps_in` reads them, and returns the dive as it is then.
pub fn play_words(tab: BrowserTab, level: Level, from: Dive, words: Str) -> Dive {
  course = course_through(level, from, steps_in(words))
  play_moves(tab, from, course.moves)
  course.end
}

pub fn open_after(code: Str, words: Str) -> BrowserTab {
  (tab, level) = (open_reef("/?reef={code}"), level_at(code))
  _ = play_words(tab, level, level.start, words)
  tab
}

// Plays moves by the arrow keys and the tray's buttons.
pub fn play_moves(tab: BrowserTab, from: Dive, moves: [Move]) {
  var dive = copy from
  for move in moves {
    dive.play(move)
    match move {
      :swim(direction) => tab.press(direction.name)
      :change(:swell(_, _)) => tab.click("Swell to {spell(dive.fish.word)}")
      :change(:shrink(_)) => tab.click("Shrink to {spell(dive.fish.word)}")
    }
  }
}
