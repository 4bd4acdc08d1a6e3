// Helpers for the page tests, which read the page and press its keys.
import test_tabs { BrowserTab, css, open_blank_tab, wait }
import ./dive { Dive, Move }
import ./level { Level }
import ./outings { course_through, goals_in, level_at }
import ./words { spell }

pub data WindowSize { width: Int, height: Int }

pub const upright_phone = WindowSize { width: 360, height: 640 }
pub const sideways_phone = WindowSize { width: 667, height: 320 }

// The camera of a calm page goes straight to its place, and nothing else in the picture moves.
pub fn open_reef(
  address: Str = "/",
  browser: Str = "tab",
  size: WindowSize? = none,
  has_touch: Bool = false,
  is_calm: Bool = false,
) -> BrowserTab {
  tab = open_blank_tab(browser: browser)
  if has_touch { tab.add_touch_screen() }
  if is_calm { tab.set_reduced_motion(true) }
  if size is some(window) { tab.resize(window.width, window.height) }
  load(tab, address)
  tab
}

// With few frames to paint, a test's waits are quick.
pub fn load(tab: BrowserTab, address: Str) {
  tab.visit(address)
  tab.set_frame_rate(4)
}

pub fn atlas_button(label: Str) -> Text { css(".atlas .name", text: label) }

pub fn choose_reef(tab: BrowserTab, label: Str) {
  tab.click("Reefs")
  tab.click(atlas_button(label))
}

pub fn trail(tab: BrowserTab) -> Text { tab.texts(css(".panel .trail li")).join(" ") }
pub fn status(tab: BrowserTab) -> Text { tab.texts(css(".tray [role=status]")).join("") }
pub fn tally(tab: BrowserTab) -> List<Text> { tab.texts(css(".tally dd")) }
pub fn is_helped(tab: BrowserTab) -> Bool { tab.texts(css(".helped")) == ["Helped"] }
pub fn is_sonar_on(tab: BrowserTab) -> Bool { tab.attribute("Sonar", "aria-pressed") == "true" }
pub fn offered(tab: BrowserTab) -> List<Text> { tab.texts(css(".offer .word")) }
pub fn whereabouts(tab: BrowserTab) -> Text? { tab.attribute(css("canvas"), "aria-label") }

pub fn word_and_changes(tab: BrowserTab) -> Text {
  "{tab.texts(css(".panel .trail li")).last() else "?"} {tally(tab)[0]}"
}

// Returns the label of the stars in a part of the page, or none if it has no stars.
pub fn stars_in(tab: BrowserTab, part: Str) -> Text? {
  row = css("{part} .stars")
  if tab.count(row) == 0 { none } else { tab.attribute(row, "aria-label") else panic("no label") }
}

pub fn card_stars(tab: BrowserTab) -> Text? { stars_in(tab, ".finish") }
pub fn card_badges(tab: BrowserTab) -> List<Text> { tab.texts(css(".finish .unaided")) }

// Returns a line of Sonar's, with its stars before its words.
pub fn sonar_line(tab: BrowserTab, part: Str) -> Text {
  words = tab.texts(css(part)).join("")
  if stars_in(tab, part) is some(stars) { "{stars}, {words}" } else { words }
}

pub fn sonar_reading(tab: BrowserTab) -> Text { sonar_line(tab, ".reading") }

// These keys take PLAN up the first reef's current, to where the T is in reach.
pub const up_first_current = "up right right right right up up"

// Each key is given time for the swim that it may start.
pub fn press_each(tab: BrowserTab, keys: Str) {
  for key in keys.words() {
    tab.press(key)
    wait(1s)
  }
}

// No time passes, so this suits keys that each make one move.
pub fn press_at_once(tab: BrowserTab, keys: Str) {
  for key in keys.words() { tab.press(key) }
}

pub fn play_route(tab: BrowserTab, level: Level) { play_moves(tab, level.start, level.route) }

pub fn finish_first_reef(tab: BrowserTab) { play_route(tab, level_at("1")) }

// Plays the words as `goals_in` reads them, and returns the dive as it is then.
pub fn play_words(tab: BrowserTab, level: Level, from: Dive, words: Str) -> Dive {
  course = course_through(level, from, goals_in(words))
  play_moves(tab, from, course.moves)
  course.end
}

pub fn open_after(code: Str, words: Str) -> BrowserTab {
  (tab, level) = (open_reef("/?reef={code}"), level_at(code))
  _ = play_words(tab, level, level.start, words)
  tab
}

// Plays moves by the arrow keys and the tray's buttons.
pub fn play_moves(tab: BrowserTab, from: Dive, moves: [Move]) {
  var dive = copy from
  for move in moves {
    dive.play(move)
    match move {
      :swim(direction) => tab.press(direction.name)
      :change(:swell(_, _)) => tab.click("Swell to {spell(dive.fish.word)}")
      :change(:shrink(_)) => tab.click("Shrink to {spell(dive.fish.word)}")
    }
  }
}
