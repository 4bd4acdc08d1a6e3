import json
import test_tabs { BrowserTab, becomes_true, css, wait }
import ./bookmark { Bookmark, forged }
import ./journey { Journey }
import ./hints { hint_for, hinted_course }
import ./level { Level }
import ./outings { cave_of, level_at }
import ./player {
  card_badges, card_stars, choose_reef, finish_first_reef, is_helped, is_sonar_on, open_after,
  open_reef, play_moves, play_route, play_words, press_at_once, press_each, sonar_line,
  sonar_reading, status, tally, trail,
}
import ./wording { hint_text }

with test_tabs

fn way_back(tab: BrowserTab) -> Text {
  expect tab.count("Turn back") == tab.count(css(".way-back"))
  sonar_line(tab, ".way-back")
}

// Does as each hint says, and returns the stars on the card and the changes that were made.
fn follow_hints(tab: BrowserTab, level: Level, take dive: Dive) -> Text {
  while not dive.is_free() {
    tab.press("?")
    gate = cave_of(level, dive).gate
    expect status(tab) == hint_text(hint_for(dive, level.caves), gate)
    course = hinted_course(level, dive) else panic("there's a way")
    play_moves(tab, dive, course.moves)
    dive = course.end
  }

  wait(1s)
  "{card_stars(tab) else "no card"}, {tally(tab)[0]}"
}

test "Sonar follows each change and Undo, in a region that a screen reader hears" {
  set_time_limit(120s)
  tab = open_reef()
  expect tab.attribute(css(".sonar"), "aria-live") == "polite" and sonar_reading(tab) == ""
  tab.click("Sonar")
  expect sonar_reading(tab) == "3 of 3 stars, 4 changes to go"
    and is_sonar_on(tab)
    and is_helped(tab)
  expect trail(tab) == "PAN" and tab.is_disabled("Undo")
  tab.press("l")
  expect sonar_reading(tab) == "3 of 3 stars, 3 changes to go"
  tab.press("l")
  expect sonar_reading(tab) == "2 of 3 stars, 4 changes to go"
  press_each(tab, "backspace backspace")
  expect sonar_reading(tab) == "3 of 3 stars, 4 changes to go"
  tab.press(".")
  expect sonar_reading(tab) == "" and not is_sonar_on(tab) and is_helped(tab)
}

test "Sonar counts on turning back for the pearl, and the hints do so" {
  set_time_limit(120s)
  (tab, level) = (open_reef(), level_at("1"))
  tab.press(".")
  dive = play_words(tab, level, level.start, "PLAN up PLANT up")
  tab.press("?")
  expect sonar_reading(tab) == "3 of 3 stars, 2 changes to go"
  expect status(tab) == "Hint: swim back down a cave."
  expect follow_hints(tab, level, dive) == "3 of 3 stars, 4"
}

test "a climb alone can change the reading, which the hints then keep to" {
  set_time_limit(120s)
  (tab, level) = (open_reef("/?reef=3"), level_at("3"))
  tab.press(".")
  dive = play_words(tab, level, level.start, "HEAR up")
  expect sonar_reading(tab) == "2 of 3 stars, 7 changes to go"
  expect way_back(tab) == "3 of 3 stars, 1 Undo to EAR for"
  expect follow_hints(tab, level, dive) == "2 of 3 stars, 8"
}

test "Sonar follows a sweep, and says when there's no way" {
  set_time_limit(120s)
  tab = open_after("1", "PLAN up PAN")
  tab.press(".")
  expect sonar_reading(tab) == "2 of 3 stars, 4 changes to go"
  tab.press("down")
  expect sonar_reading(tab) == "No way straight up"
}

test "Sonar is off whenever a reef opens, and after Restart" {
  set_time_limit(120s)
  tab = open_reef()
  press_each(tab, "l .")
  tab.click("Restart")
  expect not is_sonar_on(tab) and sonar_reading(tab) == "" and not is_helped(tab)
  tab.click("Undo")
  expect not is_sonar_on(tab) and is_helped(tab)
  tab.press(".")
  choose_reef(tab, "2. Shell Game")
  expect not is_sonar_on(tab) and sonar_reading(tab) == "" and not is_helped(tab)
  tab.press(".")
  expect sonar_reading(tab) == "3 of 3 stars, 5 changes to go"
  tab.back()
  expect not is_sonar_on(tab) and trail(tab) == "PAN PLAN"
}

test "in the open sea Sonar shows nothing, and can't be switched on" {
  set_time_limit(120s)
  (tab, was_on) = (open_reef(), each(true, false))
  if was_on { tab.press(".") }
  finish_first_reef(tab)
  press_each(tab, ".")
  expect sonar_reading(tab) == "" and tab.is_disabled("Sonar") and is_helped(tab) == was_on
  expect card_badges(tab).size == (if was_on { 0 } else { 1 })
  tab.press("backspace")
  expect sonar_reading(tab) == (if was_on { "3 of 3 stars, 1 change to go" } else { "" })
}

test "Sonar and hints change neither the fish, the letters, the changes nor the stars" {
  set_time_limit(120s)
  (tab, level) = (open_reef(), level_at("1"))
  tab.store(:local, "logbook", `{"best":{"1":2}}`)
  _ = play_words(tab, level, level.start, "PLAN up PLANT up PANT")
  before = dive_and_stars(tab)
  for key in [".", "?", ".", "?"] {
    press_each(tab, key)
    expect dive_and_stars(tab) == before
  }
}

// The saved steps say exactly where the fish and each letter are.
fn dive_and_stars(tab: BrowserTab) -> (List<Text>, Text, Text?) {
  saved = tab.stored(:local, "dive/1") else panic("it was kept")
  (
    tab.texts(css(".tally dd, .chart .letters, .trail li, .offer")),
    "{json.parse(saved).at("steps").text()}",
    tab.stored(:local, "logbook"),
  )
}

test "switching Sonar on lets a swim go on" {
  set_time_limit(120s)
  tab = open_reef()
  press_at_once(tab, "n up right right right right l .")
  expect trail(tab) == "PAN PA"
  wait(1s)
  expect trail(tab) == "PAN PA PAL"
}

test "Sonar without a move is help, which Restart leaves behind and Undo brings back" {
  set_time_limit(120s)
  tab = open_reef("/?reef=2")
  press_each(tab, each(". .", "."))
  tab.reload()
  expect is_helped(tab) and not is_sonar_on(tab) and tab.is_enabled("Restart")
  tab.click("Reefs")
  expect tab.count(css(".under-way")) == 0
  tab.click("Close")
  tab.click("Restart")
  expect not is_helped(tab)
  tab.click("Undo")
  expect is_helped(tab)
  play_route(tab, level_at("2"))
  wait(1s)
  expect card_stars(tab) == "3 of 3 stars" and tab.count(css(".unaided")) == 0
  tab.click("Reefs")
  expect tab.texts(css(".atlas .badges")) == ["0 of 12 unaided"]
}

test "Turn back is offered with fewer than three stars, and goes once it's taken" {
  set_time_limit(120s)
  tab = open_reef()
  press_each(tab, ". l shift+backspace")
  expect way_back(tab) == "" and trail(tab) == "PAN PLAN"
  tab.press("l")
  expect way_back(tab) == "3 of 3 stars, 1 Undo to PLAN for"
  if each(true, false) { tab.click("Turn back") } else { tab.press("shift+backspace") }
  expect trail(tab) == "PAN PLAN" and tally(tab)[0] == "1" and way_back(tab) == ""
  tab.reload()
  expect trail(tab) == "PAN PLAN"
}

test "there's no offer while Sonar is off, and its keys do nothing" {
  set_time_limit(120s)
  tab = open_reef()
  press_each(tab, each("l l shift+backspace", ". l l . shift+backspace"))
  expect way_back(tab) == "" and trail(tab) == "PAN PLAN PAN"
}

test "Turn back can go to a point whose best way turns back for the pearl" {
  set_time_limit(120s)
  (tab, level) = (open_reef(), level_at("1"))
  tab.press(".")
  _ = play_words(tab, level, level.start, "PLAN up PLANT up PANT")
  expect sonar_reading(tab) == "1 of 3 stars, 1 change to go"
  expect way_back(tab) == "3 of 3 stars, 1 Undo to PLANT for"
}

test "Turn back can go to a point that's just at par" {
  set_time_limit(120s)
  (tab, level) = (open_reef(), level_at("1"))
  tab.press(".")
  _ = play_words(tab, level, level.start, "PLAN up PLANT pearl up PANT ANT PANT")
  expect sonar_reading(tab) == "2 of 3 stars, 1 change to go"
  expect way_back(tab) == "3 of 3 stars, 1 Undo to ANT for"
}

// This has no way, and then an offer at the point that its first offer leads to.
fn lost_on_reef_7() -> BrowserTab {
  reloaded_with_sonar(open_after("7", "WHET WHEAT up WHET WET up WENT"))
}

// The only way out of here begins by swimming back down, and needs an added word.
fn astray_on_reef_9() -> BrowserTab {
  reloaded_with_sonar(open_after("9", "WINDY pearl WIND WIN IN up INK RINK DRINK up RINK INK up"))
}

fn reloaded_with_sonar(tab: BrowserTab) -> BrowserTab {
  tab.reload()
  tab.press(".")
  tab
}

test "each Turn back goes to the latest point with more stars, after a reload too" {
  set_time_limit(120s)
  tab = lost_on_reef_7()
  expect sonar_reading(tab) == "No way straight up"
    and way_back(tab) == "2 of 3 stars, 1 Undo to WET for"
  tab.click("Turn back")
  expect tally(tab)[0] == "4" and sonar_reading(tab) == "2 of 3 stars, 8 changes to go"
  expect way_back(tab) == "3 of 3 stars, 2 Undos to WHEAT for"
  tab.click("Turn back")
  expect tally(tab) == ["2", "8", "Needs F"]
    and sonar_reading(tab) == "3 of 3 stars, 6 changes to go"
  expect way_back(tab) == ""
}

test "Sonar and the hints count on an added word that makes a better way" {
  set_time_limit(120s)
  (tab, level) = (open_reef("/?reef=9"), level_at("9"))
  dive = play_words(tab, level, level.start, "WINDY pearl WIND WIN IN up KIN KIND KID")
  press_each(tab, ". ?")
  expect sonar_reading(tab) == "2 of 3 stars, 9 changes to go" and status(tab) == "Hint: make ID."
  expect follow_hints(tab, level, dive) == "2 of 3 stars, 16"
}

test "Sonar and the hints count on an added word that beats par on an uncharted reef" {
  set_time_limit(120s)
  (tab, level) = (open_reef("/?reef=shallow-6000"), level_at("shallow-6000"))
  tab.press(".")
  expect tally(tab)[1] == "8" and sonar_reading(tab) == "3 of 3 stars, 6 changes to go"
  expect follow_hints(tab, level, level.start) == "3 of 3 stars, 6"
}

test "an added word gives a way where there was none, so Turn back goes farther" {
  set_time_limit(120s)
  tab = astray_on_reef_9()
  expect sonar_reading(tab) == "2 of 3 stars, 9 changes to go"
  expect way_back(tab) == "3 of 3 stars, 5 Undos to IN for"
  tab.press("?")
  expect status(tab) == "Hint: swim back down a cave."
  tab.click("Turn back")
  expect tally(tab) == ["4", "12", "Found"]
    and sonar_reading(tab) == "3 of 3 stars, 8 changes to go"
  expect way_back(tab) == ""
}

// This leaves out the save's turn, which goes up with each Undo.
fn kept_dive(tab: BrowserTab, code: Str) -> Journey {
  saved = tab.stored(:local, "dive/{code}") else panic("it was kept")
  Bookmark.read(saved, code)?.resume(level_at(code).start) else panic("it's sound")
}

test "Turn back leaves the page and the kept dive just as that many Undos do" {
  set_time_limit(120s)
  tab = astray_on_reef_9()
  before = tab.stored(:local, "dive/9")
  press_each(tab, "? shift+backspace")
  turned = (tab.screen(), kept_dive(tab, "9"))
  tab.store(:local, "dive/9", before)
  tab.reload()
  press_each(tab, ". ? " + "backspace ".repeat(5))
  expect (tab.screen(), kept_dive(tab, "9")) == turned
}

test "holding the keys turns back once, even if Shift is let go first" {
  set_time_limit(120s)
  tab = lost_on_reef_7()
  for key in ["shift", "backspace"] { tab.key_down(key) }
  wait(1s)
  tab.key_repeat("backspace")
  tab.key_up("shift")
  tab.key_repeat("backspace")
  tab.key_up("backspace")
  expect tally(tab)[0] == "4"
  tab.press("backspace")
  expect tally(tab)[0] == "3"
}

test "holding Enter on the button turns back once" {
  set_time_limit(120s)
  tab = lost_on_reef_7()
  tab.focus("Turn back")
  tab.key_down("enter")
  wait(1s)
  tab.key_repeat("enter")
  expect tally(tab)[0] == "4"
}

// The fish drops its N and swallows it again, so the last point with three stars is the start.
test "Turn back reaches as far as Undo does, and no farther" {
  set_time_limit(120s)
  tab = open_reef()
  press_each(tab, "n n")
  saved = tab.stored(:local, "dive/1") else panic("it was kept")
  steps = "{json.parse(saved).at("steps").text()} ".repeat(500)
  tab.store(:local, "dive/1", forged("1", steps, undo_count: 1000))
  tab.reload()
  tab.press(".")
  expect becomes_true(1s, () => way_back(tab) == "3 of 3 stars, 1,000 Undos to PAN for")
  tab.press("n")
  wait(1s)
  expect sonar_reading(tab) == "2 of 3 stars, 5 changes to go" and way_back(tab) == ""
  tab.press("shift+backspace")
  expect tally(tab)[0] == "1001"
}
