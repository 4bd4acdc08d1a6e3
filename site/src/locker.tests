import json
import test_tabs { BrowserTab, css, role, wait }
import ./bookmark { forged }
import ./outings { level_at }
import ./player {
  card_stars, choose_reef, finish_first_reef, is_helped, load, open_reef, play_moves, play_route,
  press_each, status, tally, trail,
}

with test_tabs

fn is_untouched(tab: BrowserTab) -> Bool { tab.is_disabled("Restart") and tab.is_disabled("Undo") }

fn voyage_stars(tab: BrowserTab) -> Text {
  tab.click("Reefs")
  total = tab.texts(css(".atlas .total")).join("")
  tab.click("Close")
  total
}

// Returns the names on the Reefs dialog's buttons that match this selector.
fn reef_names(tab: BrowserTab, buttons: Str) -> List<Text> {
  tab.click("Reefs")
  names = tab.texts(css(".atlas {buttons} .name"))
  tab.click("Close")
  names
}

fn marked(tab: BrowserTab) -> List<Text> { reef_names(tab, "button:has(.under-way)") }
fn listed(tab: BrowserTab) -> List<Text> { reef_names(tab, ".unfinished") }

test "a reload brings back the dive, and Undo puts the letter where it began" {
  set_time_limit(120s)
  tab = open_reef()
  at_start = tab.screen()
  press_each(tab, "l")
  tab.reload()
  expect trail(tab) == "PAN PLAN" and tally(tab)[0] == "1"
  expect tab.texts(css(".chart .letters"))[2] == "no letters"
  tab.click("Undo")
  expect tab.screen() == at_start and is_untouched(tab)
  tab.reload()
  expect tab.screen() == at_start
}

test "Back, Forward and a new tab each find a reef's own dive" {
  set_time_limit(120s)
  tab = open_reef()
  press_each(tab, "l")
  choose_reef(tab, "2. Shell Game")
  press_each(tab, "b")
  tab.back()
  expect trail(tab) == "PAN PLAN"
  tab.forward()
  expect trail(tab) == "OAR BOAR"
  expect marked(tab) == ["1. A Letter More", "2. Shell Game"] and listed(tab) == []
  tab.close()
  expect trail(open_reef("/")) == "PAN PLAN"
}

test "a Restart is kept, and can still be undone" {
  set_time_limit(120s)
  tab = open_reef()
  press_each(tab, "l")
  tab.click("Restart")
  tab.reload()
  expect trail(tab) == "PAN" and tally(tab)[0] == "0" and marked(tab) == []
  tab.click("Undo")
  expect trail(tab) == "PAN PLAN" and tally(tab)[0] == "1"
  expect marked(tab) == ["1. A Letter More"]
}

test "the pearl and the changes are kept, until the fish gets out" {
  set_time_limit(120s)
  tab = open_reef()
  press_each(tab, "n n")
  level = level_at("1")
  var dive = copy level.start, played = 0
  while not dive.has_pearl {
    dive.play(level.route[played])
    played += 1
  }

  play_moves(tab, level.start, level.route[..played])
  tab.reload()
  expect tally(tab) == ["4", "4", "Found"] and trail(tab) == "PAN PA PAN PLAN PLANT"
  play_moves(tab, dive, level.route[played..])
  expect card_stars(tab) == "2 of 3 stars"
  tab.reload()
  expect trail(tab) == "PAN" and is_untouched(tab) and voyage_stars(tab) == "2 of 36 stars"
  expect marked(tab) == []
}

test "a finished dive is kept again after Undo, or behind a new start" {
  set_time_limit(120s)
  tab = open_reef()
  finish_first_reef(tab)
  wait(1s)
  tab.click("Swim it again")
  tab.reload()
  expect trail(tab) == "PAN" and tab.is_disabled("Restart")
  tab.click("Undo")
  expect tab.count(css(".finish")) == 1 and is_untouched(open_reef("/?reef=1"))
  tab.press("backspace")
  tab.reload()
  expect trail(tab) == "PAN PLAN PLANT PANT" and voyage_stars(tab) == "3 of 36 stars"
}

test "a hint, a remark and the rest of a swim aren't kept" {
  set_time_limit(120s)
  tab = open_reef()
  press_each(tab, "n up right right right right")
  outlook = status(tab)
  tab.press(each("?", "z", "l"))
  tab.reload()
  wait(1s)
  expect trail(tab) == "PAN PA" and status(tab) == outlook
}

test "help is kept with the dive, and only Restart begins one without it" {
  set_time_limit(120s)
  tab = open_reef()
  press_each(tab, "l")
  expect not is_helped(tab)
  press_each(tab, "? backspace")
  tab.reload()
  expect is_helped(tab) and tab.is_disabled("Undo") and marked(tab) == []
  tab.click("Restart")
  tab.reload()
  expect not is_helped(tab) and tab.is_disabled("Restart")
  tab.click("Undo")
  tab.reload()
  expect is_helped(tab) and trail(tab) == "PAN"
  choose_reef(tab, "2. Shell Game")
  expect not is_helped(tab)
}

test "tabs on different reefs each keep their dive" {
  set_time_limit(120s)
  (one, other) = (open_reef("/?reef=1"), open_reef("/?reef=2"))
  one.press("l")
  other.press("b")
  one.press("l")
  one.reload()
  other.reload()
  expect trail(one) == "PAN PLAN PAN" and trail(other) == "OAR BOAR"
}

test "a dive that the rules couldn't have led to is ignored, and the stars stay" {
  set_time_limit(120s)
  tab = open_reef()
  finish_first_reef(tab)
  load(tab, "/?reef=2")
  press_each(tab, "b")
  saved = tab.stored(:local, "dive/2") else panic("it was kept")
  steps = json.parse(saved).at("steps").text()
  d = level_at("2").start.loose.first_where(tile => tile.letter == 'D') else panic("it has one")
  cheat = "{steps} D,{d.cell.column},{d.cell.row},4"
  tab.store(:local, "dive/2", forged("2", steps))
  tab.reload()
  expect trail(tab) == "OAR BOAR"

  tab.store(:local, "dive/2", each(saved.replace(steps, cheat), forged("2", cheat), saved[..20]))
  tab.reload()
  expect trail(tab) == "OAR" and is_untouched(tab) and voyage_stars(tab) == "3 of 36 stars"
  expect marked(tab) == []
}

test "with the storage full the game plays on, and an older dive doesn't come back" {
  set_time_limit(120s)
  tab = open_reef()
  finish_first_reef(tab)
  load(tab, "/?reef=2")
  press_each(tab, "b")
  tab.set_storage_full(true)
  press_each(tab, "b")
  expect trail(tab) == "OAR BOAR OAR" and tab.count(role(:alert)) == 0
  tab.reload()
  expect is_untouched(tab)
  play_route(tab, level_at("2"))
  expect status(tab) == "You've reached the open sea!"
  expect tab.stored(:local, "logbook") == `{"best":{"1":3}}`
}

// The fish makes the first change of the reef's route. This returns its words.
fn play_a_little(tab: BrowserTab, code: Str) -> Text {
  load(tab, "/?reef={code}")
  level = level_at(code)
  first_change = level.route.find_where(move => move is :change(_)) else panic("par isn't 0")
  play_moves(tab, level.start, level.route[..first_change + 1])
  expect tally(tab)[0] == "1"
  trail(tab)
}

test "the voyage's dives are kept, and those of the twenty other reefs that were played last" {
  set_time_limit(300s)
  tab = open_reef()
  press_each(tab, "l")
  var trails = List<Text>()
  for seed in 1..=21 { trails.push(play_a_little(tab, "shallow-{seed}")) }
  load(tab, "/?reef=shallow-22")
  latest_first = List.filled_by(20, i => "Shallow reef {21 - i}")
  expect listed(tab) == latest_first

  for seed in 2..=21 {
    load(tab, "/?reef=shallow-{seed}")
    expect trail(tab) == trails[seed - 1]
  }

  load(tab, "/?reef=1")
  expect trail(tab) == "PAN PLAN"
  load(tab, "/?reef=shallow-1")
  expect is_untouched(tab) and listed(tab) == latest_first
}

fn kept_codes(tab: BrowserTab) -> List<Text> {
  tab.stored_keys(:local).filter_map(key => key.strip_prefix("dive/").map(code => "{code}"))
}

test "playing an old dive saves it from being dropped, and a damaged one pushes none out" {
  set_time_limit(120s)
  tab = open_reef()
  _ = play_a_little(tab, "shallow-1")
  tab.store(:local, "dive/deep-0", "damaged")
  tab.store(:local, "dive/deep-02", forged("deep-2", "u", turn: 99))
  for seed in 2..=20 {
    tab.store(:local, "dive/deep-{seed}", forged("deep-{seed}", "u", turn: seed))
  }

  before = kept_codes(tab)
  tab.click("Restart")
  load(tab, "/?reef=3")
  press_each(tab, "up")
  expect kept_codes(tab) == (before + ["3"]).sorted()

  _ = play_a_little(tab, "2027-03-01")
  expect kept_codes(tab) == (before + ["3", "2027-03-01"]).filter(code => code != "deep-2").sorted()
}

test "Reefs lists the far reefs that are under way by when they were played, and opens them" {
  set_time_limit(120s)
  tab = open_reef()
  words = play_a_little(tab, "shallow-1")
  _ = play_a_little(tab, "2027-03-01")
  _ = play_a_little(tab, "shallow-2")
  expect listed(tab) == ["Shallow reef 2", "Reef of 2027-03-01", "Shallow reef 1"]
  choose_reef(tab, "Shallow reef 1")
  expect trail(tab) == words and listed(tab)[0] == "Shallow reef 2"
  tab.click("Restart")
  expect marked(tab) == ["Today's reef", "Shallow reef 2", "Reef of 2027-03-01"]
  tab.click("Undo")
  expect listed(tab) == ["Shallow reef 1", "Shallow reef 2", "Reef of 2027-03-01"]
}

test "each hint counts as playing its reef" {
  set_time_limit(120s)
  tab = open_reef()
  for seed in 1..=2 {
    _ = play_a_little(tab, "shallow-{seed}")
    tab.press("?")
  }

  choose_reef(tab, "Shallow reef 1")
  tab.press("?")
  expect listed(tab) == ["Shallow reef 1", "Shallow reef 2"]
}

test "an open Reefs dialog follows another tab's play, and a swim alone is under way" {
  set_time_limit(120s)
  (tab, other) = (open_reef(), open_reef("/?reef=2"))
  tab.click("Reefs")
  other.press("up")
  expect tab.texts(css(".atlas .under-way")) == ["Under way"]
  other.press("down")
  expect tab.texts(css(".atlas .under-way")) == []
}

// The fish drops its N and swallows it again, over and over.
fn open_long_dive(changes: Int, undo_count: Int) -> BrowserTab {
  tab = open_reef()
  tab.store(:local, "dive/1", none)
  tab.reload()
  for key in ["n", "n"] { tab.press(key) }
  saved = tab.stored(:local, "dive/1") else panic("it was kept")
  steps = "{json.parse(saved).at("steps").text()} ".repeat(changes / 2)
  tab.store(:local, "dive/1", forged("1", steps, undo_count))
  tab.reload()
  tab
}

test "a dive's words are all listed, on either side of the end of a page" {
  set_time_limit(120s)
  tab = open_long_dive(98, 98)
  for changes in 99..=101 {
    tab.press("n")
    words = List.filled_by(changes + 1, i => if i % 2 == 0 { "PAN" } else { "PA" })
    expect trail(tab) == words.join(" ") and tally(tab)[0] == "{changes}"
  }

  for _ in 0..3 { tab.press("backspace") }
  expect trail(tab) == "PAN{" PA PAN".repeat(49)}"
}

// If each of Undo's dives had its own list of words, they'd take over 50 MB, and seconds to make.
test "a dive of ten thousand changes opens and plays on, without copying its words" {
  set_time_limit(300s)
  without_undo = open_long_dive(10_000, 0).memory()
  tab = open_long_dive(10_000, 1000)
  expect tally(tab)[0] == "10000" and tab.count(css(".trail li")) == 10_001
  expect tab.memory() - without_undo < 3_000_000
  tab.press("l")
  tab.reload()
  expect tally(tab)[0] == "10001"
  for _ in 0..3 { tab.press("backspace") }
  expect tally(tab)[0] == "9998"
}

// This is how many characters Chromium lets a site keep, in its keys and values together.
const quota = 5 * 1024 * 1024

// The dive is longer than all that finishing saves, which includes a note of Stet's own.
test "a dive doesn't take the room that a star or a badge needs" {
  set_time_limit(120s)
  tab = open_reef("/?reef=2")
  for _ in 0..21 { tab.press("b") }
  used = tab.stored_keys(:local).sum(key => key.size + (tab.stored(:local, key) else "").size)
  tab.store(:local, "dive/2", none)
  tab.reload()

  // That leaves room for the dive and three characters more.
  tab.store(:local, "x", "x".repeat(quota - used - 4))
  for _ in 0..21 { tab.press("b") }
  load(tab, "/?reef=1")
  finish_first_reef(tab)
  expect tab.stored(:local, "logbook") == `{"best":{"1":3}}`
  expect tab.stored(:local, "badges") == `{"codes":["1"]}`
}
