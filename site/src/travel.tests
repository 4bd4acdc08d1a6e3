import test_tabs { BrowserTab, css, open_blank_tab, wait }
import ./outings { course_through, level_at }
import ./player {
  atlas_button, card_stars, choose_reef, finish_first_reef, load, open_reef, play_moves, play_route,
  press_each, tally, trail, word_and_changes,
}
import ./voyage { chapters }

with test_tabs

fn title(tab: BrowserTab) -> Text { tab.texts(css(".reef-name h2")).join("") }

test "par with the pearl wins three stars, and Next reef goes on" {
  set_time_limit(120s)
  tab = open_reef()
  expect tab.address() == "/?reef=1"
  finish_first_reef(tab)
  wait(1s)
  expect card_stars(tab) == "3 of 3 stars"
  expect tab.texts(css(".finish ul li")) == [
    "Done: Out of the reef in 4 changes",
    "Done: Pearl found",
    "Done: With the pearl, in 4 changes or fewer",
  ]
  expect tab.texts(css(".finish .trail li")) == ["PAN", "PLAN", "PLANT", "PANT", "ANT"]

  tab.press("enter")
  expect title(tab) == "Shell Game" and trail(tab) == "OAR" and tab.is_disabled("Undo")
  tab.back()
  expect title(tab) == "A Letter More" and trail(tab) == "PAN"
}

test "a slower dive wins fewer stars, and doesn't replace a better score" {
  set_time_limit(120s)
  tab = open_reef()
  finish_first_reef(tab)
  wait(1s)
  tab.click("Swim it again")
  press_each(tab, "l l")
  tab.press("backspace")
  tab.press("backspace")
  press_each(tab, "n n")
  finish_first_reef(tab)
  wait(1s)
  expect card_stars(tab) == "2 of 3 stars"
  expect tab.texts(css(".finish ul li"))[2] == "Missed: With the pearl, in 4 changes or fewer"
  tab.click("Reefs")
  expect tab.texts(css(".atlas .total")) == ["3 of 36 stars"]
}

test "leaving the pearl behind wins one star, which the atlas shows on that reef alone" {
  set_time_limit(120s)
  tab = open_reef("/?reef=2")
  plan = chapters[1].plan
  ascent = plan.solve(needs_pearl: false) else panic("it has a way out")
  level = level_at("2")
  play_moves(tab, level.start, course_through(level, level.start, ascent.goals).moves)
  wait(1s)
  expect card_stars(tab) == "1 of 3 stars"
  expect tab.texts(css(".finish ul li"))[..2]
    == ["Done: Out of the reef in 3 changes", "Missed: Pearl left behind"]
  tab.click("Reefs")
  expect tab.texts(css(".atlas .total")) == ["1 of 36 stars"]
  expect tab.count(css(".atlas .won")) == 1 and tab.count(css(".atlas [aria-current] .won")) == 1
}

test "a returning player picks up at the first reef that they haven't finished" {
  set_time_limit(120s)
  tab = open_reef()
  finish_first_reef(tab)
  tab.reload()
  expect title(tab) == "A Letter More"
  tab.visit("/")
  expect title(tab) == "Shell Game"
}

test "two tabs each keep what they win" {
  set_time_limit(120s)
  (one, other) = (open_reef("/?reef=1"), open_reef("/?reef=2"))
  finish_first_reef(one)
  play_route(other, level_at("2"))
  one.click("Reefs")
  expect one.texts(css(".atlas .total")) == ["6 of 36 stars"]
}

test "a bad address, or a spoiled logbook, opens the first reef" {
  set_time_limit(120s)
  tab = open_blank_tab()
  tab.store(:local, "logbook", `{"best": {"1": 99}}`)
  tab.visit("/?reef=atlantis")
  expect title(tab) == "A Letter More" and tab.address() == "/?reef=1"
}

test "the atlas opens any reef, and choosing this one again loses nothing" {
  set_time_limit(120s)
  tab = open_reef()
  press_each(tab, "l")
  tab.click("Reefs")
  tab.press("p")
  tab.click(atlas_button("1. A Letter More"))
  expect trail(tab) == "PAN PLAN"
  choose_reef(tab, "12. Blue Planet")
  expect title(tab) == "Blue Planet" and tally(tab) == ["0", "19", "Needs D"]
  choose_reef(tab, "Today's reef")
  expect tab.address() == "/?reef=2027-03-01"
  tab.click("Reefs")
  tab.click("New shallow reef")
  expect title(tab).starts_with("Shallow reef") and tab.count(css(".chart .gate")) == 3
}

test "the page grows the same reef from a link as the tests do, and its route can be played" {
  set_time_limit(120s)
  tab = open_reef("/?reef=deep-2027")
  play_route(tab, level_at("deep-2027"))
  wait(1s)
  expect card_stars(tab) == "3 of 3 stars"
}

test "today's reef goes by the player's own calendar, and shows the stars saved under its date" {
  set_time_limit(120s)
  tab = open_blank_tab()

  // It's 09:00 on March 1st in UTC, so it's still February in Honolulu.
  tab.set_time_zone("Pacific/Honolulu")
  tab.store(:local, "logbook", `{"best": {"1": 3, "2027-02-28": 2, "2027-03-01": 1}}`)
  load(tab, "/")
  expect title(tab) == "Shell Game"
  choose_reef(tab, "Today's reef")
  expect tab.address() == "/?reef=2027-02-28" and title(tab) == "Reef of 2027-02-28"
  tab.click("Reefs")
  expect tab.count(css(".atlas [aria-current] .won")) == 2
}

test "a dive that's over par is saved as two stars, which Undo doesn't take away" {
  set_time_limit(120s)
  tab = open_reef()
  press_each(tab, "n n")
  finish_first_reef(tab)
  expect tally(tab) == ["6", "4", "Found"]
  tab.press("backspace")
  expect tally(tab) == ["5", "4", "Found"] and tab.count(css(".finish")) == 0
  tab.reload()
  tab.click("Reefs")
  expect tab.texts(css(".atlas .total")) == ["2 of 36 stars"]
}

test "a player who has finished the voyage starts at today's reef" {
  set_time_limit(120s)
  tab = open_blank_tab()
  best = List.filled_by(12, i => "\"{i + 1}\": 1").join(", ")
  tab.store(:local, "logbook", "\{\"best\": \{{best}}}")
  tab.visit("/")
  expect tab.address() == "/?reef=2027-03-01"
}

test "an uncharted reef's stars are saved under its code, and the next reef is as deep" {
  set_time_limit(120s)
  tab = open_reef("/?reef=shallow-0")
  play_route(tab, level_at("shallow-0"))
  expect tab.stored(:local, "logbook") == `{"best":{"shallow-0":3}}`
  tab.click("Next reef")
  expect title(tab).starts_with("Shallow reef") and title(tab) != "Shallow reef 0"
}

test "Next reef goes on to a deep reef, after the voyage's last or a daily one" {
  set_time_limit(120s)
  code = each("12", "2027-01-08")
  tab = open_reef("/?reef={code}")
  play_route(tab, level_at(code))
  tab.click("Next reef")
  expect title(tab).starts_with("Deep reef ") and tab.is_visible("Uncharted waters")
  expect tab.count(css(".chart .gate")) == 4
}

test "an address with leading zeros opens the same reef, and the same kept dive" {
  set_time_limit(120s)
  tab = open_reef()
  press_each(tab, "l")
  load(tab, "/?reef=001")
  expect trail(tab) == "PAN PLAN"
  press_each(tab, "l")
  load(tab, "/?reef=1")
  expect word_and_changes(tab) == "PAN 2"

  load(tab, "/?reef=deep-74")
  press_each(tab, "r")
  tab.click("Swell to DRIVE")
  load(tab, "/?reef=deep-0074")
  expect title(tab) == "Deep reef 74" and word_and_changes(tab) == "DRIVE 1"
}

fn headline(tab: BrowserTab) -> Text { tab.texts(css(".finish h2")).join("") }

test "finishing the last reef alone doesn't complete the voyage" {
  set_time_limit(120s)
  tab = open_reef("/?reef=12")
  play_route(tab, level_at("12"))
  wait(1s)
  expect headline(tab) == "Open sea!"
}

test "the voyage is called complete only when every one of its reefs has a star" {
  set_time_limit(120s)
  tab = open_reef("/?reef=12")
  play_route(tab, level_at("12"))

  // There's no reef 0, so that leaves none out.
  for skipped in 0..12 {
    codes = List.filled_by(12, i => if i + 1 == skipped { "deep-7" } else { "{i + 1}" })
    best = codes.map(code => "\"{code}\": 1").join(", ")
    tab.store(:local, "logbook", "\{\"best\": \{{best}}}")
    wait(1s)
    expect headline(tab) == if skipped == 0 { "The voyage is complete!" } else { "Open sea!" }
  }
}
