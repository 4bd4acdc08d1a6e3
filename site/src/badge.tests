// When the page shows "Unaided" and "Helped", and which badges it saves.
import test_tabs { BrowserTab, css, open_blank_tab, wait }
import ./outings { level_at }
import ./player {
  card_badges, card_stars, finish_first_reef, is_helped, load, open_reef, play_route, play_words,
  press_each, tally, trail, word_and_changes,
}

with test_tabs

// Returns the Reefs dialog's count of badges, and then the reefs that have one.
fn atlas_badges(tab: BrowserTab) -> List<Text> {
  tab.click("Reefs")
  shown = tab.texts(css(".atlas .badges, .atlas button:has(.unaided) .name"))
  tab.click("Close")
  shown
}

test "only three stars without help earn a badge, which is then never lost" {
  set_time_limit(120s)
  tab = open_reef()
  press_each(tab, "l ? backspace")
  tab.reload()
  expect is_helped(tab)
  finish_first_reef(tab)
  wait(1s)
  expect card_stars(tab) == "3 of 3 stars" and card_badges(tab) == []
  expect atlas_badges(tab) == ["0 of 12 unaided"]

  tab.click("Swim it again")
  finish_first_reef(tab)
  wait(1s)
  expect card_badges(tab) == ["Unaided"]
  expect atlas_badges(tab) == ["1 of 12 unaided", "1. A Letter More"]

  tab.click("Swim it again")
  tab.click("Hint")
  finish_first_reef(tab)
  wait(1s)
  expect card_stars(tab) == "3 of 3 stars" and card_badges(tab) == []
  tab.reload()
  expect atlas_badges(tab) == ["1 of 12 unaided", "1. A Letter More"]
}

test "two stars without help earn no badge" {
  set_time_limit(120s)
  tab = open_reef()
  press_each(tab, "n n")
  finish_first_reef(tab)
  wait(1s)
  expect card_stars(tab) == "2 of 3 stars" and card_badges(tab) == [] and not is_helped(tab)
  expect atlas_badges(tab) == ["0 of 12 unaided"]
}

test "two tabs each keep their badge, even if an older game then saves its stars" {
  set_time_limit(120s)
  (one, other) = (open_reef("/?reef=1"), open_reef("/?reef=2"))
  finish_first_reef(one)
  play_route(other, level_at("2"))
  one.store(:local, "logbook", `{"best":{"1":3,"2":3,"3":3}}`)
  one.reload()
  expect atlas_badges(one) == ["2 of 12 unaided", "1. A Letter More", "2. Shell Game"]
}

test "stars from before there were badges earn none, and a dive from then counts as helped" {
  set_time_limit(120s)
  tab = open_blank_tab()
  tab.store(:local, "logbook", `{"best":{"1":3}}`)
  tab.store(
    :local,
    "dive/2",
    `{"turn":1,"is_under_way":true,"steps":"B,10,5,0","undo_count":1,"checksum":2785955802}`,
  )
  load(tab, "/?reef=2")
  expect trail(tab) == "OAR BOAR" and is_helped(tab)
  expect atlas_badges(tab) == ["0 of 12 unaided"]
  tab.click("Undo")
  expect trail(tab) == "OAR" and is_helped(tab)
  tab.click("Reefs")
  expect tab.texts(css(".atlas .total")) == ["3 of 36 stars"]
}

test "a card keeps its badge when Undo comes back to it from a hint, but the reef is helped" {
  set_time_limit(120s)
  (tab, level) = (open_reef(), level_at("1"))
  dive = play_words(tab, level, level.start, "PLAN up PLANT pearl up PANT")
  _ = play_words(tab, level, dive, "ANT up")
  wait(1s)

  // The second time round, the Restart is of a dive that the hint has already reached.
  for keys in ["?", ""] {
    tab.press_in("Swim it again", "enter")
    press_each(tab, keys)
    tab.reload()
    tab.click("Undo")
    wait(1s)
    expect card_stars(tab) == "3 of 3 stars" and card_badges(tab) == ["Unaided"]
    expect not is_helped(tab)
  }

  tab.click("Undo")
  expect trail(tab) == "PAN PLAN PLANT PANT" and tally(tab)[0] == "3" and is_helped(tab)
  _ = play_words(tab, level, dive, "ANT up")
  wait(1s)
  expect card_stars(tab) == "3 of 3 stars" and card_badges(tab) == [] and is_helped(tab)
  expect atlas_badges(tab) == ["1 of 12 unaided", "1. A Letter More"]
}

// A finish from before there were badges, with a Restart after it, was saved again like this.
test "a card that Undo comes back to from help shows no badge that its reef never got" {
  set_time_limit(120s)
  tab = open_reef()
  finish_first_reef(tab)
  tab.press_in("Swim it again", "enter")
  tab.press("?")
  tab.store(:local, "badges", none)
  tab.reload()
  tab.click("Undo")
  wait(1s)
  expect card_stars(tab) == "3 of 3 stars" and card_badges(tab) == [] and is_helped(tab)
}

test "a two-star card that Undo comes back to from a hint has no badge, and is helped" {
  set_time_limit(120s)
  tab = open_reef()
  press_each(tab, "n n")
  finish_first_reef(tab)
  wait(1s)
  for button in ["Swim it again", "Hint", "Undo"] { tab.press_in(button, "enter") }
  wait(1s)
  expect card_stars(tab) == "2 of 3 stars" and tally(tab)[0] == "6"
  expect card_badges(tab) == [] and is_helped(tab)
}

test "a saved Restart remembers that help only came after the finish" {
  set_time_limit(120s)
  tab = open_blank_tab()
  tab.store(:local, "badges", `{"codes":["1"]}`)
  tab.store(
    :local,
    "dive/1",
    `{"turn":1,"is_under_way":false,"steps":"L,4,8,1 u r r r r u u T,6,6,4 r l l u l l u u -1 -0 u r r r r u u ~!","undo_count":5,"is_helped":false,"checksum":19567848}`,
  )
  load(tab, "/?reef=1")
  expect trail(tab) == "PAN" and not is_helped(tab)
  tab.click("Undo")
  wait(1s)
  expect card_badges(tab) == ["Unaided"] and not is_helped(tab)
  tab.click("Undo")
  expect word_and_changes(tab) == "PANT 3" and is_helped(tab)
}
