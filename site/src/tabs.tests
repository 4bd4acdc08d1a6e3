// Several pages on one reef, in other tabs or in the browser's Back cache.
import random
import test_tabs { BrowserTab, css, wait }
import ./bookmark { Bookmark, forged }
import ./dive { Dive }
import ./journey { Journey, help_going_back, undo_all }
import ./outings { level_at }
import ./player {
  card_badges, card_stars, finish_first_reef, is_helped, is_sonar_on, open_reef, play_words,
  press_at_once, press_each, status, tally, trail, up_first_current, word_and_changes,
}

with test_tabs

// A test's Back loads the page afresh. So this stands in for the Back cache, where a page is hidden
// and hears nothing while a later one takes these keys.
fn come_back_after(tab: BrowserTab, keys: Str) {
  tab.hide()
  play_unheard(tab, keys)
  tab.show()
}

fn play_unheard(tab: BrowserTab, keys: Str) {
  later = open_reef("/?reef=1", browser: "later")
  later.store(:local, "dive/1", tab.stored(:local, "dive/1"))
  later.reload()
  press_at_once(later, keys)
  tab.store(:local, "dive/1", later.stored(:local, "dive/1"), is_heard: false)
  later.close()
}

test "two tabs on one reef play one dive" {
  set_time_limit(120s)
  (one, other, idle) = (open_reef(), open_reef(), open_reef())
  one.press("l")
  other.press("l")
  expect trail(one) == "PAN PLAN PAN" and trail(open_reef()) == "PAN PLAN PAN"
  for _ in 0..2 { one.press("backspace") }
  expect trail(other) == "PAN"

  // None of these counts as playing.
  kept = idle.stored(:local, "dive/1")
  for key in ["backspace", "a", "down", "pageup", "/"] { idle.press(key) }
  idle.close()
  other.reload()
  expect other.stored(:local, "dive/1") == kept
}

test "Back shows the newer dive, and the next move goes on from it" {
  set_time_limit(120s)
  tab = open_reef("/?reef=1")
  tab.press("l")
  come_back_after(tab, "{up_first_current} t")
  expect trail(tab) == "PAN PLAN PLANT" and tally(tab)[0] == "2"
  tab.press("right")
  tab.reload()
  expect trail(tab) == "PAN PLAN PLANT"
  tab.click("Undo")
  expect trail(tab) == "PAN PLAN"
  tab.click("Undo")
  expect trail(tab) == "PAN"
}

test "a forgotten tab shows the newer dive, and its next move goes on from it" {
  set_time_limit(120s)
  (tab, forgotten) = (open_reef(), open_reef())
  press_at_once(tab, "l {up_first_current} t")
  tab.close()
  expect trail(forgotten) == "PAN PLAN PLANT" and tally(forgotten)[0] == "2"
  forgotten.press("left")
  forgotten.reload()
  expect trail(forgotten) == "PAN PLAN PLANT" and tally(forgotten)[0] == "2"
}

test "a hint in another tab, or before a Back, costs the badge" {
  set_time_limit(120s)
  (tab, level) = (open_reef(), level_at("1"))
  dive = play_words(tab, level, level.start, "PLAN")
  if each(true, false) { open_reef().press("?") } else { come_back_after(tab, "?") }
  expect is_helped(tab)
  _ = play_words(tab, level, dive, "up PLANT pearl up PANT ANT up")
  wait(1s)
  expect card_stars(tab) == "3 of 3 stars"
  expect tab.count(css(".unaided")) == 0
  tab.click("Reefs")
  expect tab.texts(css(".atlas .badges")) == ["0 of 12 unaided"]
}

test "a page whose reef nobody else has played is left alone, even if its saves fail" {
  set_time_limit(120s)
  tab = open_reef()
  press_at_once(tab, "l .")
  other = open_reef("/?reef=1")
  other.visit("/?reef=2")
  other.press("b")
  expect trail(other) == "OAR BOAR" and trail(tab) == "PAN PLAN" and is_sonar_on(tab)
  tab.set_storage_full(true)
  press_at_once(tab, "l l")
  tab.hide()
  tab.show()
  expect trail(tab) == "PAN PLAN PAN PLAN" and tally(tab)[0] == "3" and is_sonar_on(tab)
}

// The other page's hint leaves the dive just as it was, since Sonar has already helped it.
test "catching up ends a swim, a hint, a remark and Sonar, and saves nothing" {
  set_time_limit(120s)
  tab = open_reef()
  press_at_once(tab, ". n up right right right right")
  outlook = status(tab)
  tab.press(each("l", "?", "z"))
  other = open_reef()
  other.press("?")
  kept = other.stored(:local, "dive/1")
  wait(1s)
  expect trail(tab) == "PAN PA" and status(tab) == outlook and not is_sonar_on(tab)
  expect tab.stored(:local, "dive/1") == kept and status(other).starts_with("Hint: ")
}

test "a swim doesn't go on over a save that the page hasn't heard of" {
  set_time_limit(120s)
  tab = open_reef()
  press_at_once(tab, "n up right right right right l")
  newer = forged("1", "-0", undo_count: 1)
  tab.store(:local, "dive/1", newer, is_heard: false)
  wait(1s)
  expect trail(tab) == "PAN AN" and tab.stored(:local, "dive/1") == newer
}

test "a press on a page that's behind does what it said, or nothing" {
  set_time_limit(120s)
  tab = open_reef()
  press_at_once(tab, "l l .")
  play_unheard(tab, "backspace")
  (button, words) = each(
    ("Turn back", "PAN PLAN"),
    ("Sonar", "PAN PLAN"),
    ("Shrink to AN", "PAN PLAN"),
    ("Restart", "PAN"),
  )
  tab.click(button)
  expect trail(tab) == words and not is_sonar_on(tab) and tab.count(css(".remark")) == 0
  if button == "Restart" { tab.click("Undo") }
  expect trail(tab) == "PAN PLAN"
}

test "where no sound dive is kept, a page keeps the one that it shows" {
  set_time_limit(120s)
  tab = open_reef()
  press_at_once(tab, "l .")
  tab.store(:local, "dive/1", each(none, some("damaged"), some(forged("1", "-9"))))
  expect trail(tab) == "PAN PLAN" and is_sonar_on(tab)
  tab.press("l")
  tab.reload()
  expect trail(tab) == "PAN PLAN PAN"
}

test "a tab that follows a finish is left a stroke short, and can finish unaided too" {
  set_time_limit(120s)
  (tab, other) = (open_reef(), open_reef())
  finish_first_reef(other)
  expect tab.stored(:local, "dive/1") is none
  expect word_and_changes(tab) == "ANT 4" and tally(tab)[2] == "Found"
  expect tab.count(css(".finish")) == 0
  press_each(tab, "up")
  expect card_stars(tab) == "3 of 3 stars" and card_badges(tab) == ["Unaided"]
}

test "a finishing card gives way to a dive that's begun elsewhere" {
  set_time_limit(120s)
  tab = open_reef()
  finish_first_reef(tab)
  expect tab.count(css(".finish")) == 1
  play_unheard(tab, "l")
  tab.press("l")
  expect tab.count(css(".finish")) == 0 and trail(tab) == "PAN PLAN PAN"
}

// This is all that a page shows of its dive, and then the kept dive and each one behind it.
fn shown_and_kept(tab: BrowserTab, start: Dive) -> (List<Text>, Bool, List<Dive>, List<Bool>) {
  kept = Bookmark.read(tab.stored(:local, "dive/1") else "", "1")?.resume(start) else Journey(start)
  (
    tab.texts(css(".helped, .tally dd, .chart .letters, .trail li, .offer")),
    tab.is_disabled("Undo"),
    undo_all(kept),
    help_going_back(kept),
  )
}

// None of these can leave the first cave. Only N can start a swim, to fetch it back.
const deeds: List<Text> = ["left", "right", "up", "down", "n", "backspace", "?", "Restart"]

fn perform(tab: BrowserTab, deed: Str) {
  if deed != "Restart" { tab.press(deed) } else if tab.is_enabled(deed) { tab.click(deed) }
}

// Each page has a browser of its own, so that the test decides which saves it hears of.
test "play that's spread over several pages goes just as it does in one" {
  set_time_limit(300s)
  var rng = random.new(each(1..=3))
  start = level_at("1").start
  alone = open_reef(browser: "alone")
  pages = List.filled_by(3, i => open_reef(browser: "page {i}"))
  for _ in 0..30 {
    (player, deed) = (pages[rng.below(pages.size)], deeds[rng.below(deeds.size)])

    // A page needn't be looked at to take a key, but a button does have to be seen.
    if deed == "Restart" or rng.below(3) == 0 {
      player.hide()
      player.show()
      expect shown_and_kept(player, start) == shown_and_kept(alone, start)
    }

    for tab in [alone, player] { perform(tab, deed) }
    if deed == "n" { wait(1s) }
    expect shown_and_kept(player, start) == shown_and_kept(alone, start)
    for other in pages.filter(tab => tab != player) {
      is_heard = rng.below(3) == 0
      other.store(:local, "dive/1", player.stored(:local, "dive/1"), is_heard: is_heard)
    }
  }
}
