// Several pages on one reef, in other tabs or in the browser's Back cache.
import test_tabs { BrowserTab, css, wait }
import ./destination { Destination }
import ./level { Level }
import ./player { is_helped, open_reef, play_words, press_at_once, tally, trail }

with test_tabs

fn first_level() -> Level { Destination.chapter(1).level() }

// These take PLAN up the first reef's current, to where the T is in reach.
const climb = "up right right right right up up"

// A test's Back loads the page afresh. So this stands in for the Back cache, where a page is hidden
// and hears nothing while a later one takes these keys.
fn come_back_after(tab: BrowserTab, keys: Str) {
  tab.hide()
  play_unheard(tab, keys)
  tab.show()
}

fn play_unheard(tab: BrowserTab, keys: Str) {
  later = open_reef("/?reef=1", browser: "later")
  later.store(:local, "dive/1", tab.stored(:local, "dive/1"))
  later.reload()
  press_at_once(later, keys)
  tab.store(:local, "dive/1", later.stored(:local, "dive/1"), is_heard: false)
  later.close()
}

test "Back shows the newer dive, and the next move goes on from it" {
  set_time_limit(120s)
  tab = open_reef("/?reef=1")
  tab.press("l")
  come_back_after(tab, "{climb} t")
  expect trail(tab) == "PAN PLAN PLANT" and tally(tab)[0] == "2"
  tab.press("right")
  tab.reload()
  expect trail(tab) == "PAN PLAN PLANT"
  tab.click("Undo")
  expect trail(tab) == "PAN PLAN"
  tab.click("Undo")
  expect trail(tab) == "PAN"
}

test "a forgotten tab shows the newer dive, and its next move goes on from it" {
  set_time_limit(120s)
  (tab, forgotten) = (open_reef(), open_reef())
  press_at_once(tab, "l {climb} t")
  tab.close()
  expect trail(forgotten) == "PAN PLAN PLANT" and tally(forgotten)[0] == "2"
  forgotten.press("left")
  forgotten.reload()
  expect trail(forgotten) == "PAN PLAN PLANT" and tally(forgotten)[0] == "2"
}

test "a hint in another tab, or before a Back, costs the badge" {
  set_time_limit(120s)
  (tab, level) = (open_reef(), first_level())
  dive = play_words(tab, level, level.start, "PLAN")
  if each(true, false) { open_reef().press("?") } else { come_back_after(tab, "?") }
  expect is_helped(tab)
  _ = play_words(tab, level, dive, "up PLANT pearl up PANT ANT up")
  wait(1s)
  expect tab.attribute(css(".finish .stars"), "aria-label") == "3 of 3 stars"
  expect tab.count(css(".unaided")) == 0
  tab.click("Reefs")
  expect tab.texts(css(".atlas .badges")) == ["0 of 12 unaided"]
}
