// Double taps and double clicks on whatever closes a dialog or the finishing card.
import random
import test_tabs { BrowserTab, css, wait }
import ./outings { level_at }
import ./player {
  atlas_button, finish_first_reef, load, open_reef, play_words, press_at_once, tally, trail,
  upright_phone,
}
import ./space { Point }

with test_tabs

fn middle(tab: BrowserTab, target: Str) -> Point {
  box = tab.bounding_box(target)
  Point { x: box.x + box.width / 2.0, y: box.y + box.height / 2.0 }
}

// Returns what can be pressed at this point of the window, and where the point is in it.
fn surface(tab: BrowserTab, at: Point) -> (Text, F64, F64) {
  target = css(if tab.count(css("dialog")) > 0 { "dialog" } else { "main" })
  box = tab.bounding_box(target)
  (target, at.x - box.x, at.y - box.y)
}

fn touch(tab: BrowserTab, at: Point) {
  (target, x, y) = surface(tab, at)
  tab.finger_down(target, x, y)
  tab.finger_up()
}

fn click(tab: BrowserTab, at: Point) {
  (target, x, y) = surface(tab, at)
  tab.point_at(target, x, y)
  tab.pointer_down()
  tab.pointer_up()
}

test "a double tap in Reefs opens the dive as it was left, and a later tap there is a move" {
  set_time_limit(120s)
  (tab, level) = (open_reef(size: upright_phone, has_touch: true), level_at("1"))
  _ = play_words(tab, level, level.start, "PLAN up PLANT up PANT ANT")
  kept = tab.stored(:local, "dive/1")
  load(tab, "/?reef=2")
  tab.tap("Reefs")
  wait(500ms)
  spot = middle(tab, atlas_button("1. A Letter More"))
  touch(tab, spot)

  // The new reef takes no taps until it has been painted.
  tab.set_frame_rate(30)
  wait(150ms)
  tab.set_frame_rate(4)
  touch(tab, spot)
  wait(1s)
  expect tab.name_of(css("canvas")) == "A pufferfish that spells ANT, in cave 3 of 3"
  expect tab.stored(:local, "dive/1") == kept and tab.stored(:local, "logbook") is none

  touch(tab, spot)
  wait(1s)
  expect tab.stored(:local, "dive/1") != kept
}

test "a double click on Next reef opens it at its start" {
  set_time_limit(120s)
  tab = open_reef()
  finish_first_reef(tab)
  wait(1s)
  spot = middle(tab, "Next reef")
  click(tab, spot)
  wait(300ms)
  click(tab, spot)
  wait(1s)
  expect trail(tab) == "OAR" and tab.is_disabled("Restart")
  tab.click("Reefs")
  expect tab.count(css(".under-way")) == 0
}

// Undo is behind the backdrop of Reefs, and there's a change for each press of it to take back.
test "a press that's later or farther off works at once, and so does a key" {
  set_time_limit(120s)
  tab = open_reef()
  press_at_once(tab, "l l l l l l")
  undo = middle(tab, "Undo")
  for (pause, away, changes) in [(490ms, 29.0, "6"), (510ms, 0.0, "5"), (0ms, 31.0, "4")] {
    tab.click("Reefs")
    click(tab, Point { ..undo, y: undo.y - away })
    wait(pause)
    click(tab, undo)
    expect tally(tab)[0] == changes and not is_covered(tab)
  }

  tab.click("Reefs")
  click(tab, undo)
  tab.press("backspace")
  tab.press_in("Undo", "enter")
  click(tab, undo)
  expect tally(tab)[0] == "2"

  // A double click that closes nothing is two clicks.
  wait(1s)
  tab.double_click("Undo")
  expect tally(tab)[0] == "0"
}

test "a tap is no echo if it was a key that closed the card" {
  set_time_limit(120s)
  tab = open_reef()
  finish_first_reef(tab)
  tab.click("Zoom")
  tab.press("backspace")
  tab.click("Zoom")
  expect not is_covered(tab) and tab.attribute("Zoom", "aria-pressed") == "false"
}

fn press(tab: BrowserTab, at: Point, is_touch: Bool) {
  if is_touch { touch(tab, at) } else { click(tab, at) }
}

fn is_covered(tab: BrowserTab) -> Bool { tab.count(css("dialog, .finish")) > 0 }

// Opens a dialog by its button, or the card by Undo, with the same dive behind it each time.
fn bring_up(tab: BrowserTab, cover: Str, kept: Str?) {
  tab.store(:local, "dive/1", kept)
  load(tab, "/?reef=1")
  if cover == "card" { tab.press("backspace") } else { tab.press_in(cover, "enter") }
  wait(1s)
  expect is_covered(tab)
}

fn screen_and_storage(tab: BrowserTab) -> (Text, List<Text?>) {
  (tab.screen(), tab.stored_keys(:local).map(key => tab.stored(:local, key)))
}

// The presses are on the cover's own buttons, and on the panel's, which may be behind a backdrop.
test "whatever a press closes, and whatever is under it, a second one does nothing" {
  set_time_limit(300s)
  (is_phone, cover) =
    each((false, "Reefs"), (false, "card"), (true, "Help"), (true, "Chart"), (true, "card"))
  tab = if is_phone { open_reef(size: upright_phone, has_touch: true) } else { open_reef() }
  finish_first_reef(tab)
  tab.press_in("Swim it again", "enter")
  kept = tab.stored(:local, "dive/1")
  bring_up(tab, cover, kept)
  var rng = random.new(1), boxes = tab.bounding_boxes(css("dialog header button, .finish button"))
  boxes.extend(tab.bounding_boxes(css(".tools button:nth-child(-n+2)")))
  if cover != "card" {
    boxes.push(
      rng.choice(tab.bounding_boxes(css(".tools button"))[2..]) else panic("there are seven")
    )
  }

  var closings = 0
  for box in boxes {
    bring_up(tab, cover, kept)
    spot = Point { x: box.x + box.width / 2.0, y: box.y + box.height / 2.0 }
    press(tab, spot, is_phone)
    if is_covered(tab) { continue }

    closings += 1
    before = screen_and_storage(tab)
    wait(Duration.from_ms(rng.below(490)))
    press(tab, Point { x: spot.x + 20.0 * rng.float(), y: spot.y - 20.0 * rng.float() }, is_phone)
    wait(500ms)
    expect screen_and_storage(tab) == before
  }

  expect closings > 0
}
