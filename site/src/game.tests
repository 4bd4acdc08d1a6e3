import test_tabs { BrowserTab, wait }
import ./player {
  choose_reef, is_helped, open_reef, press_at_once, status, tally, trail, up_first_current,
  whereabouts, word_and_changes,
}

with test_tabs

test "swimming down into a current can be undone, back to its very edge" {
  set_time_limit(120s)
  tab = open_reef()
  press_at_once(tab, "l {up_first_current} l down")
  expect status(tab) == "Whoosh! The current swept you down."
  expect whereabouts(tab) == "A pufferfish that spells PAN, in cave 1 of 3"
  press_at_once(tab, "left left backspace")
  expect whereabouts(tab) == "A pufferfish that spells PAN, in cave 2 of 3"
  expect trail(tab) == "PAN PLAN PAN"
  press_at_once(tab, "down")
  expect status(tab) == "Whoosh! The current swept you down."
  press_at_once(tab, "backspace backspace")
  expect whereabouts(tab) == "A pufferfish that spells PLAN, in cave 2 of 3"
}

test "after a sweep a hint says to undo, and after that Undo it has a way again" {
  set_time_limit(120s)
  tab = open_reef()
  press_at_once(tab, "l {up_first_current} l down ?")
  expect status(tab) == "Hint: there's no way straight up from here. Undo, and ask again."
  press_at_once(tab, "backspace ?")
  expect word_and_changes(tab) == "PAN 2" and status(tab) == "Hint: make PLAN."
}

test "a wedged fish that swims down a current isn't swept, so Undo goes back to its last change" {
  set_time_limit(120s)
  tab = open_reef()
  press_at_once(tab, "l {up_first_current} down down")
  expect status(tab) == "PLAN is just wide enough to wedge in the current."
  expect whereabouts(tab) == "A pufferfish that spells PLAN, in cave 1 of 3"
  press_at_once(tab, "backspace")
  expect trail(tab) == "PAN" and tab.is_disabled("Undo") and tab.is_disabled("Restart")
}

// The page may be in the middle of one of these when the player does something else.
type Leftover = swim | hint | remark

// This is on the first reef, with one change to undo.
fn leave(tab: BrowserTab, leftover: Leftover) {
  press_at_once(tab, "n up right right right right")
  match leftover {
    // The L is out of reach, so the fish sets off to fetch it.
    :swim => tab.press("l")
    :hint => tab.press("?")
    :remark => tab.press("z")
  }

  if leftover == :hint { expect status(tab).starts_with("Hint: make ") }
  if leftover == :remark { expect status(tab) == "There's no Z in this cave." }
  expect trail(tab) == "PAN PA"
}

test "a swim that's left alone goes on to its letter" {
  set_time_limit(120s)
  tab = open_reef()
  leave(tab, :swim)
  wait(1s)
  expect trail(tab) == "PAN PA PAL"
}

test "a swim, a hint or a remark ends when the player goes to another reef" {
  set_time_limit(120s)
  tab = open_reef("/?reef=2")
  choose_reef(tab, "1. A Letter More")
  leave(tab, each(Leftover.all))
  tab.back()
  wait(1s)
  expect status(tab) == "A shell opens for a word that has its letter. So does the oyster."
  expect trail(tab) == "OAR" and tab.is_disabled("Restart") and tab.is_disabled("Undo")
}

test "a swim, a hint or a remark ends with Undo or Restart" {
  set_time_limit(120s)
  tab = open_reef()
  (leftover, button) = (each(Leftover.all), each("Undo", "Restart"))
  leave(tab, leftover)
  tab.click(button)
  wait(1s)
  expect status(tab).starts_with("Tap the L to swell to PLAN.")
  expect is_helped(tab) == (leftover == :hint and button == "Undo")
  expect trail(tab) == "PAN" and tab.is_disabled("Restart") == not is_helped(tab)
}

test "asking for a hint ends a swim or a remark" {
  set_time_limit(120s)
  tab = open_reef()
  leave(tab, each(Leftover.swim, Leftover.remark))
  tab.press("?")
  wait(1s)
  expect status(tab).starts_with("Hint: make ") and trail(tab) == "PAN PA"
}

test "a new move takes over from a swim that's under way" {
  set_time_limit(120s)
  tab = open_reef()
  leave(tab, :swim)
  tab.click("Swell to PAN")
  wait(1s)
  expect trail(tab) == "PAN PA PAN"
  expect status(tab) == "PAN is too small to wedge in the current, which takes 4 letters."
}

test "a hint to climb goes once the fish is in the gate" {
  set_time_limit(120s)
  tab = open_reef()
  press_at_once(tab, "l ? up right right right right")
  expect status(tab) == "Hint: swim up through the current."
  tab.press("up")
  expect status(tab) == "PLAN is just wide enough to wedge in the current."
}

test "a hint to fetch the pearl goes once it's won, and Undo gives the pearl back" {
  set_time_limit(120s)
  tab = open_reef()
  press_at_once(tab, "l {up_first_current} t ?")
  expect status(tab) == "Hint: swim to the oyster."
  tab.press("right")
  expect status(tab) == "You've found the pearl!" and tally(tab) == ["2", "4", "Found"]
  tab.press("left")
  expect status(tab) == "PLANT is just wide enough to wedge in the current."
  tab.press("backspace")
  expect tally(tab) == ["1", "4", "Needs T"]
}
