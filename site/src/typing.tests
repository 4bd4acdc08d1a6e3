// Typing a letter on the page. intent.tests has what a letter means, and needs no page.
import test_tabs
import ./player { open_reef, press_each, sonar_reading, status, tally, trail, word_and_changes }

with test_tabs

test "typing the letter that a hint asks for fetches it and asks, if it could be dropped too" {
  set_time_limit(120s)
  tab = open_reef("/?reef=deep-74")
  press_each(tab, "r")
  tab.click("Swell to DRIVE")
  press_each(tab, ". ?")
  expect status(tab) == "Hint: make DRIVER."
  press_each(tab, "r")
  expect trail(tab).ends_with(" DRIVE") and tally(tab)[0] == "1"
  expect status(tab) == "Pick a word: DRIVER or DIVE."
  tab.click("Swell to DRIVER")
  expect tally(tab)[0] == "2" and sonar_reading(tab) == "3 of 3 stars, 10 changes to go"
}

test "typing a letter that a full fish has no room for says so" {
  set_time_limit(120s)
  tab = open_reef("/?reef=deep-74")
  for word in ["DRIVE", "DRIVER"] {
    press_each(tab, "r")
    tab.click("Swell to {word}")
  }

  press_each(tab, "t")
  expect word_and_changes(tab) == "DRIVER 2"
  expect status(tab) == "A pufferfish can't hold more than 6 letters."
}
