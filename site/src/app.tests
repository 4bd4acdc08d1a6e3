import test_tabs { css, wait }
import ./keys { commands }
import ./player {
  card_badges, card_stars, offered, open_reef, press_each, status, tally, trail, whereabouts,
}

with test_tabs

test "the first screen has the reef's name, its par and its chart" {
  set_time_limit(120s)
  tab = open_reef()
  expect tab.is_visible("A Letter More") and tab.is_visible("Reef 1 of 12")
  expect tally(tab) == ["0", "4", "Needs T"]
  expect tab.texts(css(".chart .gate")) == ["Gap up to 3", "Current exactly 5", "Current exactly 4"]
  expect tab.texts(css(".chart .letters")) == ["no letters", "T pearl", "L"]
  expect tab.is_disabled("Undo") and tab.is_disabled("Restart")
}

test "the README's walk through reef 1 plays as shown" {
  set_time_limit(120s)
  tab = open_reef("/?reef=1")
  for (keys, fish, pearl) in [
    ("l", "PLAN, in cave 1 of 3", "Needs T"),
    ("up right right right right up up", "PLAN, in cave 2 of 3", "Needs T"),
    ("t", "PLANT, in cave 2 of 3", "Needs T"),
    ("right", "PLANT, in cave 2 of 3", "Found"),
    ("left left up left left up up", "PLANT, in cave 3 of 3", "Found"),
    ("l p", "ANT, in cave 3 of 3", "Found"),
    ("up right right right right up up", "ANT, in the open sea", "Found"),
  ] {
    press_each(tab, keys)
    expect whereabouts(tab) == "A pufferfish that spells {fish}" and tally(tab)[2] == pearl
  }

  expect trail(tab) == "PAN PLAN PLANT PANT ANT" and tally(tab)[..2] == ["4", "4"]
  expect card_stars(tab) == "3 of 3 stars" and card_badges(tab) == ["Unaided"]
}

test "a word can be picked by its button, its number or its letter" {
  set_time_limit(120s)
  tab = open_reef()
  expect offered(tab) == ["PLAN", "AN", "PA"]
  expect tab.texts(css(".offer kbd")) == ["1", "2", "3"]
  expect tab.texts(css(".offer ins, .offer small")) == ["L", "−P", "−N"]
  tab.click("Swell to PLAN")
  expect offered(tab) == ["PAN"]
  press_each(tab, "1 n")
  expect trail(tab) == "PAN PLAN PAN PA" and tally(tab)[0] == "3"
  expect tab.texts(css(".chart [aria-current] .tile")) == ["L", "N"]
}

test "the chart marks a tight cave, and the gate that the word would pass" {
  set_time_limit(120s)
  tab = open_reef("/?reef=4")
  expect tab.texts(css(".chart .letters")) == ["G M pearl", "T 4 wide", "I O"]
  expect tab.count(css(".passable")) == 0
  press_each(tab, "i")
  expect tab.texts(css(".passable")) == ["Current exactly 4"]
}

test "a change that isn't a word is refused, and the page says so" {
  set_time_limit(120s)
  tab = open_reef()
  press_each(tab, "a")
  expect status(tab) == "PN isn't in the word list." and trail(tab) == "PAN"
  press_each(tab, "9 ctrl+l t")
  expect status(tab) == "There's no T in this cave." and trail(tab) == "PAN"
}

test "a current turns back a small fish, and lets a wedged one climb" {
  set_time_limit(120s)
  tab = open_reef()
  press_each(tab, "up right right right up")
  expect status(tab) == "PAN is too small to wedge in the current, which takes 4 letters."
  press_each(tab, "l")
  expect status(tab) == "PLAN is just wide enough to wedge in the current."
  press_each(tab, "up up")
  expect tab.texts(css(".chart [aria-current] .gate")) == ["Current exactly 5"]
}

test "shrinking in a current sweeps the fish down, and Undo brings it back" {
  set_time_limit(120s)
  tab = open_reef()
  press_each(tab, "l up right right up l")
  expect status(tab) == "Whoosh! The current swept you down."
  expect tab.texts(css(".chart [aria-current] .gate")) == ["Current exactly 4"]
  press_each(tab, "backspace")
  expect trail(tab) == "PAN PLAN"
  expect tab.texts(css(".chart [aria-current] .gate")) == ["Current exactly 5"]
}

test "a hint lasts while the fish swims, and goes once it's been followed" {
  set_time_limit(120s)
  tab = open_reef()
  tab.click("Hint")
  press_each(tab, "up")
  expect status(tab) == "Hint: make PLAN." and tab.texts(css(".hinted .word")) == ["PLAN"]
  press_each(tab, "l")
  expect status(tab) == "PLAN is just wide enough to wedge in the current."
  press_each(tab, "?")
  expect status(tab) == "Hint: swim up through the current."
  press_each(tab, "right right up up t")
  expect status(tab) == "The oyster will open for PLANT. Swim up close to take its pearl."
  press_each(tab, "? backspace")
  expect status(tab) == "PLAN is too small to wedge in the current, which takes 5 letters."
}

test "Restart goes back to the start, and can be undone" {
  set_time_limit(120s)
  tab = open_reef()
  press_each(tab, "p")
  tab.click("Restart")
  expect trail(tab) == "PAN" and tab.is_disabled("Restart")
  tab.click("Undo")
  expect trail(tab) == "PAN AN"
}

test "the help lists the keys, which do nothing to the fish while it's open" {
  set_time_limit(120s)
  tab = open_reef()
  tab.click("Help")
  expect tab.has_text(css(".how-to-play"), "See the whole reef")
  press_each(tab, "l escape")
  expect trail(tab) == "PAN" and tab.count(css(".how-to-play")) == 0
  press_each(tab, "l")
  expect trail(tab) == "PAN PLAN"
}

test "the help explains the chart, Sonar, Turn back and badges, and their keys" {
  set_time_limit(120s)
  tab = open_reef()
  tab.click("Help")
  expect tab.texts(css(".how-to-play dt"))[8..12] == ["Undo", "Turn back", "Hint", "Sonar"]

  // The table of keys is hidden in a small window.
  tab.resize(360, 640)
  expect tab.texts(css(".how-to-play b"))[5..]
    == ["The chart", "The best way", "Sonar", "Turn back", "An Unaided badge"]
  for keys in ["The full stop", "Shift and Backspace"] {
    expect tab.has_text(css(".how-to-play"), keys)
  }
}

test "holding the key for the whole reef doesn't zoom back in" {
  set_time_limit(120s)
  tab = open_reef()
  tab.key_down("/")
  tab.key_repeat("/")
  tab.key_up("/")
  expect tab.attribute("Zoom", "aria-pressed") == "true"
}

test "a held key acts once, unless it swims, looks or undoes" {
  set_time_limit(120s)
  once = commands.filter(command => command.id is not (:swim(_) | :look_up | :look_down | :undo))
  chord = each(once.map(command => "{command.keys}") + ["l", "1"])
  tab = open_reef()
  keys = chord.split('+').list()
  held = keys[keys.size - 1]
  for key in keys { tab.key_down(key) }
  shown = (tab.screen(), tab.attribute("Zoom", "aria-pressed"))
  for _ in 0..3 {
    wait(100ms)
    tab.key_repeat(held)
    expect (tab.screen(), tab.attribute("Zoom", "aria-pressed")) == shown
  }
}

test "a held arrow goes on swimming, and a held Backspace goes on undoing" {
  set_time_limit(120s)
  tab = open_reef()
  press_each(tab, "n n l up right right")
  tab.key_down("up")
  wait(1s)
  tab.key_repeat("up")
  tab.key_up("up")
  expect status(tab) == "PLAN is too small to wedge in the current, which takes 5 letters."
  tab.key_down("backspace")
  tab.key_repeat("backspace")
  expect trail(tab) == "PAN PA"
}

test "the sound stays off after a reload" {
  set_time_limit(120s)
  tab = open_reef()
  tab.click("Turn sound off")
  tab.reload()
  expect tab.is_visible("Turn sound on")
}

test "the keys still work after a button that was clicked has gone or been disabled" {
  set_time_limit(120s)
  tab = open_reef()
  tab.click("Swell to PLAN")
  press_each(tab, "l")
  tab.click("Undo")
  tab.click("Undo")
  press_each(tab, "p")
  expect trail(tab) == "PAN AN"
}

test "the tools and the words on offer stay on a small screen" {
  set_time_limit(120s)
  (width, height) = each((360, 640), (800, 380), (1024, 700))
  tab = open_reef("/?reef=12")
  tab.resize(width, height)
  press_each(tab, "r")
  wait(1s)
  expect not tab.overflows_horizontally(css("html"))
  expect offered(tab) == ["SMEAR", "SWEAR", "EAR", "SEA"]
  for box in tab.bounding_boxes(css(".tools button, .offer")) {
    expect box.x + box.width <= F64(width) and box.y + box.height <= F64(height)
  }

  expect tab.bounding_box(css("canvas")).height > 0.55 * F64(height)
}

test "nothing that a person might do at random breaks the page" {
  set_time_limit(300s)
  open_reef().run_random_steps(60)
}
