// The twenty added words, which play like any other.
import random
import test_tabs { css, wait }
import ./hints { hint_for }
import ./intent { for_tap, for_typed }
import ./layout { lay_out }
import ./level { course_for }
import ./outings { after_moves }
import ./pilot { offers }
import ./plan { Chamber, Plan, gap, shell, without }
import ./player {
  card_stars, offered, open_after, open_reef, press_each, status, trail, word_and_changes,
}
import ./scene { berths }
import ./words { added_words, spell }

// Each added word comes after a word that's a change away.
const pairs: List<(Text, Text)> = [
  ("ACE", "ACNE"), ("ANTS", "ANTSY"), ("WAX", "AX"), ("BALD", "BALED"), ("BRAE", "BRA"),
  ("RAY", "BRAY"), ("RAYS", "BRAYS"), ("AW", "CAW"), ("DIN", "DINT"), ("AX", "FAX"),
  ("RAM", "GRAM"), ("RAMS", "GRAMS"), ("KID", "ID"), ("PANE", "PANED"), ("PIG", "PI"),
  ("PIE", "PIED"), ("RAN", "ROAN"), ("SLAT", "SPLAT"), ("AX", "TAX"), ("AW", "YAW"),
]

expect pairs.map(pair => pair.1) == added_words().map(word => spell(word))

test "typing, tapping, the tray and the hints all make each added word, and leave it again" {
  (from, to) = each(pairs)
  is_swell = to.size > from.size
  letter = (if is_swell { without(to, from) } else { without(from, to) })[0]

  // Only the added word gets through this gate in one change.
  chamber = if is_swell {
    Chamber { letters: [letter], gate: shell(letter, to.size), oyster: letter }
  } else {
    Chamber { letters: [], gate: gap(to.size), oyster: to[0] }
  }

  var rng = random.new(1)
  layout = lay_out(Plan { word: from.bytes, chambers: [chamber] }, edit rng) else panic("it fits")
  cave = layout.caves[0]
  var dive = course_for(:fetch_pearl, cave, layout.start)?.end else layout.start
  expect hint_for(dive, layout.caves) == :way_out(:goal(:become(to.bytes)), true)

  for word in [to, from, to] {
    typed = after_moves(dive, for_typed(dive, cave, letter).moves)
    berth = berths(dive).first_where(it => it.letter == letter) else panic("it's in the reef")
    expect after_moves(dive, for_tap(dive, berth.point).moves) == typed
    expect spell(typed.fish.word) == word and typed.change_count() == dive.change_count() + 1
    expect offers(typed).any(offer => offer.word == dive.fish.word)
    dive = typed
  }

  dive = course_for(:fetch_pearl, cave, dive)?.end else panic("the oyster opens")
  expect course_for(:climb, cave, dive) is some(course) and course.end.is_free()
}

test "ROAN wedges in a current, comes back after a reload, and can be undone" with test_tabs {
  set_time_limit(120s)
  tab = open_reef("/?reef=4")
  expect offered(tab).has("ROAN")
  press_each(tab, "o")
  expect word_and_changes(tab) == "ROAN 1"
  expect status(tab) == "ROAN is just wide enough to wedge in the current."
  tab.reload()
  expect word_and_changes(tab) == "ROAN 1"
  tab.click("Undo")
  expect word_and_changes(tab) == "RAN 0"
}

test "typing C makes CAW, and typing it again drops it" with test_tabs {
  set_time_limit(120s)
  tab = open_after("7", "WE AWE AW")
  press_each(tab, "c")
  expect word_and_changes(tab) == "CAW 4"
  press_each(tab, "c")
  expect word_and_changes(tab) == "AW 5" and offered(tab).has("CAW")
}

test "PIN shrinks to PI, and no farther" with test_tabs {
  set_time_limit(120s)
  tab = open_after("5", "FINK INK up PINK PIN")
  press_each(tab, "n")
  expect word_and_changes(tab) == "PI 5"
  press_each(tab, "i")
  expect word_and_changes(tab) == "PI 5" and status(tab) == "A pufferfish needs at least 2 letters."
}

test "GRAM is listed, and GAM still isn't" with test_tabs {
  set_time_limit(120s)
  tab = open_after("12", "SEAR SWEAR WEAR WAR WARM up ARM AM RAM")
  press_each(tab, "g")
  expect word_and_changes(tab) == "GRAM 9"
  press_each(tab, "r")
  expect word_and_changes(tab) == "GRAM 9" and status(tab) == "GAM isn't in the word list."
}

test "BRA leads on to BRAN, which opens the shell" with test_tabs {
  set_time_limit(120s)
  tab = open_after("2", "BOAR up BOARD BARD BAD BRAD")
  press_each(tab, "d")
  expect word_and_changes(tab) == "BRA 6"
  press_each(tab, "n")
  expect word_and_changes(tab) == "BRAN 7" and status(tab) == "The shell opens for BRAN."
}

test "a dive by way of an added word wins three stars and a badge" with test_tabs {
  set_time_limit(120s)
  tab = open_after("4", "ROAN up RAN RANT up GRANT pearl up")
  wait(1s)
  expect trail(tab) == "RAN ROAN RAN RANT GRANT"
  expect card_stars(tab) == "3 of 3 stars"
  tab.click("Reefs")
  expect tab.texts(css(".atlas .total, .atlas .badges")) == ["3 of 36 stars", "1 of 12 unaided"]
}
