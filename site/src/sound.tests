import test_tabs { BrowserTab, css }
import ./player { finish_first_reef, open_reef, press_each, status, trail }

type Ear { notes: List<Note> = [] }

Ear is Speaker {
  fn play(edit self, note: Note) { @notes.push(note) }
}

with test_tabs, Speaker = Ear {}

// Returns the notes that these keys play.
fn heard_after(tab: BrowserTab, keys: Str) -> List<Note> {
  before = Speaker.notes.size
  press_each(tab, keys)
  Speaker.notes[before..]
}

const every_sound: List<Sound> = [
  :swell(3), :swell(4), :swell(5), :swell(6), :shrink(2), :shrink(3), :shrink(4), :shrink(5), :bump,
  :whoosh, :pearl, :fanfare,
]

test "each sound has notes, which no other sound has" {
  expect every_sound.all(sound => not notes(sound).is_empty())
  expect every_sound.all(sound => every_sound.count(other => notes(other) == notes(sound)) == 1)
}

test "a swell rises to its word's pitch, and a shrink falls to it" {
  set_time_limit(120s)
  tab = open_reef()
  expect heard_after(tab, "l") == [Note { from: 264.0, to: 440.0, length: 0.22 }]
  expect heard_after(tab, "l") == [Note { from: 523.3 * 1.7, to: 523.3, length: 0.18 }]
}

test "a dive plays each change, the pearl and then the fanfare, and its swims are silent" {
  set_time_limit(120s)
  finish_first_reef(open_reef())
  sounds: List<Sound> = [:swell(4), :swell(5), :pearl, :shrink(4), :shrink(3), :fanfare]
  expect Speaker.notes == sounds.flat_map(sound => notes(sound))
}

test "a bump is heard only if it's explained" {
  set_time_limit(120s)
  tab = open_reef()
  expect heard_after(tab, "down down down") == []
  expect heard_after(tab, "a") == notes(:bump) and status(tab) == "PN isn't in the word list."
}

test "a sweep is heard, whether the fish shrinks in a current or swims into one" {
  set_time_limit(120s)
  tab = open_reef()
  press_each(tab, "l up right right up")
  expect heard_after(tab, "l") == notes(:shrink(3)) + notes(:whoosh)
  press_each(tab, "backspace up l")
  expect heard_after(tab, "down") == notes(:whoosh)
}

test "a page that catches up is silent" {
  set_time_limit(120s)
  (tab, other) = (open_reef(), open_reef())
  expect heard_after(tab, "l") == notes(:swell(4)) and trail(other) == "PAN PLAN"
}

test "with the sound off nothing plays, until it's turned on again" {
  set_time_limit(120s)
  tab = open_reef()
  tab.click("Turn sound off")
  press_each(tab, "a l up right right up l")
  tab.click("Restart")
  finish_first_reef(tab)
  expect tab.count(css(".finish")) == 1 and Speaker.notes == []
  tab.click("Turn sound on")
  tab.click("Swim it again")
  expect heard_after(tab, "l") == notes(:swell(4))
}
