import ./journey { help_going_back, lagoon_start, perform, some_deeds, undo_all }
import ./outings { level_at }
import ./sketches { fish_at, sketch_dive }
import ./words { spell }

fn reopened(text: Str, code: Str, start: Dive) -> Journey? {
  (try Bookmark.read(text, code)).resume(start)
}

// This has a good checksum, as someone who has read the code could give it.
pub fn forged(
  code: Str,
  steps: Str,
  undo_count: Int = 0,
  is_under_way: Bool = true,
  turn: Int = 1,
) -> Text {
  Bookmark { turn, is_under_way, steps, undo_count, is_helped: false }.write(code)
}

test "a journey comes back as it was, unless it's in the open sea" (seed: Int) {
  start = lagoon_start()
  var journey = Journey(start)
  for deed in some_deeds(seed) {
    perform(edit journey, deed)
    back = reopened(Bookmark.of(journey, 7).write("1"), "1", start)
    expect back.map(it => undo_all(it))
      == if journey.dive.is_free() { none } else { some(undo_all(journey)) }
    if back is some(it) { expect help_going_back(it) == help_going_back(journey) }
  }
}

// The fish often gets out here, so Undo has several finishes to come back to. The model is a stack
// that has, for each of Undo's dives, whether it was helped as it got out.
test "a finish is as helped as when the fish got out, whatever comes after it" (seed: Int) {
  start = sketch_dive(".....\n#...#\n#####", fish_at("PAN", 1, 1))
  var journey = Journey(start), finish: Bool? = none, finishes = List<Bool?>()
  for at, deed in some_deeds(seed) {
    undo_count = journey.undo_count()
    perform(edit journey, deed)
    if journey.undo_count() > undo_count { finishes.push(finish.take()) }
    if journey.undo_count() < undo_count { finish = finishes.pop() else panic("it was pushed") }

    if journey.dive.is_free() {
      if finish is none { finish = journey.is_helped() }
      expect finish == (journey.help == :helped)
    } else if at % 3 == 0 {
      journey = reopened(Bookmark.of(journey, 1).write("1"), "1", start) else panic("it's sound")
    }
  }
}

test "a reef of the voyage comes back from a step before its end" {
  level = level_at(each("1", "5", "8", "12"))
  var journey = Journey(level.start)
  for move in level.route[..level.route.size - 1] { expect journey.advance(:move(move)) }
  back = reopened(Bookmark.of(journey, 1).write("x"), "x", level.start) else panic("it was played")
  expect undo_all(back) == undo_all(journey) and back.dive.has_pearl
}

// Players have dives that are saved like these, with each kind of step. The first is from before
// there were badges.
const old_sample = `{"turn":3,"is_under_way":true,"steps":"u u T,2,2,3 -3 d d r ! l L,1,4,1","undo_count":4,"checksum":2297926797}`

const sample = `{"turn":3,"is_under_way":true,"steps":"u u T,2,2,3 -3 d d r ! ?! l L,1,4,1","undo_count":5,"is_helped":false,"checksum":1947624715}`

test "a dive that was saved before there were badges still opens, and counts as helped" {
  back = reopened(old_sample, "1", lagoon_start()) else panic("it's sound")
  expect undo_all(back).map(dive => spell(dive.fish.word)) == ["PLAN", "PAN", "PAN", "PANT", "PAN"]
  expect help_going_back(back) == [true, true, true, true, true]
  expect reopened(Bookmark.of(back, 3).write("1"), "1", lagoon_start()) == back
}

test "a dive that this version saved still opens" {
  back = reopened(sample, "1", lagoon_start()) else panic("it's sound")
  expect undo_all(back).map(dive => spell(dive.fish.word))
    == ["PLAN", "PAN", "PAN", "PAN", "PANT", "PAN"]
  expect help_going_back(back) == [false, false, true, true, true, true]
  expect Bookmark.of(back, 3).write("1") == sample
}

test "a finish that was saved before there were badges is helped, unlike one from since" {
  start = sketch_dive(".....\n#...#\n#####", fish_at("PAN", 1, 1))
  is_helped: Bool? = each(none, some(false), some(true))
  saved = Bookmark { turn: 1, is_under_way: false, steps: "u !", undo_count: 1, is_helped }
  var back = reopened(saved.write("1"), "1", start) else panic("it's sound")
  expect back.undo() and back.dive.is_free() and (back.help == :helped) == (is_helped is none)
}

test "a text with any one character changed, added or lost is refused, or means the same" {
  start = lagoon_start()
  text = each(old_sample, sample)
  sound = Bookmark.read(text, "1")
  for at in 0..text.size {
    expect Bookmark.read(text[..at], "1") is none
    for mark in ["", " ", "0", "1", "2", "u", "l", "r", "-", "!", "\"", ","] {
      for rest in [text[at..], text[at + 1..]] {
        damaged = Bookmark.read("{text[..at]}{mark}{rest}", "1")
        expect damaged is none or damaged == sound
      }
    }
  }

  expect sound is not none and reopened(text, "2", start) is none
}

test "help can't be edited out of a saved dive" {
  expect Bookmark.read(sample.replace("?!", "!"), "1") is none
  expect Bookmark.read(old_sample.replace(`"checksum"`, `"is_helped":false,"checksum"`), "1")
    is none
}

test "a good checksum doesn't excuse steps that can't be read or played" {
  start = lagoon_start()
  expect reopened(forged("1", "L,1,4,1"), "1", start) is not none
  huge = "{Int.max_value()}"
  for steps in [
    "x",
    "é",
    "-",
    "-9",
    "--1",
    "-{huge}",
    "L,1,4",
    "LL,1,4,1",
    ",1,4,1",
    "T,1,4,3",
    "T,2,2,3",
    "L,1,4,{huge}",
    "L,{huge},-{huge},1",
    "d",
    "u u u u",
    "! r",
  ] {
    expect reopened(forged("1", steps), "1", start) is none
  }

  expect reopened(forged("1", "L,1,4,1", undo_count: 2), "1", start) is none
  expect reopened(forged("1", "L,1,4,1", is_under_way: false), "1", start) is none
  expect reopened(forged("1", ""), "1", start) is none
}
