import ./destination { ChapterNumber, Destination }
import ./explorer { Escape, best_escape, escape_of }
import ./level { Level, course_for }
import ./outings { after_words, cave_of, level_at, situations }
import ./pilot { Course, all_swims, offers, swim_until }
import ./plan { Chamber, Plan, current, gap, shell }
import ./sounder { slow_best }
import ./wording { hint_text }

// Returns the dive after doing as the hints say, until it's over or they say to undo.
fn obeyed(level: Level, take dive: Dive) -> Dive {
  for _ in 0..100 {
    if dive.is_free() { return dive }
    dive = hinted_course(level, dive)?.end else return dive
  }

  panic("the hints go round in circles")
}

// Returns the moves that carry out the next hint, or none if it says to undo.
pub fn hinted_course(level: Level, dive: Dive) -> Course? {
  row = dive.fish.row
  :way_out(lead, _) = hint_for(dive, level.caves) else return none
  course = match lead {
    :goal(goal) => course_for(goal, cave_of(level, dive), dive)
    :swim_on => swim_until(dive, there => there.fish.row == row - 1)
    :swim_back => {
      below = level.caves.last_where(cave => cave.shelf >= row) else panic("there's none below")
      swim_until(dive, there => below.has_row(there.fish.row))
    }
  }

  some(course else panic("the hint can't be followed"))
}

test "from the start, the hints win the pearl in par" (number: ChapterNumber) {
  level = level_at("{number}")
  end = obeyed(level, level.start)
  expect end.is_free() and end.has_pearl and end.change_count() == level.par()
}

test "a word that leads nowhere is sent back down" {
  level = level_at("3")
  expect hint_for(after_words(level, "HEAR up"), level.caves) == :way_out(:swim_back, true)
}

test "a fish that's swept away from its letters is told to undo" {
  level = level_at("1")
  var dive = after_words(level, "PLAN up PAN")
  dive =
    swim_until(dive, there => level.caves[0].has_row(there.fish.row))?.end else panic("it's swept")
  expect hint_for(dive, level.caves) == :undo
}

test "a fish in a current is told to leave it, and not to shrink there" {
  level = level_at("1")
  (words, lead) = each(("PLAN up PLANT pearl", Lead.swim_on), ("PLAN up PLANT", :swim_back))
  dive = after_words(level, words)
  wedged =
    swim_until(dive, there => there.fish.row == level.caves[1].shelf)?.end else panic("it fits")
  expect hint_for(wedged, level.caves) == :way_out(lead, true)
}

test "a hint turns back for the pearl, and says when it leaves it behind" {
  level = level_at("1")
  passed_by = after_words(level, "PLAN up PLANT up")
  expect advice(level, passed_by) == "Hint: swim back down a cave."
  expect escape_of(obeyed(level, passed_by)) == Escape { has_pearl: true, changes: 4 }
  expect hint_for(after_words(level, "PLAN up PLANT up PANT"), level.caves)
    is :way_out(:goal(_), false)
  expect hint_for(level.start, level.caves) is :way_out(:goal(_), true)
}

test "a fish fetches the pearl before it turns back" {
  level = level_of("PAN", [
    Chamber { letters: "LT".bytes, gate: current(4) },
    Chamber { letters: [], gate: shell('T', 4), oyster: 'A' },
  ])

  var dive = after_words(level, "PLAN up")
  expect hint_for(dive, level.caves) == :way_out(:goal(:fetch_pearl), true)
  dive = hinted_course(level, dive)?.end else panic("there's a way")
  expect hint_for(dive, level.caves) == :way_out(:swim_back, true)
}

fn advice(level: Level, dive: Dive) -> Text {
  hint_text(hint_for(dive, level.caves), cave_of(level, dive).gate)
}

test "a hint in the last gate says that swimming on leaves the pearl behind" {
  level = level_at("1")
  dive = after_words(level, "PLAN up PLANT up PANT ANT")
  in_gate = swim_until(dive, there => there.fish.row == 1)?.end else panic("it fits")
  expect advice(level, in_gate) == "Hint: swim on up. This way leaves the pearl behind."
}

test "a hint in the last gate turns back for a pearl that can still be won" {
  level = level_at("3")
  dive = after_words(level, "PEAR up PEARL up EARL EAR")
  in_gate = swim_until(dive, there => there.fish.row == 1)?.end else panic("it fits")
  expect hint_for(in_gate, level.caves) == :way_out(:swim_back, true)
  expect escape_of(obeyed(level, in_gate)) == Escape { has_pearl: true, changes: level.par() }
}

// This is how the dive will end, according to the sounder.
fn promise(level: Level, dive: Dive) -> Escape? {
  var sounder = Sounder()
  way = try sounder.hinted_way(Position.of(dive, level.caves))
  Escape { has_pearl: way.has_pearl, changes: dive.change_count() + way.changes }
}

test "the hints end as promised, and warn a player who'd get out without the pearl" (
  destination: Destination,
  seed: u32,
) {
  set_time_limit(300s)
  level = destination.level()
  for dive in situations(level, seed) {
    end = obeyed(level, dive)
    is_warned = advice(level, dive).ends_with("This way leaves the pearl behind.")
    expect is_warned == (end.is_free() and not end.has_pearl)
    expect escape_of(end) == promise(level, dive)
  }
}

// Random play seldom comes to these, so this tries every place that the fish can swim to from each.
test "the hints end as promised from an added word, and from a way that needs one" {
  set_time_limit(300s)
  (number, words) = each(
    (2, "BOAR up BOARD BARD BAD BRAD BRA"),
    (4, "ROAN"),
    (5, "FINK INK up PINK PIN PI"),
    (7, "WE AWE AW CAW"),
    (9, "WINDY pearl WIND WIN IN up KIN KIND KID ID"),
    (9, "WINDY pearl WIND WIN IN up INK RINK DRINK up RINK INK up"),
    (12, "SEAR SWEAR WEAR WAR WARM up ARM AM RAM GRAM"),
  )
  level = level_at("{number}")
  dive = after_words(level, words)
  expect promise(level, dive) is not none
  for course in all_swims(dive).filter(course => not course.end.is_free()) {
    expect escape_of(obeyed(level, course.end)) == promise(level, course.end)
  }
}

// The best way takes 3 changes and leaves the pearl.
test "the promise allows for hints that turn back later, and do better than the best way" {
  level = level_at("5")
  dive = after_words(level, "FINK INK up IN PIN PINK PINKY up PINK")
  expect slow_best(dive, level.caves, there => best_escape(there, :in_caves))
    == Escape { has_pearl: false, changes: 7 + 3 }
  expect promise(level, dive) == Escape { has_pearl: true, changes: 7 + 9 }
  expect escape_of(obeyed(level, dive)) == promise(level, dive)
  expect advice(level, dive) == "Hint: make PINKY."
}

// Each choice picks a place to swim to, and a word to try there.
fn wandered(level: Level, choices: [(u8, u8)]) -> Dive {
  var dive = copy level.start
  for (place, word) in choices.first_items(12) {
    swims = all_swims(dive).filter(course => not course.end.is_free())
    dive = swims[swims.size - 1 - Int(place) % swims.size].end
    words = offers(dive)
    if not words.is_empty() {
      dive = dive.after(:change(words[Int(word) % words.size].change)) else dive
    }
  }

  dive
}

type FirstEight = Int where 1 <= it <= 8

test "after any wandering, hints that start out for the sea get there" (
  number: FirstEight,
  choices: List<(u8, u8)>,
) {
  set_time_limit(120s)
  level = level_at("{number}")
  dive = wandered(level, choices)
  expect obeyed(level, dive).is_free() == (hint_for(dive, level.caves) != :undo)
}

test "after any wandering, hints do as well as a search on the grid, and give up only if it does" (
  number: FirstEight,
  choices: List<(u8, u8)>,
) {
  set_time_limit(300s)
  level = level_at("{number}")
  dive = wandered(level, choices)
  hint = hint_for(dive, level.caves)
  best = slow_best(dive, level.caves, there => best_escape(there, :in_caves)) else {
    expect hint == :undo
    return
  }

  // They do better than that only by turning back along the way.
  end = escape_of(obeyed(level, dive)) else panic("there's a way")
  expect end == promise(level, dive)
  expect (not end.has_pearl, end.changes) <= (not best.has_pearl, best.changes)
  expect end == best or turns_back_later(level, dive)
  expect hint is :way_out(_, keeps_pearl) and keeps_pearl == end.has_pearl
}

fn turns_back_later(level: Level, take dive: Dive) -> Bool {
  var has_set_out = false
  while not dive.is_free() {
    hint = hint_for(dive, level.caves)
    if hint is :way_out(:swim_back, _) and has_set_out { return true }
    if hint is :way_out(:goal(:become(_) | :climb), _) { has_set_out = true }
    dive = hinted_course(level, dive)?.end else panic("there's a way")
  }

  false
}

// The hints don't look for a way that ferries letters through a gate. Here there's one, of 14 more
// changes, so "no way straight up" mustn't be taken to mean that the fish is stranded.
test "a hint says to undo where the only way out is by changing in a gate" {
  set_time_limit(300s)
  level = level_at("6")
  dive = wandered(level, [(0, 93), (0, 61), (0, 255), (92, 215)])
  expect dive.fish.word == "HER".bytes and level.caves[0].letters(dive).sorted() == "COT".bytes
  expect hint_for(dive, level.caves) == :undo and best_escape(dive, :in_caves) is none
  expect best_escape(dive, :anywhere)
    == Escape { has_pearl: false, changes: dive.change_count() + 14 }
}

test "a fish in any gate of a route is told to swim on, and still gets out in par" {
  set_time_limit(120s)
  level = level_at("{each(1..=8)}")
  var dive = copy level.start
  for move in level.route {
    dive.play(move)
    if level.caves.any(cave => cave.shelf == dive.fish.row) {
      expect hint_for(dive, level.caves) == :way_out(:swim_on, true)
      expect escape_of(obeyed(level, dive)) == Escape { has_pearl: true, changes: level.par() }
    }
  }
}

fn level_of(word: Str, take chambers: List<Chamber>) -> Level {
  Level.build(Plan { word: word.bytes, chambers }, 1) else panic("it has a route")
}

test "a hint never asks for a word that's too wide for the cave" {
  level = level_of("PLAN", [
    Chamber { letters: [], gate: current(4), oyster: 'A' },
    Chamber { letters: "T".bytes, gate: shell('T', 4), room: 4 },
  ])

  // By way of PLANT would be just as quick, if there were room.
  dive = after_words(level, "pearl up")
  expect hint_for(dive, level.caves) == :way_out(:goal(:become("PAN".bytes)), true)
}

test "a fish is sent back for a letter that it left two caves down" {
  level = level_of("PAN", [
    Chamber { letters: "T".bytes, gate: gap(4), oyster: 'A' },
    Chamber { letters: [], gate: gap(4) },
    Chamber { letters: [], gate: shell('T', 4) },
  ])

  dive = after_words(level, "pearl up up")
  expect hint_for(dive, level.caves) == :way_out(:swim_back, true)
  expect escape_of(obeyed(level, dive)) == Escape { has_pearl: true, changes: 1 }
}
