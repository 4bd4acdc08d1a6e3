import ./destination { ChapterNumber, Destination }
import ./explorer { Escape, best_escape, escape_of }
import ./level { Level, course_for }
import ./outings { situations }
import ./pilot { all_swims, offers }
import ./plan { current, gap, shell }
import ./wording { hint_text }

// Returns the dive after doing as the hints say, until it's over or they say to undo.
fn obeyed(level: Level, take dive: Dive) -> Dive {
  for _ in 0..100 {
    if dive.is_free() { return dive }
    here = cave_index(level.caves, dive.fish.row)
    course = match hint_for(dive, level.caves) {
      :step(step, _) => course_for(step, level.caves[here], dive)
      :swim_on(_) => swim_until(dive, there => there.fish.row == dive.fish.row - 1)
      :swim_back(_) => swim_until(dive, there => level.caves[here - 1].has_row(there.fish.row))
      :undo => return dive
    }

    dive = course?.end else panic("the hint can't be followed")
  }

  panic("the hints go round in circles")
}

fn chapter(number: ChapterNumber) -> Level { Destination.chapter(number).level() }

fn after_steps(level: Level, steps: [Step]) -> Dive {
  var dive = copy level.start
  for step in steps {
    cave = level.caves[cave_index(level.caves, dive.fish.row)]
    dive = course_for(step, cave, dive)?.end else panic("that step can't be taken")
  }

  dive
}

test "from the start, the hints win the pearl in par" (number: ChapterNumber) {
  level = chapter(number)
  end = obeyed(level, level.start)
  expect end.is_free() and end.has_pearl and end.change_count() == level.par()
}

test "a word that leads nowhere is sent back down" {
  level = chapter(3)
  expect hint_for(after_steps(level, [:become("HEAR".bytes), :climb]), level.caves)
    == :swim_back(true)
}

test "a fish that's swept away from its letters is told to undo" {
  level = chapter(1)
  var dive = after_steps(level, [:become("PLAN".bytes), :climb, :become("PAN".bytes)])
  dive =
    swim_until(dive, there => level.caves[0].has_row(there.fish.row))?.end else panic("it's swept")
  expect hint_for(dive, level.caves) == :undo
}

test "a fish in a current is told to leave it, and not to shrink there" {
  level = chapter(1)
  dive = after_steps(level, [:become("PLAN".bytes), :climb, :become("PLANT".bytes)])
  wedged =
    swim_until(dive, there => there.fish.row == level.caves[1].shelf)?.end else panic("it fits")
  expect hint_for(wedged, level.caves) == :swim_on(false)
}

test "a hint says when it leaves the pearl behind" {
  level = chapter(6)
  dive = after_steps(level, [:become("SORE".bytes), :become("ORE".bytes), :climb])
  expect hint_for(dive, level.caves) is :step(_, false)
  expect hint_for(level.start, level.caves) is :step(_, true)
}

fn advice(level: Level, dive: Dive) -> Text {
  hint_text(hint_for(dive, level.caves), level.caves[cave_index(level.caves, dive.fish.row)].gate)
}

test "a hint in the last gate says that swimming on leaves the pearl behind" {
  level = chapter(3)
  dive = after_steps(level, [
    :become("PEAR".bytes),
    :climb,
    :become("PEARL".bytes),
    :climb,
    :become("EARL".bytes),
    :become("EAR".bytes),
  ])

  in_gate = swim_until(dive, there => there.fish.row == 1)?.end else panic("it fits")
  expect advice(level, in_gate) == "Hint: swim on up. This way leaves the pearl behind."
}

test "every hint warns a player who'd get out without the pearl by following it" (
  destination: Destination,
  seed: u32,
) {
  set_time_limit(300s)
  level = destination.level()
  for dive in situations(level, seed) {
    end = obeyed(level, dive)
    is_warned = advice(level, dive).ends_with("This way leaves the pearl behind.")

    // A fish that's sent back down may happen to brush past the oyster.
    is_lucky = end.has_pearl
      and advice(level, dive).contains("Swim back")
      and not dive.has_pearl
      and dive.fish.word.has(dive.oyster.letter)
    expect is_warned == (end.is_free() and not end.has_pearl) or is_lucky
  }
}

// Each choice picks a place to swim to, and a word to try there.
fn wandered(level: Level, choices: [(u8, u8)]) -> Dive {
  var dive = copy level.start
  for (place, word) in choices.first_items(12) {
    swims = all_swims(dive).filter(course => not course.end.is_free())
    dive = swims[swims.size - 1 - Int(place) % swims.size].end
    words = offers(dive)
    if not words.is_empty() {
      dive = dive.after(:change(words[Int(word) % words.size].change)) else dive
    }
  }

  dive
}

type EarlyChapter = Int where 1 <= it <= 8

test "after any wandering, hints that start out for the sea get there" (
  number: EarlyChapter,
  choices: List<(u8, u8)>,
) {
  set_time_limit(120s)
  level = chapter(number)
  dive = wandered(level, choices)
  expect obeyed(level, dive).is_free() == (hint_for(dive, level.caves) != :undo)
}

test "after any wandering, hints do as well as a search on the grid, and give up only if it does" (
  number: EarlyChapter,
  choices: List<(u8, u8)>,
) {
  set_time_limit(300s)
  level = chapter(number)
  dive = wandered(level, choices)
  hint = hint_for(dive, level.caves)
  if best_escape(dive, :in_caves) is some(best) {
    expect hint is :step(_, _) | :swim_on(_)
    expect escape_of(obeyed(level, dive)) == best
    if hint is :step(_, keeps_pearl) | :swim_on(keeps_pearl) {
      expect keeps_pearl == best.has_pearl
    }
  } else {
    // One place in each row stands for the rest, since swimming loses nothing.
    rows = Map.of(all_swims(dive), course => (course.end.fish.row, course.end))
    can_go_back = rows.any((_, there) => best_escape(there, :in_caves) is not none)
    if can_go_back { expect hint is :swim_back(_) } else { expect hint == :undo }
  }
}

// The hints don't look for a way that ferries letters through a gate. Here there's one, of 14 more
// changes, so "no way straight up" mustn't be taken to mean that the fish is stranded.
test "a hint says to undo where the only way out is by changing in a gate" {
  set_time_limit(300s)
  level = chapter(6)
  dive = wandered(level, [(0, 93), (0, 61), (0, 255), (92, 215)])
  expect dive.fish.word == "HER".bytes and level.caves[0].letters(dive).sorted() == "COT".bytes
  expect hint_for(dive, level.caves) == :undo and best_escape(dive, :in_caves) is none
  expect best_escape(dive, :anywhere)
    == Escape { has_pearl: false, changes: dive.change_count() + 14 }
}

test "a fish in any gate of a route is told to swim on, and still gets out in par" {
  set_time_limit(120s)
  level = chapter(each(1, 2, 3, 4, 5, 6, 7, 8))
  var dive = copy level.start
  for move in level.route {
    dive.play(move)
    if level.caves.any(cave => cave.shelf == dive.fish.row) {
      expect hint_for(dive, level.caves) == :swim_on(true)
      expect escape_of(obeyed(level, dive)) == Escape { has_pearl: true, changes: level.par() }
    }
  }
}

fn level_of(word: Str, take chambers: List<Chamber>) -> Level {
  Level.build(Plan { word: word.bytes, chambers }, 1) else panic("it has a route")
}

test "a hint never asks for a word that's too wide for the cave" {
  level = level_of("PLAN", [
    Chamber { letters: [], gate: current(4), oyster: 'A' },
    Chamber { letters: "T".bytes, gate: shell('T', 4), room: 4 },
  ])

  // By way of PLANT would be just as quick, if there were room.
  dive = after_steps(level, [:fetch_pearl, :climb])
  expect hint_for(dive, level.caves) == :step(:become("PAN".bytes), true)
}

test "a fish is sent back for a letter that it left two caves down" {
  level = level_of("PAN", [
    Chamber { letters: "T".bytes, gate: gap(4), oyster: 'A' },
    Chamber { letters: [], gate: gap(4) },
    Chamber { letters: [], gate: shell('T', 4) },
  ])

  dive = after_steps(level, [:fetch_pearl, :climb, :climb])
  expect hint_for(dive, level.caves) == :swim_back(true)
  expect escape_of(obeyed(level, dive)) == Escape { has_pearl: true, changes: 1 }
}
