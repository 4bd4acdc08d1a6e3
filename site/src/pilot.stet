// Finds the moves that get a fish somewhere, by trying them on copies of its dive.
import ./dive { Change, Dive, Move }
import ./reef { Direction, Reef }
import ./words { Letter, Word, inserted, is_listed, removed }

// An offer is a change that makes a listed word. There may still be no room for it.
pub data Offer { word: Word, letter: Letter, at: Int, change: Change }

pub fn Offer.is_swell(self) -> Bool { @change is :swell(_, _) }

// Returns an offer for each word that the fish could become with the letters in reach. The longer
// words come first.
pub fn offers(dive: Dive) -> List<Offer> {
  word = dive.fish.word
  var found = List<Offer>()
  for tile in dive.loose.filter(tile => dive.fish.reaches(tile.cell)) {
    for at in 0..=word.size {
      longer = inserted(word, at, tile.letter)
      keep_if_new(edit found, Offer {
        word: longer,
        letter: tile.letter,
        at,
        change: :swell(tile, at),
      })
    }
  }

  for at, letter in word {
    keep_if_new(edit found, Offer { word: removed(word, at), letter, at, change: :shrink(at) })
  }

  found
}

fn keep_if_new(edit found: List<Offer>, take offer: Offer) {
  if is_listed(offer.word) and not found.any(other => other.word == offer.word) {
    found.push(offer)
  }
}

// A course is some moves, and the dive as it is after them.
pub data Course { moves: List<Move>, end: Dive }

// Returns the shortest swim to a place where `is_there` holds.
pub fn swim_until(dive: Dive, is_there: fn(Dive) -> Bool) -> Course? {
  all_swims(dive).first_where(course => is_there(course.end))
}

// Returns the shortest swim to each place that the fish can get to as it is, nearest first.
pub fn all_swims(dive: Dive) -> List<Course> {
  claim terminates

  var courses: List<Course> = [Course { moves: [], end: dive }], next = 0
  var seen = Set.of([(dive.fish.left, dive.fish.row)])
  while next < courses.size {
    invariant 0 <= next and are_distinct_places(courses, seen, dive)
    decreases places(dive.reef.value).size - next

    proof pigeonhole(courses, place_of, places(dive.reef.value))
    from = copy courses[next]
    next += 1
    for direction in Direction.all {
      invariant are_distinct_places(courses, seen, dive)

      end = from.end.after(:swim(direction)) else continue
      place = (end.fish.left, end.fish.row)
      if seen.has(place) { continue }
      seen.add(place)
      courses.push(Course { moves: from.moves + [Move.swim(direction)], end })
    }
  }

  courses
}

// The search ends because no place is listed twice, and the reef has only so many.
spec fn are_distinct_places(courses: [Course], seen: Set<(Int, Int)>, dive: Dive) -> Bool {
  courses.all_distinct(place_of) and every course in courses {
    seen.has(place_of(course))
      and identical(course.end.reef, dive.reef)
      and places(dive.reef.value).has(place_of(course))
  }
}

spec fn place_of(course: Course) -> (Int, Int) { (course.end.fish.left, course.end.fish.row) }

spec fn places(reef: Reef) -> [(Int, Int)] {
  claim every row, cells in reef.rows {
    every column in 0..cells.size { result.has((column, row)) }
  }

  range_list(0, reef.rows.size)
    .flat_map(row => range_list(0, reef.rows[row].size).map(column => (column, row)))
}

// Returns the change that would make this word where the fish is now.
pub fn change_to(dive: Dive, word: [Letter]) -> Change? {
  offer = try offers(dive).first_where(offer => offer.word == word)
  if dive.after(:change(offer.change)) is none { none } else { offer.change }
}
