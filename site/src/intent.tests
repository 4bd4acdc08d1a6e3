import ./destination { Destination }
import ./outings { after_moves, cave_of, situations }
import ./pilot { change_to }
import ./plan { gap }
import ./reef { Fish }
import ./space { cell_center }
import ./words { Word }
import ./sketches { fish_at, sketch_dive, tile_at }

const lagoon = """
  ............
  #......s...#
  ########___#
  #..........#
  #l.t.....x.#
  ############
  """

const lower_cave = Cave { left: 1, right: 11, shelf: 2, floor: 5, gate: gap(3), gate_left: 8 }

fn dive_as(word: Str, left: Int, row: Int) -> Dive { sketch_dive(lagoon, fish_at(word, left, row)) }

fn outcome(dive: Dive, intent: Intent) -> Fish { after_moves(dive, intent.moves).fish }

test "an arrow slides a fish into an opening that it just misses, and no farther" {
  near = dive_as("PAN", 6, 3)
  expect outcome(near, for_arrow(near, :up)) == fish_at("PAN", 8, 2)
  expect for_arrow(dive_as("PAN", 5, 3), :up).moves == [:swim(:up)]
  expect for_arrow(dive_as("PLAN", 7, 3), :up).moves == [:swim(:up)]
}

test "a typed letter is swallowed, dropped or fetched" {
  dive = dive_as("PAN", 4, 3)
  expect outcome(dive, for_typed(dive, lower_cave, 'T')) == fish_at("PANT", 4, 3)
  expect outcome(dive, for_typed(dive, lower_cave, 'P')) == fish_at("AN", 5, 3)
  expect outcome(dive, for_typed(dive, lower_cave, 'L')) == fish_at("PLAN", 1, 3)
}

test "a typed letter that can't be used gets a remark" {
  dive = dive_as("PAN", 4, 3)
  expect for_typed(dive, lower_cave, 'S') == Intent { remark: "There's no S in this cave." }
  expect for_typed(dive, lower_cave, 'X').remark == "Adding X to PAN doesn't make a listed word."
  expect for_typed(dive, lower_cave, 'A').moves == [:change(:shrink(1))]
}

test "a letter that makes two words is left for the player to choose" {
  expect for_tile(dive_as("PAN", 6, 1), tile_at('S', 7, 1))
    == Intent { remark: "Pick a word: SPAN or PANS." }
}

test "typing a letter that could be dropped here, or swallowed after a swim, asks which" {
  dive = dive_as("PLANT", 6, 3)
  expect for_typed(dive, lower_cave, 'L').moves == [:change(:shrink(1))]

  short = dive_as("PAL", 7, 3)
  intent = for_typed(short, lower_cave, 'L')
  expect intent.remark == "Pick a word: PALL or PA."
  expect outcome(short, intent) == fish_at("PAL", 2, 3)

  // The S is in the cave above.
  expect for_typed(dive_as("PAS", 7, 3), lower_cave, 'S').moves == [:change(:shrink(2))]
}

test "a fish leaves a gap to make room for a tapped letter" {
  dive = dive_as("AND", 8, 2)
  expect outcome(dive, for_tile(dive, tile_at('S', 7, 1))) == fish_at("SAND", 7, 1)
}

test "a fish leaves a gap to make room for a typed letter" {
  dive = dive_as("AND", 8, 2)
  upper_cave = Cave { ..lower_cave, shelf: 0, floor: 2 }
  expect outcome(dive, for_typed(dive, upper_cave, 'S')) == fish_at("SAND", 7, 1)
}

test "a fish centers itself on the cell that it's sent to" {
  dive = dive_as("AND", 1, 4)
  expect outcome(dive, for_cell(dive, Cell { column: 4, row: 1 })) == fish_at("AND", 3, 1)
}

test "a fish that's too wide to get there nudges the shelf" {
  moves = for_cell(dive_as("PLAN", 1, 4), Cell { column: 3, row: 1 }).moves
  expect moves == [:swim(:up), :swim(:up)]
}

fn tap(dive: Dive, column: Int, row: Int) -> Intent {
  for_tap(dive, cell_center(Cell { column, row }))
}

test "a tap on a letter swallows or drops it, and one on rock does nothing" {
  dive = dive_as("PAN", 5, 3)
  expect outcome(dive, tap(dive, 3, 4)) == fish_at("PANT", 4, 3)
  expect outcome(dive, tap(dive, 5, 3)) == fish_at("AN", 6, 3)
  expect outcome(dive, tap(dive, 7, 3)) == fish_at("PA", 5, 3)
  expect tap(dive, 2, 2) == Intent {}
}

test "a tap on a gate goes through it, from either side" {
  below = dive_as("PAN", 1, 3)
  expect outcome(below, tap(below, 9, 2)) == fish_at("PAN", 8, 1)
  above = dive_as("PAN", 1, 1)
  expect outcome(above, tap(above, 9, 2)) == fish_at("PAN", 8, 3)
}

test "only a tap on the sea or the sky ends the dive" {
  dive = sketch_dive("......\n#..###\n#..#.#\n######", fish_at("AN", 1, 2))
  expect outcome(dive, tap(dive, 4, 2)).row == 2
  expect outcome(dive, tap(dive, 30, -2)).row == sea_row
}

test "a tap on the oyster fetches the pearl, or says which letter it takes" {
  sketch = "########\n#.....*#\n########"
  expect tap(sketch_dive(sketch, fish_at("ANT", 1, 1)), 6, 1).moves
    == [:swim(:right), :swim(:right)]
  expect tap(sketch_dive(sketch, fish_at("PAN", 1, 1)), 6, 1)
    == Intent { remark: "The oyster only opens for a word with T in it." }
}

// This is true if the intent changes the word, or asks the player to pick one that can be made.
fn uses_letter(take dive: Dive, intent: Intent) -> Bool {
  for move in intent.moves {
    dive = dive.after(move) else return false
    if move is :change(_) { return true }
  }

  listed = intent.remark?.strip_prefix("Pick a word: ")?.strip_suffix(".") else return false
  listed.split_text(" or ").any(word => change_to(dive, word) is not none)
}

test "a letter in reach or in this cave can be used by typing it, if it can by tapping it" (
  destination: Destination,
  seed: u32,
) {
  set_time_limit(300s)
  level = destination.level()
  for dive in situations(level, seed) {
    cave = cave_of(level, dive)
    for i, tile in dive.loose {
      if not dive.fish.reaches(tile.cell) and not cave.has_row(tile.cell.row) { continue }
      if uses_letter(dive, for_tap(dive, berths(dive)[i].point)) {
        expect uses_letter(dive, for_typed(dive, cave, tile.letter))
      }
    }
  }
}

// Returns each word that can be made at one of these places, by swallowing or dropping the letter.
fn words_by(letter: Letter, places: [Dive]) -> List<Word> {
  possible = places.flat_map(
    there => offers(there)
      .filter(offer => offer.letter == letter and there.after(:change(offer.change)) is not none)
  )
  Set.of(possible.map(offer => offer.word)).keys()
}

test "a typed letter is only dropped unasked if this cave has no other use for it" (
  destination: Destination,
  seed: u32,
) {
  set_time_limit(300s)
  level = destination.level()
  for dive in situations(level, seed) {
    cave = cave_of(level, dive)
    places = all_swims(dive).map(course => course.end).filter(there => cave.has_row(there.fish.row))
    for letter in dive.fish.word {
      here = words_by(letter, [dive])
      if not here.any(word => word.size < dive.fish.word.size) { continue }

      intent = for_typed(dive, cave, letter)
      words = words_by(letter, places + [dive])
      if words is [only] {
        expect intent.moves.size <= 1 and uses_letter(dive, intent)
        expect intent.remark is not none or outcome(dive, intent).word == only
        continue
      }

      there = after_moves(dive, intent.moves)
      expect there.change_count() == dive.change_count()
      expect there == dive or cave.has_row(there.fish.row)
      asked = (intent.remark else "").replace(".", "").words().list()
      for word in words {
        expect asked.has(spell(word)) and change_to(there, word) is not none
      }
    }
  }
}
