// A slow search on the real grid, to judge par and the hints by. It knows nothing of plans, caves
// or the pilot, and only tries moves on a dive. Keep it that way, or one slip could change both.
import ./dive { Dive, Move }
import ./reef { Cell, Direction, Fish, Reef }
import ./words { Letter, Word, inserted, is_listed, removed }

// The fish never turns back. It changes its word only in caves, as a plan does, or in gates too,
// where it reaches letters both above and below.
pub type Changing = in_caves | anywhere

pub data Escape { has_pearl: Bool, changes: Int }

// This is how a dive has ended. It counts the changes from the very start.
pub fn escape_of(dive: Dive) -> Escape? {
  if dive.is_free() {
    Escape { has_pearl: dive.has_pearl, changes: dive.change_count() }
  } else {
    none
  }
}

// Returns the way out with the fewest changes, among those that win the pearl if any does. It never
// makes a word that it's `avoiding`.
pub fn best_escape(start: Dive, changing: Changing, avoiding: [Word] = []) -> Escape? {
  shelves = shelves_of(start.reef.value)
  var layer: List<Dive> = [start], seen = Set<Situation>(), without_pearl: Escape? = none

  // Every dive in a layer has made the same number of changes.
  while not layer.is_empty() {
    var next_layer = List<Dive>()
    while layer.pop() is some(dive) {
      situation = situation_of(dive, shelves, changing)
      if seen.has(situation) { continue }
      seen.add(situation)
      if dive.is_free() and dive.has_pearl { return escape_of(dive) }
      if without_pearl is none { without_pearl = escape_of(dive) }

      for move in moves_to_try(dive, changing == :anywhere or not shelves.has(dive.fish.row)) {
        next = dive.after(move) else continue
        if avoiding.has(next.fish.word) { continue }
        if shelves.any(shelf => dive.fish.row <= shelf < next.fish.row) { continue }
        if move is :swim(_) { layer.push(next) } else { next_layer.push(next) }
      }
    }

    layer = next_layer
  }

  without_pearl
}

// A shelf is a row with a gate in it.
fn shelves_of(reef: Reef) -> List<Int> {
  List
    .filled_by(reef.rows.size, row => row)
    .filter(row => reef.rows[row].any(terrain => terrain != :water and terrain != :rock))
}

// This is much like the pilot's `offers`, which it can't use, since the routes that it judges do.
fn moves_to_try(dive: Dive, may_change: Bool) -> List<Move> {
  var moves = Direction.all.map(direction => Move.swim(direction))
  if not may_change { return moves }

  word = dive.fish.word
  for tile in dive.loose.filter(tile => dive.fish.reaches(tile.cell)) {
    for at in 0..=word.size {
      if is_listed(inserted(word, at, tile.letter)) { moves.push(:change(:swell(tile, at))) }
    }
  }

  for at in 0..word.size {
    if is_listed(removed(word, at)) { moves.push(:change(:shrink(at))) }
  }

  moves
}

// There are too many ways to scatter the letters to try them all. So two dives count as the same if
// each letter is under the same shelves, and beside the same gate if that could matter.
data Situation { fish: Fish, has_pearl: Bool, letters: List<(Letter, Int, Int)> }

fn situation_of(dive: Dive, shelves: [Int], changing: Changing) -> Situation {
  ahead = dive.loose.filter(tile => not shelves.any(shelf => dive.fish.row < shelf < tile.cell.row))
  letters = ahead.map(tile => {
    gate = if changing == :anywhere { gate_beside(tile.cell, dive.reef.value, shelves) } else { 0 }
    (tile.letter, shelves.count(shelf => shelf < tile.cell.row), gate)
  })

  Situation { fish: dive.fish, has_pearl: dive.has_pearl, letters: letters.sorted() }
}

// Returns the row of a gate that the cell touches, or 0 if there's none.
fn gate_beside(cell: Cell, reef: Reef, shelves: [Int]) -> Int {
  shelves.first_where(
    shelf => (shelf - cell.row).abs() <= 1
      and [-1, 0, 1].any(offset => reef.at(cell.column + offset, shelf) != :rock)
  ) else 0
}
