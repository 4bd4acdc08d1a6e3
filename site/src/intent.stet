// Works out what a player means by a key or a tap.
import ./dive { Dive, Move, Tile }
import ./layout { Cave }
import ./pilot { Offer, all_swims, offers, swim_until }
import ./reef { Cell, Direction, sea_row }
import ./scene { berths }
import ./space { Point, cell_at }
import ./wording { misfit }
import ./words { Letter, spell }

// The moves are tried in turn, and the remark is shown after them.
pub data Intent { moves: List<Move> = [], remark: Text? = none }

// A fish that just misses an opening slides this many cells to line up with it.
const longest_slide = 2

pub fn for_arrow(dive: Dive, direction: Direction) -> Intent {
  stroke = Move.swim(direction)
  if direction.rows != 0 and dive.after(stroke) is none {
    slide = swim_until(dive, there => there.fish.row == dive.fish.row + direction.rows)
    if slide is some(course) and course.moves.size <= longest_slide + 1 {
      return Intent { moves: course.moves }
    }
  }

  Intent { moves: [stroke] }
}

// A typed letter means the first of these that's possible.
pub fn for_typed(dive: Dive, cave: Cave, letter: Letter) -> Intent {
  if dive.is_free() { return Intent {} }

  swallow_here(dive, letter)
    else drop_or_ask(dive, cave, letter)
    else fetch(dive, cave, letter)
    else try_in_vain(dive, cave, letter)
}

// This asks if the letter has several uses here, such as being dropped too.
fn swallow_here(dive: Dive, letter: Letter) -> Intent? {
  if can_swallow(dive, letter) { choose(uses(dive, letter), []) } else { none }
}

// The player may mean another of that letter, farther off in this cave. If one could be swallowed,
// the fish swims there and asks.
fn drop_or_ask(dive: Dive, cave: Cave, letter: Letter) -> Intent? {
  choices = uses(dive, letter)
  if not choices.any(offer => not offer.is_swell() and is_allowed(dive, offer)) { return none }

  course = swim_until(dive, there => cave.has_row(there.fish.row) and can_swallow(there, letter))
    else return choose(choices, [])
  choose(uses(course.end, letter), course.moves)
}

fn fetch(dive: Dive, cave: Cave, letter: Letter) -> Intent? {
  swims = all_swims(dive)
  usable = try tiles_nearby(dive, cave, letter).first_where(
    tile => swims.any(it => it.end.fish.reaches(tile.cell) and can_swallow(it.end, letter))
  )
  for_tile(dive, usable)
}

// The letter can't be used. The fish tries anyway, so that the player is told why.
fn try_in_vain(dive: Dive, cave: Cave, letter: Letter) -> Intent {
  choices = uses(dive, letter)
  if not choices.is_empty() {
    choose(choices, [])
  } else if tiles_nearby(dive, cave, letter).first() is some(tile) {
    for_tile(dive, tile)
  } else if dive.fish.word.find(letter) is some(at) {
    Intent { moves: [:change(:shrink(at))] }
  } else {
    Intent { remark: "There's no {Char(letter)} in this cave." }
  }
}

fn tiles_nearby(dive: Dive, cave: Cave, letter: Letter) -> List<Tile> {
  dive.loose.filter(
    tile => tile.letter == letter and (dive.fish.reaches(tile.cell) or cave.has_tile(tile))
  )
}

// Returns the offers that would swallow or drop this letter.
fn uses(dive: Dive, letter: Letter) -> List<Offer> {
  offers(dive).filter(offer => offer.letter == letter)
}

// If the fish can swallow one tile of a letter that's in reach, it can swallow any other that is.
fn can_swallow(dive: Dive, letter: Letter) -> Bool {
  uses(dive, letter).any(offer => offer.is_swell() and is_allowed(dive, offer))
}

fn is_allowed(dive: Dive, offer: Offer) -> Bool { dive.after(:change(offer.change)) is not none }

fn for_tile(dive: Dive, tile: Tile) -> Intent {
  swims = all_swims(dive)
    .filter(course => course.end.fish.reaches(tile.cell) and not course.end.is_free())

  // A place where there's room to swell is better than a nearer one where there isn't.
  course = swims.min_by(course => not can_swallow(course.end, tile.letter))
    else return for_cell(dive, tile.cell)

  // An offer may be for another tile of the same letter, and the player means this one.
  choices = uses(course.end, tile.letter)
    .filter(offer => offer.is_swell())
    .map(offer => Offer { ..copy offer, change: :swell(tile, offer.at) })
  if choices.is_empty() {
    return Intent { moves: course.moves, remark: misfit(tile.letter, dive.fish.word) }
  }

  choose(choices, course.moves)
}

fn choose(choices: [Offer], take swim: List<Move>) -> Intent {
  if choices is [only] { return Intent { moves: swim + [Move.change(only.change)] } }
  Intent {
    moves: swim,
    remark: "Pick a word: {choices.map(offer => spell(offer.word)).join(" or ")}.",
  }
}

// The fish gets as near to the cell as it can. If it's stopped in another row, it then nudges
// whatever is in its way, so that the player is told why.
fn for_cell(dive: Dive, cell: Cell) -> Intent {
  swims = all_swims(dive).filter(course => cell.row == sea_row or not course.end.is_free())
  course = swims.min_by(course => distance(course.end, cell)) else return Intent {}
  if course.end.fish.row == cell.row { return Intent { moves: course.moves } }

  nudge = Move.swim(if cell.row < course.end.fish.row { :up } else { :down })
  is_stopped = course.end.after(nudge) is none
  Intent { moves: if is_stopped { course.moves + [nudge] } else { course.moves } }
}

// This is in half columns from the fish's middle. Being in the right row matters more than any of
// them.
fn distance(dive: Dive, cell: Cell) -> Int {
  fish = dive.fish
  (fish.left + fish.right() - 2 * cell.column - 1).abs() + 100 * (fish.row - cell.row).abs()
}

// A tap this near to a letter's center is on that letter.
const tap_radius = 34.0

pub fn for_tap(dive: Dive, point: Point) -> Intent {
  near = berths(dive).filter(berth => berth.point.distance(point) <= tap_radius * berth.size)
  if near.min_by(berth => berth.point.distance(point)) is some(berth) {
    return match berth.holder {
      :fish(at) => Intent { moves: [:change(:shrink(at))] }
      :water(index) => for_tile(dive, dive.loose[index])
    }
  }

  cell = cell_at(point)
  if cell == dive.oyster.cell and not dive.has_pearl { return for_oyster(dive) }
  if cell.row <= sea_row { return for_cell(dive, Cell { ..cell, row: sea_row }) }
  if dive.fish.covers(cell) { return Intent {} }

  match dive.reef.value.at(cell.column, cell.row) {
    :rock => Intent {}
    :water => for_cell(dive, cell)

    // Nobody wants to stop in a gate, so a tap on one means the water beyond it.
    else => {
      beyond = if cell.row < dive.fish.row { cell.row - 1 } else { cell.row + 1 }
      for_cell(dive, Cell { ..cell, row: beyond })
    }
  }
}

fn for_oyster(dive: Dive) -> Intent {
  if not dive.fish.word.has(dive.oyster.letter) {
    return Intent {
      remark: "The oyster only opens for a word with {Char(dive.oyster.letter)} in it.",
    }
  }

  course = swim_until(dive, there => there.has_pearl) else return for_cell(dive, dive.oyster.cell)
  Intent { moves: course.moves }
}
