// Carves a plan into rock, as a stack of caves with a shelf above each.
import random { Rng }
import ./dive { Dive, Oyster, Tile }
import ./plan { Chamber, Gate, Plan }
import ./reef { Cell, Fish, Reef, Terrain, sea_row }
import ./words { Letter, Word, longest }

pub const columns = 13

// A cave is where a chamber ended up. `right` and `floor` are the first cells past it, and the row
// `shelf` above it has its gate.
pub data Cave { left: Int, right: Int, shelf: Int, floor: Int, gate: Gate, gate_left: Int }

pub fn Cave.has_row(self, row: Int) -> Bool { @shelf < row < @floor }

// A letter that's been left in a gate counts as being in the cave below it.
pub fn Cave.has_tile(self, tile: Tile) -> Bool { @shelf <= tile.cell.row < @floor }

// Returns the letters that are lying in this cave.
pub fn Cave.letters(self, dive: Dive) -> List<Letter> {
  dive.loose.filter(tile => @has_tile(tile)).map(tile => tile.letter)
}

pub fn Cave.holds_pearl(self, dive: Dive) -> Bool {
  not dive.has_pearl and @has_row(dive.oyster.cell.row)
}

pub fn Cave.room(self) -> Int { min(@right - @left, longest) }

// This row is kept clear from wall to wall, and all of the cave is within reach of it.
fn Cave.lane(self) -> Int { @shelf + 2 }

// This is true of the gate's columns, and the one on each side.
fn Cave.is_near_gate(self, column: Int) -> Bool {
  @gate_left - 1 <= column <= @gate_left + @gate.width
}

fn Cave.gate_covers(self, column: Int) -> Bool { @gate_left <= column < @gate_left + @gate.width }

// Returns the cave that a row is in. A fish in a gate counts as being in the cave above it.
pub fn cave_index(caves: [Cave], row: Int) -> Int {
  caves.find_where(cave => cave.shelf < row) else (caves.size - 1)
}

// The caves run from the deepest up.
pub data Layout { caves: List<Cave>, start: Dive }

// Returns none if the plan doesn't fit, or has no oyster.
pub fn lay_out(plan: Plan, edit rng: Rng) -> Layout? {
  caves = try place_caves(plan.chambers, edit rng)
  fish = starting_fish(plan.word, try caves.first())
  reef = carve(caves, edit rng)

  var loose = List<Tile>(), oyster: Oyster? = none
  for i, chamber in plan.chambers {
    var places = open_cells(reef, caves[i]).filter(cell => not fish.covers(cell))
    rng.shuffle(edit places)

    var taken = List<Cell>()
    if chamber.oyster is some(letter) {
      cell = try places.max_by(cell => footing(reef, cell))
      oyster = Oyster { letter, cell }
      taken.push(cell)
    }

    for letter in chamber.letters {
      cell = try roomiest(places, taken)
      loose.push(Tile { letter, cell })
      taken.push(cell)
    }
  }

  Layout { caves, start: try Dive.start(reef, fish, loose, try oyster) }
}

// The fish starts at the end of its cave that's away from the gate.
fn starting_fish(word: Word, cave: Cave) -> Fish {
  is_gate_on_left = 2 * cave.gate_left + cave.gate.width < cave.left + cave.right
  left = if is_gate_on_left { cave.right - 1 - word.size } else { cave.left + 1 }
  Fish { word, left, row: cave.lane() }
}

// An oyster is best on the floor. If the floor is all gate, it clings to a wall.
fn footing(reef: Reef, cell: Cell) -> (Bool, Bool) {
  (column, row) = (cell.column, cell.row)
  is_by_wall = reef.at(column - 1, row) == :rock or reef.at(column + 1, row) == :rock
  (reef.at(column, row + 1) == :rock, is_by_wall)
}

fn place_caves(chambers: [Chamber], edit rng: Rng) -> List<Cave>? {
  var caves = List<Cave>()
  var floor = sea_row + 1 + chambers.sum(chamber => height_of(chamber) + 1)
  for chamber in chambers {
    width = if chamber.room < longest { chamber.room } else { 9 + rng.below(3) }
    if chamber.gate.width > chamber.room { return none }

    // Where there's room, a gate has a lip of rock on each side, so that its width is easy to see.
    lip = if chamber.room < longest { 0 } else { 1 }
    left = try place_walls(width, lip, caves.last(), edit rng)
    last_gate_left = left + width - lip - chamber.gate.width
    gate_left = place_gate(left + lip, last_gate_left, caves.last(), edit rng)
    shelf = floor - height_of(chamber) - 1
    caves.push(Cave { left, right: left + width, shelf, floor, gate: chamber.gate, gate_left })
    floor = shelf
  }

  caves
}

fn height_of(chamber: Chamber) -> Int {
  if chamber.letters.size > 2 or chamber.room < longest { 3 } else { 2 }
}

// Returns a cave's first column. It lies over the whole of the gate that leads into it.
fn place_walls(width: Int, lip: Int, below: read Cave?, edit rng: Rng) -> Int? {
  var lowest = 1, highest = columns - 1 - width
  if below is some(cave) {
    lowest = (cave.gate_left + cave.gate.width + lip - width).clamp(lowest, highest)
    highest = (cave.gate_left - lip).clamp(1, highest)
  }

  if lowest > highest { none } else { lowest + rng.below(highest - lowest + 1) }
}

// Of two places, this picks the one that's farther from the gate below, so that the way up winds.
fn place_gate(lowest: Int, highest: Int, below: read Cave?, edit rng: Rng) -> Int {
  one = lowest + rng.below(highest - lowest + 1)
  other = lowest + rng.below(highest - lowest + 1)
  cave = below else return one
  if (one - cave.gate_left).abs() > (other - cave.gate_left).abs() { one } else { other }
}

fn carve(caves: [Cave], edit rng: Rng) -> Reef {
  var rows = List.filled(caves[0].floor + 1, List.filled(columns, Terrain.rock))
  rows[sea_row].fill(:water)
  for i, cave in caves {
    for column in cave.left..cave.right {
      if cave.gate_covers(column) { rows[cave.shelf][column] = terrain_of(cave.gate) }
      for row in cave.shelf + 1..cave.floor {
        is_outcrop = may_be_rock(caves, i, Cell { column, row })
          and rng.chance(if column == cave.left or column == cave.right - 1 { 0.6 } else { 0.06 })
        if not is_outcrop { rows[row][column] = :water }
      }
    }
  }

  Reef { rows }
}

// An outcrop mustn't be in the lane, in the way of a gate, or in a cave that's tight already.
fn may_be_rock(caves: [Cave], index: Int, cell: Cell) -> Bool {
  cave = caves[index]
  if cell.row == cave.lane() or cave.room() < longest { return false }
  if cell.row < cave.lane() { return not cave.is_near_gate(cell.column) }
  index == 0 or not caves[index - 1].is_near_gate(cell.column)
}

fn terrain_of(gate: Gate) -> Terrain {
  match gate.kind {
    :gap => :gap
    :current => :current
    :shell(letter) => :shell(letter)
  }
}

fn open_cells(reef: Reef, cave: Cave) -> List<Cell> {
  var cells = List<Cell>()
  for row in cave.shelf + 1..cave.floor {
    for column in cave.left..cave.right {
      if reef.at(column, row) == :water { cells.push(Cell { column, row }) }
    }
  }

  cells
}

// Returns the first free place that has the fewest taken ones next to it.
fn roomiest(places: [Cell], taken: [Cell]) -> Cell? {
  free = places.filter(place => not taken.has(place))
  free.min_by(
    place => taken.count(
      cell => (cell.column - place.column).abs() <= 1 and (cell.row - place.row).abs() <= 1
    )
  )
}
