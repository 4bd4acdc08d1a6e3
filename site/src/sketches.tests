// Helpers that let a test draw its reef as text.
import ./dive { Dive, Oyster, Tile }
import ./reef { Cell, Fish, Reef, Terrain }

// In a sketch, # is rock, _ is a gap, v is a current, a capital is a shell, and anything else is
// water.
pub fn sketch_reef(sketch: Str) -> Reef {
  Reef { rows: sketch.lines().map(line => line.bytes.map(mark => terrain_of(mark))) }
}

table terrain_of(mark: u8) -> Terrain {
  '#'       => :rock
  '_'       => :gap
  'v'       => :current
  'A'..='Z' => :shell(mark)
  else      => :water
}

pub fn fish_at(word: Str, left: Int, row: Int) -> Fish { Fish { word: word.bytes, left, row } }

// A small letter in the sketch is a tile, and * is an oyster that opens for T. The currents are
// drawn with v, so there's no tile for that.
pub fn sketch_dive(sketch: Str, fish: Fish) -> Dive {
  var loose = List<Tile>(), oyster_cell = Cell { column: -9, row: -9 }
  for row, line in sketch.lines() {
    for column, mark in line.bytes {
      cell = Cell { column, row }
      if mark is 'a'..='z' and mark != 'v' { loose.push(Tile { letter: mark - 32, cell }) }
      if mark == '*' { oyster_cell = cell }
    }
  }

  oyster = Oyster { letter: 'T', cell: oyster_cell }
  Dive.start(sketch_reef(sketch), fish, loose, oyster) else panic("the sketch breaks a rule")
}

pub fn tile_at(letter: u8, column: Int, row: Int) -> Tile {
  Tile { letter, cell: Cell { column, row } }
}

// Draws a dive in the same marks. The fish is drawn with =, and every tile with a small letter.
pub fn sketch_of(dive: Dive) -> Text {
  var rows = dive.reef.rows.map(cells => cells.map(terrain => mark_of(terrain)))
  for tile in dive.loose { rows[tile.cell.row][tile.cell.column] = tile.letter + 32 }
  rows[dive.oyster.cell.row][dive.oyster.cell.column] = '*'
  rows[dive.fish.row][dive.fish.left..dive.fish.right()].fill('=')
  rows.map(marks => marks.utf8_lossy()).join("\n")
}

table mark_of(terrain: Terrain) -> u8 {
  :rock          => '#'
  :gap           => '_'
  :current       => 'v'
  :shell(letter) => letter
  :water         => '.'
}
