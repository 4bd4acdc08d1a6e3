// Helpers that let a test draw its reef as text.
import ./reef { Fish, Reef, Terrain }

// In a sketch, # is rock, v is a current, a capital is a shell, and anything else is water.
pub fn sketch_reef(sketch: Str) -> Reef {
  Reef { rows: sketch.lines().map(line => line.bytes.map(mark => terrain_of(mark))) }
}

table terrain_of(mark: u8) -> Terrain {
  '#'       => :rock
  'v'       => :current
  'A'..='Z' => :shell(mark)
  else      => :water
}

pub fn fish_at(word: Str, left: Int, row: Int) -> Fish { Fish { word: word.bytes, left, row } }
