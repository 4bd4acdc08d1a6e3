// A dive with the swimming left out, which is all that its best way depends on.
import ./dive { Dive, Tile }
import ./layout { Cave, cave_index }
import ./plan { Chamber, Goal, without }
import ./reef { Reef, sea_row }
import ./words { Word }

// The chambers run from the deepest up, and none has an oyster once the pearl is won. A fish in a
// gate counts as being in the cave above it, so `cave` is past the end in the last gate.
pub data Position { word: Word, cave: Int, has_pearl: Bool, chambers: List<Chamber> }

pub fn Position.of(dive: Dive, caves: [Cave]) -> Position {
  row = dive.fish.row
  Position {
    word: dive.fish.word,
    cave: if row <= sea_row + 1 { caves.size } else { cave_index(caves, row) },
    has_pearl: dive.has_pearl,
    chambers: caves.map(cave => as_it_stands(cave, dive)),
  }
}

// The letters are sorted, so that it doesn't matter in which order they were dropped.
fn as_it_stands(cave: Cave, dive: Dive) -> Chamber {
  usable =
    dive.loose.filter(tile => cave.has_tile(tile) and has_room_by(tile, cave, dive.reef.value))
  Chamber {
    letters: usable.map(tile => tile.letter).sorted(),
    gate: cave.gate,
    room: cave.room(),
    oyster: if cave.holds_pearl(dive) { dive.oyster.letter } else { none },
  }
}

// The cave's lane reaches all of its letters, except one that was left in the gate. Outcrops below
// that may leave a long word no room to swallow it, and then no way can count on it.
fn has_room_by(tile: Tile, cave: Cave, reef: Reef) -> Bool {
  if tile.cell.row != cave.shelf { return true }

  var left = tile.cell.column, right = tile.cell.column
  while reef.at(left - 1, cave.shelf + 1) != :rock { left -= 1 }
  while reef.at(right, cave.shelf + 1) != :rock { right += 1 }
  right - left >= cave.room()
}

pub fn Position.can_fetch_pearl(self) -> Bool {
  @chambers.get(@cave) is some(chamber) and chamber.oyster is some(letter) and @word.has(letter)
}

pub fn Position.can_sink(self) -> Bool { @cave > 0 and @chambers[@cave - 1].gate.lets_down(@word) }

// A way out is made of a plan's goals, and of swims down to the cave below.
pub type Leg = goal(Goal) | sink

pub fn Position.go(edit self, leg: Leg) {
  match leg {
    :goal(:become(word)) => {
      edit chamber = @chambers[@cave]
      chamber.letters = without(@word + chamber.letters, word).sorted()
      @word = word
    }
    :goal(:fetch_pearl) => {
      @chambers[@cave].oyster = none
      @has_pearl = true
    }
    :goal(:climb) => @cave += 1
    :sink => @cave -= 1
  }
}
