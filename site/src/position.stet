// A dive with the swimming left out, which is all that its best way depends on.
import ./dive { Dive }
import ./layout { Cave, cave_index }
import ./plan { Chamber, Step, without }
import ./reef { sea_row }
import ./words { Word }

// The chambers run from the deepest up, and none has an oyster once the pearl is won. A fish in a
// gate counts as being in the cave above it, so `cave` is past the end in the last gate.
pub data Position { word: Word, cave: Int, has_pearl: Bool, chambers: List<Chamber> }

pub fn Position.of(dive: Dive, caves: [Cave]) -> Position {
  row = dive.fish.row
  Position {
    word: dive.fish.word,
    cave: if row <= sea_row + 1 { caves.size } else { cave_index(caves, row) },
    has_pearl: dive.has_pearl,
    chambers: caves.map(cave => as_it_stands(cave, dive)),
  }
}

// The letters are sorted, so that it doesn't matter in which order they were dropped.
fn as_it_stands(cave: Cave, dive: Dive) -> Chamber {
  has_oyster = not dive.has_pearl and cave.has_row(dive.oyster.cell.row)
  Chamber {
    letters: cave.letters(dive).sorted(),
    gate: cave.gate,
    room: cave.room(),
    oyster: if has_oyster { dive.oyster.letter } else { none },
  }
}

pub fn Position.can_fetch_pearl(self) -> Bool {
  @chambers.get(@cave) is some(chamber) and chamber.oyster is some(letter) and @word.has(letter)
}

// A current carries down any word that fits between its walls.
pub fn Position.can_sink(self) -> Bool {
  if @cave == 0 { return false }
  gate = @chambers[@cave - 1].gate
  gate.admits(@word) or (gate.kind == :current and @word.size < gate.width)
}

// A way out is made of a plan's steps, and of swims down to the cave below.
pub type Leg = step(Step) | sink

pub fn Position.go(edit self, leg: Leg) {
  match leg {
    :step(:become(word)) => {
      edit chamber = @chambers[@cave]
      chamber.letters = without(@word + chamber.letters, word).sorted()
      @word = word
    }
    :step(:fetch_pearl) => {
      @chambers[@cave].oyster = none
      @has_pearl = true
    }
    :step(:climb) => @cave += 1
    :sink => @cave -= 1
  }
}
