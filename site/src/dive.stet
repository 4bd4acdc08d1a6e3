// One attempt at a reef. Every move in the game goes through Dive.play.
import ./reef { Cell, Direction, Fish, Reef, sea_row }
import ./word_log { WordLog }
import ./words { Letter, inserted, is_listed, removed }

// A tile is a loose letter, which a fish may swallow.
pub data Tile { letter: Letter, cell: Cell }

// An oyster gives its pearl to a fish that comes within reach and has its letter.
pub data Oyster { letter: Letter, cell: Cell }

// `at` is the letter's position in the longer of the two words.
pub type Change = swell(tile: Tile, at: Int) | shrink(at: Int)
pub type Move = swim(Direction) | change(Change)

pub type Refusal = finished | no_such_letter | out_of_reach | unlisted | no_room

pub type Dive {
  pub readonly reef: Frozen<Reef>,
  pub readonly fish: Fish,
  pub readonly loose: List<Tile>,
  pub readonly oyster: Oyster,
  pub readonly has_pearl: Bool,

  // These are the words that the fish has been before, oldest first.
  pub readonly earlier_words: WordLog,

  // These are all the letters that the dive began with, in the fish or loose.
  pub readonly stock: List<Letter>,
}
  claim is_listed(@fish.word)
  claim 2 <= @fish.word.size <= 6

  // The fish is never in rock, in a shut shell, or loose in a current.
  claim @reef.value.holds(@fish)

  // No letter is ever duplicated or lost.
  claim every letter: Letter {
    @fish.word.count(own => own == letter) + @loose.count(tile => tile.letter == letter)
      == @stock.count(stocked => stocked == letter)
  }

  // No letter lies in rock, on the oyster, or out in the open sea.
  claim every tile in @loose { @reef.value.at(tile.cell.column, tile.cell.row) != :rock }
  claim every tile in @loose { tile.cell != @oyster.cell and tile.cell.row != sea_row }

// Returns none if the fish or a tile starts where it can't be, or the word isn't listed.
pub fn Dive.start(
  take reef: Reef,
  take fish: Fish,
  take loose: List<Tile>,
  oyster: Oyster,
) -> Dive? {
  claim (result is not none)
    == (is_listed(fish.word) and reef.holds(fish) and every tile in loose {
      reef.at(tile.cell.column, tile.cell.row) != :rock
        and tile.cell != oyster.cell
        and tile.cell.row != sea_row
    })

  claim if result is some(dive) {
    dive.reef.value == reef and dive.fish == fish and dive.loose == loose and dive.oyster == oyster
  }

  claim if result is some(dive) { not dive.has_pearl and dive.change_count() == 0 }

  if not is_listed(fish.word) or not reef.holds(fish) { return none }
  if loose.any(tile => reef.at(tile.cell.column, tile.cell.row) == :rock) { return none }
  if loose.any(tile => tile.cell == oyster.cell or tile.cell.row == sea_row) { return none }

  stock = fish.word + loose.map(tile => tile.letter)
  Dive {
    reef: Frozen.of(reef),
    fish,
    loose,
    oyster,
    has_pearl: false,
    earlier_words: WordLog(),
    stock,
  }
}

pub fn Dive.is_free(self) -> Bool {
  // The open sea is the top row, with the whole reef below it.
  claim result == (@fish.row == 0)

  @fish.row == sea_row
}

pub fn Dive.change_count(self) -> Int { @earlier_words.size() }

// These are the moves that a player can count on. A shrink may take either end off the fish, and a
// swell may add to either.
spec fn is_fair(dive: Dive, move: Move) -> Bool {
  (reef, fish) = (dive.reef.value, dive.fish)
  match move {
    :swim(:up) => reef.holds(Fish { ..fish, row: fish.row - 1 })
    :swim(:down) => can_rest(reef, Fish { ..fish, row: fish.row + 1 })
    :swim(:left) => can_rest(reef, Fish { ..fish, left: fish.left - 1 })
    :swim(:right) => can_rest(reef, Fish { ..fish, left: fish.left + 1 })
    :change(:swell(tile, at)) => dive.loose.has(tile)
      and fish.reaches(tile.cell)
      and 0 <= at <= fish.word.size
      and is_listed(inserted(fish.word, at, tile.letter))
      and any left in fish.left - 1..=fish.left {
        reef.holds(Fish { word: inserted(fish.word, at, tile.letter), left, row: fish.row })
      }
    :change(:shrink(at)) => 0 <= at < fish.word.size
      and is_listed(removed(fish.word, at))
      and every left in fish.left..=fish.left + 1 {
        can_rest(reef, Fish { word: removed(fish.word, at), left, row: fish.row })
      }
  }
}

// A fish can go to a place that holds it, or from which a current sweeps it to one that does.
spec fn can_rest(reef: Reef, fish: Fish) -> Bool {
  below = Fish { ..fish, row: fish.row + 1 }
  reef.holds(fish) or (reef.holds(below) and was_swept_to(reef, below))
}

// The directions are written out, so that this doesn't rest on their table.
spec fn is_next_to(ahead: Fish, fish: Fish, way: Direction) -> Bool {
  ahead.word == fish.word and match way {
    :up => ahead.left == fish.left and ahead.row == fish.row - 1
    :down => ahead.left == fish.left and ahead.row == fish.row + 1
    :left => ahead.left == fish.left - 1 and ahead.row == fish.row
    :right => ahead.left == fish.left + 1 and ahead.row == fish.row
  }
}

// This is true if a current in the row above has carried the fish here, past no rock or shut shell.
spec fn was_swept_to(reef: Reef, fish: Fish) -> Bool {
  above = Fish { ..fish, row: fish.row - 1 }
  reef.sweeps_away(above) and reef.is_clear_of_rock(above) and reef.shut_shell(above) is none
}

// A vacancy is plain water beside the fish, with nothing in it yet.
spec fn is_vacancy(before: Dive, fish: Fish, cell: Cell) -> Bool {
  fish.reaches(cell)
    and not fish.covers(cell)
    and before.reef.value.at(cell.column, cell.row) == :water
    and cell.row > sea_row
    and cell != before.oyster.cell
    and every tile in before.loose { tile.cell != cell }
}

pub fn Dive.play(edit self, move: Move) {
  claim if not old @is_free() and is_fair(old self, move) { succeeds }
  claim if fails { identical(self, old self) }
  claim identical(@reef, old @reef) and @stock == old @stock and @oyster == old @oyster

  claim if old @is_free() { fails }

  // A swim goes one cell, and then a row down if a current catches it. So it never jumps a shelf.
  claim if succeeds and move is :swim(way) {
    is_next_to(@fish, old @fish, way)
      or (way != :up
        and is_next_to(Fish { ..@fish, row: @fish.row - 1 }, old @fish, way)
        and was_swept_to(@reef.value, @fish))
  }

  // Swimming moves no letter, so a dropped one stays where it fell.
  claim if succeeds and move is :swim(_) {
    @fish.word == old @fish.word and @loose == old @loose and @earlier_words == old @earlier_words
  }

  // Swelling moves one tile that was within reach into the word, and leaves the other tiles alone.
  claim if succeeds and move is :change(:swell(tile, at)) {
    old @fish.reaches(tile.cell)
      and @fish.word == old @fish.word[..at] + [tile.letter] + old @fish.word[at..]
      and any i in 0..old @loose.size {
        old @loose[i] == tile and @loose == old @loose[..i] + old @loose[i + 1..]
      }
  }

  // Shrinking moves one letter out of the word to a place within reach, and moves no other tile.
  claim if succeeds and move is :change(:shrink(at)) {
    @fish.word == old @fish.word[..at] + old @fish.word[at + 1..]
      and @loose.size == old @loose.size + 1
      and @loose[..old @loose.size] == old @loose
      and @loose[old @loose.size].letter == old @fish.word[at]
      and @fish.reaches(@loose[old @loose.size].cell)
  }

  // The dropped letter has a cell of water to itself, if there's one in reach.
  claim if succeeds and move is :change(:shrink(_)) and @loose.last() is some(dropped) {
    is_vacancy(old self, @fish, dropped.cell)
      or (@fish.covers(dropped.cell) and every cell: Cell { not is_vacancy(old self, @fish, cell) })
  }

  // A change can't be used to slip past rock. The longer word covers the shorter one's columns, and
  // the fish never rises.
  claim if succeeds and move is :change(_) {
    old @fish.row <= @fish.row <= old @fish.row + 1
      and ((@fish.left <= old @fish.left and old @fish.right() <= @fish.right())
        or (old @fish.left <= @fish.left and @fish.right() <= old @fish.right()))
  }

  // It only sinks by shrinking in a current.
  claim if succeeds and move is :change(change) and @fish.row != old @fish.row {
    change is :shrink(_) and was_swept_to(@reef.value, @fish)
  }

  // Each change is counted once.
  claim if succeeds and move is :change(_) {
    @earlier_words.list() == old @earlier_words.list() + [old @fish.word]
      and @change_count() == old @change_count() + 1
  }

  // The pearl is won only by reaching the oyster with its letter, and is never lost.
  claim if succeeds {
    @has_pearl
      == (old @has_pearl or (@fish.reaches(@oyster.cell) and @fish.word.has(@oyster.letter)))
  }

  if @is_free() { fail Refusal.finished }
  match move {
    :swim(direction) => @fish = @reef.value.stroke(@fish, direction)
    :change(:swell(tile, at)) => @swell(tile, at)
    :change(:shrink(at)) => @shrink(at)
  }

  if @fish.reaches(@oyster.cell) and @fish.word.has(@oyster.letter) { @has_pearl = true }
}

fn Dive.swell(edit self, tile: Tile, at: Int) {
  index = @loose.find(tile) else fail Refusal.no_such_letter
  if not 0 <= at <= @fish.word.size { fail Refusal.no_such_letter }
  if not @fish.reaches(tile.cell) { fail Refusal.out_of_reach }
  word = inserted(@fish.word, at, tile.letter)
  if not is_listed(word) { fail Refusal.unlisted }

  // The fish grows at the end that's nearer the new letter, or else at the end that has room.
  leftward = Fish { word, left: @fish.left - 1, row: @fish.row }
  rightward = Fish { word, left: @fish.left, row: @fish.row }
  (first, second) = if 2 * at < @fish.word.size {
    (leftward, rightward)
  } else {
    (rightward, leftward)
  }

  swollen = if @reef.value.holds(first) { first } else { second }
  if not @reef.value.holds(swollen) { fail Refusal.no_room }

  @earlier_words.push(@fish.word)
  @fish = swollen
  _ = @loose.remove(index)
}

fn Dive.shrink(edit self, at: Int) {
  proved require @fish.row > sea_row

  if not 0 <= at < @fish.word.size { fail Refusal.no_such_letter }
  word = removed(@fish.word, at)
  if not is_listed(word) { fail Refusal.unlisted }

  left = if 2 * at < word.size { @fish.left + 1 } else { @fish.left }
  shrunk = @reef.value.settle(Fish { word, left, row: @fish.row })
  dropped = Tile { letter: @fish.word[at], cell: @landing_place(shrunk, @fish.left + at) }

  @earlier_words.push(@fish.word)
  @fish = shrunk
  @loose.push(dropped)
}

// A dropped letter falls into the nearest empty water beside or below the fish, and only goes above
// it if that's all taken. With no empty water in reach, it stays behind the fish, where the
// oyster may be too.
fn Dive.landing_place(self, fish: Fish, from_column: Int) -> Cell {
  proved require @reef.value.holds(fish) and fish.word.size > 1 and fish.row > sea_row
  claim fish.reaches(result) and @reef.value.at(result.column, result.row) != :rock
  claim result != @oyster.cell and result.row != sea_row
  claim is_vacancy(self, fish, result)
    or (fish.covers(result) and every cell: Cell { not is_vacancy(self, fish, cell) })

  empty = fish.cells_in_reach().filter(cell => not fish.covers(cell) and @is_empty_water(cell))
  nearest =
    empty.min_by(cell => (cell.row < fish.row, (cell.column - from_column).abs(), -cell.row))
  if nearest is some(cell) { return cell }

  behind = Cell { column: fish.left, row: fish.row }
  if behind == @oyster.cell { Cell { ..behind, column: fish.left + 1 } } else { behind }
}

fn Dive.is_empty_water(self, cell: Cell) -> Bool {
  @reef.value.at(cell.column, cell.row) == :water
    and cell.row != sea_row
    and cell != @oyster.cell
    and not @loose.any(tile => tile.cell == cell)
}

// This is the spec of `Dive.after`, which repeats it so that a faster one would still be checked.
spec fn by_play(dive: Dive, move: Move) -> Dive? {
  var played = dive
  played.play(move) catch _ { return none }
  played
}

// Returns the dive as it would be after this move, or none if the move would be refused.
pub fn Dive.after(self, move: Move) -> Dive? {
  // The page makes its moves with this, so all that's claimed of `play` has to hold for it too.
  claim result == by_play(self, move)
  claim if not @is_free() and is_fair(self, move) { result is not none }
  claim if result is some(next) { next.fish != @fish }

  var next = copy self
  next.play(move) catch _ { return none }
  next
}
