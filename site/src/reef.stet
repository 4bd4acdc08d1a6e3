// The reef as a grid, and where in it a fish has room to be.
import ./words { Letter, Word }

// Rows count down from the open sea.
pub const sea_row = 0

pub data Cell { column: Int, row: Int }

// A gap is still water too, but a dropped letter only stays in one as a last resort.
pub type Terrain = water | gap | rock | current | shell(Letter)

pub data Reef { rows: List<List<Terrain>> }

// Everything outside the grid is rock.
pub fn Reef.at(self, column: Int, row: Int) -> Terrain {
  if 0 <= row < @rows.size and 0 <= column < @rows[row].size { @rows[row][column] } else { :rock }
}

// A fish has no width of its own. It covers one cell for each letter, starting at column `left`.
pub data Fish { word: Word, left: Int, row: Int }

// This is the first column past the fish.
pub fn Fish.right(self) -> Int { @left + @word.size }

pub fn Fish.covers(self, cell: Cell) -> Bool {
  claim result == any at in 0..@word.size { cell.column == @left + at and cell.row == @row }

  cell.row == @row and @left <= cell.column < @right()
}

// A fish reaches the cells that it covers, and the ring of cells around them.
pub fn Fish.reaches(self, cell: Cell) -> Bool {
  // That's any cell that's at most a step each way from the nearest of its letters.
  spec nearest_column = max(@left, min(cell.column, @left + @word.size - 1))
  claim if @word.size > 0 {
    result == ((cell.column - nearest_column).abs() <= 1 and (cell.row - @row).abs() <= 1)
  }

  @left - 1 <= cell.column <= @right() and @row - 1 <= cell.row <= @row + 1
}

pub fn Fish.cells_in_reach(self) -> List<Cell> {
  claim every cell: Cell { result.has(cell) == @reaches(cell) }

  var cells = List<Cell>()
  for row in @row - 1..=@row + 1 {
    for column in @left - 1..=@right() {
      invariant every cell: Cell {
        cells.has(cell)
          == (@reaches(cell) and (cell.row < row or (cell.row == row and cell.column < column)))
      }

      cells.push(Cell { column, row })
    }
  }

  cells
}

pub fn Reef.is_clear_of_rock(self, fish: Fish) -> Bool {
  claim result
    == every column in fish.left..fish.left + fish.word.size { @at(column, fish.row) != :rock }

  for column in fish.left..fish.right() {
    if @at(column, fish.row) == :rock { return false }
  }

  true
}

// Returns the letter of a shell that's in the fish's way and won't open for its word.
pub fn Reef.shut_shell(self, fish: Fish) -> Letter? {
  claim (result is none) == every column in fish.left..fish.left + fish.word.size {
    if @at(column, fish.row) is :shell(letter) { fish.word.has(letter) }
  }

  for column in fish.left..fish.right() {
    if @at(column, fish.row) is :shell(letter) and not fish.word.has(letter) { return letter }
  }

  none
}

// A current carries off any fish in it that isn't wedged, with rock against both of its sides.
pub fn Reef.sweeps_away(self, fish: Fish) -> Bool {
  spec is_in_current = any column in fish.left..fish.left + fish.word.size {
    @at(column, fish.row) == :current
  }

  spec is_wedged =
    @at(fish.left - 1, fish.row) == :rock and @at(fish.left + fish.word.size, fish.row) == :rock
  claim result == (is_in_current and not is_wedged)

  for column in fish.left..fish.right() {
    if @at(column, fish.row) == :current {
      return @at(fish.left - 1, fish.row) != :rock or @at(fish.right(), fish.row) != :rock
    }
  }

  false
}

pub fn Reef.holds(self, fish: Fish) -> Bool {
  claim result == every column in fish.left..fish.left + fish.word.size {
    match @at(column, fish.row) {
      :water | :gap => true
      :rock => false
      :shell(letter) => fish.word.has(letter)
      :current =>
        @at(fish.left - 1, fish.row) == :rock and @at(fish.left + fish.word.size, fish.row) == :rock
    }
  }

  @is_clear_of_rock(fish) and @shut_shell(fish) is none and not @sweeps_away(fish)
}

pub type Blocked = rock | shell(Letter) | current

// Returns where a fish that moves or grows to this place comes to rest. That's the same place,
// unless a current pushes it down a row.
pub fn Reef.settle(self, fish: Fish) -> Fish {
  claim if @holds(fish) { succeeds and result == fish }
  claim if not @is_clear_of_rock(fish) or @shut_shell(fish) is not none { fails }
  claim if succeeds {
    @holds(result)
      and result.word == fish.word
      and result.left == fish.left
      and result.row == fish.row + (if @sweeps_away(fish) { 1 } else { 0 })
  }

  if not @is_clear_of_rock(fish) { fail Blocked.rock }
  if @shut_shell(fish) is some(letter) { fail Blocked.shell(letter) }
  if not @sweeps_away(fish) { return fish }

  swept = Fish { ..fish, row: fish.row + 1 }
  if not @holds(swept) { fail Blocked.current }
  swept
}

pub table Direction | columns: Int | rows: Int {
  up                | 0            | -1
  left              | -1           | 0
  right             | 1            | 0
  down              | 0            | 1
}

// Returns where one stroke takes a fish.
pub fn Reef.stroke(self, fish: Fish, direction: Direction) -> Fish {
  claim if succeeds { @holds(result) and result.word == fish.word }
  claim if succeeds { result.left == fish.left + direction.columns }

  // A stroke into a place that holds the fish is never refused.
  spec next_place = Fish {
    ..fish,
    left: fish.left + direction.columns,
    row: fish.row + direction.rows,
  }

  claim if @holds(next_place) { succeeds and result == next_place }

  // No stroke climbs more than a row, so there's no jumping a gate.
  claim if succeeds and result.row < fish.row { direction == :up and result.row == fish.row - 1 }

  ahead = Fish { ..copy fish, left: fish.left + direction.columns, row: fish.row + direction.rows }
  resting = @settle(ahead)
  if direction == :up and resting.row != ahead.row { fail Blocked.current }
  resting
}
