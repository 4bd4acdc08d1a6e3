import random
import ./destination { Destination }
import ./intent { for_typed }
import ./outings { level_at }
import ./pilot { change_to, swim_until }
import ./plan { current, gap, shell }

fn three_chambers() -> Plan {
  Plan {
    word: "PAN".bytes,
    chambers: [
      Chamber { letters: "LS".bytes, gate: current(4) },
      Chamber { letters: "TEE".bytes, gate: gap(3), room: 4, oyster: 'E' },
      Chamber { letters: "RIG".bytes, gate: shell('R', 5) },
    ],
  }
}

test "each shelf is solid but for its gate" (seed: u32) {
  var rng = random.new(seed)
  layout = lay_out(three_chambers(), edit rng) else panic("it fits")
  openings = layout.caves.map(cave => layout.start.reef.rows[cave.shelf].filter(it => it != :rock))
  expect openings == [
    List.filled(4, Terrain.current),
    List.filled(3, Terrain.gap),
    List.filled(5, Terrain.shell('R')),
  ]
  expect layout.caves.map(cave => cave.room()) == [6, 4, 6]
  expect layout.caves[2].shelf == sea_row + 1
}

test "each letter has a cell of its own in its chamber, and isn't under the fish" (seed: u32) {
  var rng = random.new(seed)
  layout = lay_out(three_chambers(), edit rng) else panic("it fits")
  (fish, loose, oyster) = (layout.start.fish, layout.start.loose, layout.start.oyster)
  for i, cave in layout.caves {
    here = loose.filter(tile => cave.has_row(tile.cell.row))
    expect here.map(tile => tile.letter) == three_chambers().chambers[i].letters
  }

  expect Set.of(loose.map(tile => tile.cell) + [oyster.cell]).size == 9
  expect not loose.any(
    tile => tile.cell.row == fish.row and fish.left <= tile.cell.column < fish.right()
  )
  expect layout.caves[0].has_row(fish.row) and layout.caves[1].has_row(oyster.cell.row)
}

type Width = Int where 2 <= it <= 6

// The solver, the signs and the advice all go by Gate.admits, and the fish goes by the grid.
test "a fish can swim through a gate just when the gate says that it admits it" (
  width: Width,
  seed: u8,
) {
  word = each("AT", "PAN", "ANT", "PLAN", "PANT", "PLANE", "PLANT", "PLANET")
  gate = each(gap(width), current(width), shell('T', width))
  var rng = random.new(seed)
  plan = Plan { word: word.bytes, chambers: [Chamber { letters: [], gate, oyster: 'A' }] }
  layout = lay_out(plan, edit rng) else panic("it fits")
  expect (swim_until(layout.start, there => there.is_free()) is not none) == gate.admits(word)
}

test "a gate that's wider than its chamber doesn't fit" {
  var rng = random.new(1), plan = three_chambers()
  plan.chambers[1].gate = gap(5)
  expect lay_out(plan, edit rng) is none
}

test "a letter that's left in the last gate, for want of empty water, is one of that cave's" {
  level = level_at("shallow-154")
  cave = level.caves[2]
  var dive = copy level.start
  for move in level.route {
    if not cave.has_row(dive.fish.row) { dive.play(move) }
  }

  all_letters = (dive.fish.word + cave.letters(dive)).sorted()
  changes = [
    ("BED", 5, 1), ("BE", 6, 1), ("BED", 6, 1), ("BEND", 5, 3), ("BED", 5, 1), ("BE", 5, 1),
  ]
  for (word, left, row) in changes {
    dive = swim_until(dive, there => there.fish.left == left and there.fish.row == row)?.end
      else panic("it can swim there")
    dive.play(:change(change_to(dive, word) else panic("it can make that")))
  }

  expect dive.loose.last() == Tile { letter: 'D', cell: Cell { column: 5, row: cave.shelf } }
  expect (dive.fish.word + cave.letters(dive)).sorted() == all_letters
}

test "wherever the rules let a letter lie, just one cave has it, to chart and to type" (
  destination: Destination,
) {
  set_time_limit(300s)
  level = destination.level()
  start = level.start
  for row, cells in start.reef.rows {
    for column in 0..cells.size {
      tile = Tile { letter: 'Q', cell: Cell { column, row } }
      dive = Dive.start(start.reef.value, start.fish, [tile], start.oyster) else continue
      homes = level.caves.filter(cave => cave.letters(dive).has('Q'))
      expect homes.size == 1
      expect for_typed(dive, homes[0], 'Q').remark != "There's no Q in this cave."
    }
  }
}
