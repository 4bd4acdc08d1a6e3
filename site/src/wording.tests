import ./destination { Destination }
import ./outings { situations }
import ./pilot { swim_until }
import ./plan { current, gap, shell }
import ./reef { Direction }
import ./sketches { fish_at, sketch_dive, tile_at }

test "a verdict names what's wrong" {
  expect verdict(gap(3), "PAN") == "PAN fits through the gap."
  expect verdict(gap(3), "PLAN") == "PLAN is too wide for the gap, which has room for 3 letters."
  expect verdict(current(4), "PAN")
    == "PAN is too small to wedge in the current, which takes 4 letters."
  expect verdict(current(4), "PLAN") == "PLAN is just wide enough to wedge in the current."
  expect verdict(current(4), "PLANT")
    == "PLANT is too wide for the current, which has room for 4 letters."
  expect verdict(shell('T', 4), "PAN") == "The shell only opens for a word with T in it."
  expect verdict(shell('T', 4), "ANT") == "The shell opens for ANT."
  expect verdict(shell('T', 4), "PLANT")
    == "PLANT is too wide for the shell, which has room for 4 letters."
}

fn complaint_of(word: Str, left: Int, row: Int, move: Move) -> Text? {
  dive = sketch_dive("........\n#TTTT###\n#.l....#\n########", fish_at(word, left, row))
  cave = Cave { left: 1, right: 7, shelf: 1, floor: 3, gate: shell('T', 4), gate_left: 1 }
  complaint(dive, [cave], move)
}

test "each refusal has its own complaint" {
  expect complaint_of("ANT", 1, 2, :swim(:up)) is none
  expect complaint_of("ANT", 1, 2, :swim(:left)) is none
  expect complaint_of("ANT", 4, 2, :swim(:up)) == "Line up with the shell first."
  expect complaint_of("PAN", 1, 2, :swim(:up)) == "The shell only opens for a word with T in it."
  expect complaint_of("PAN", 1, 2, :change(:shrink(1))) == "PN isn't in the word list."
  expect complaint_of("AN", 1, 2, :change(:shrink(1))) == "A pufferfish needs at least 2 letters."
  expect complaint_of("ANT", 1, 1, :change(:shrink(2)))
    == "The shell would snap shut without the T. Swim out of it first."
  expect complaint_of("PANT", 1, 1, :change(:swell(tile_at('L', 2, 2), 1)))
    == "There's no room to swell to PLANT here. The rock is in the way."
}

test "a small fish that misses a current from above is told to line up, and not to grow" {
  dive = sketch_dive("........\n#......#\n#vvvv###\n#......#\n########", fish_at("PAN", 3, 1))
  cave = Cave { left: 1, right: 7, shelf: 2, floor: 4, gate: current(4), gate_left: 1 }
  expect complaint(dive, [cave], :swim(:down)) == "Line up with the current first."
}

test "a fish that bumps a shelf is told to line up just when it could swim past as it is" (
  destination: Destination,
  seed: u32,
) {
  set_time_limit(300s)
  level = destination.level()
  for dive in situations(level, seed) {
    for direction in [Direction.up, :down] {
      shelf = dive.fish.row + direction.rows
      if level.caves.any(cave => cave.shelf == shelf) and dive.after(:swim(direction)) is none {
        can_pass = swim_until(dive, there => there.fish.row == shelf + direction.rows) is not none
        expect complaint(dive, level.caves, :swim(direction))?.starts_with("Line up") == can_pass
      }
    }
  }
}
