import ./reef { Blocked }
import ./sketches { fish_at, sketch_dive, tile_at }
import ./words { spell }

fn pool(fish: Fish) -> Dive {
  sketch_dive(
    """
      ................
      #...#vvvv#TTTTT#
      #.l.t..........#
      #..............#
      #s............*#
      ################
      """,
    fish,
  )
}

fn swell(letter: u8, column: Int, row: Int, at: Int) -> Move {
  :change(:swell(tile_at(letter, column, row), at))
}

test "the fish swells from PAN to PLANT, and deflates by a different route" {
  var dive = pool(fish_at("PAN", 2, 3))
  dive.play(swell('L', 2, 2, 1))
  expect dive.fish == fish_at("PLAN", 1, 3)
  dive.play(swell('T', 4, 2, 4))
  expect dive.fish == fish_at("PLANT", 1, 3)
  dive.play(:change(:shrink(1)))
  dive.play(:change(:shrink(0)))
  expect dive.fish == fish_at("ANT", 3, 3)
  expect dive.earlier_words.list().map(word => spell(word)) == ["PAN", "PLAN", "PLANT", "PANT"]
  expect dive.loose == [tile_at('S', 1, 4), tile_at('L', 2, 4), tile_at('P', 2, 3)]
}

test "a letter has to be there, within reach, and make a listed word" {
  var dive = pool(fish_at("PAN", 4, 3))
  expect dive.play(swell('L', 2, 2, 1)) fails Refusal.out_of_reach
  expect dive.play(swell('L', 4, 2, 1)) fails Refusal.no_such_letter
  expect dive.play(swell('T', 4, 2, 0)) fails Refusal.unlisted
  expect dive.play(swell('T', 4, 2, 4)) fails Refusal.no_such_letter
  expect dive.play(:change(:shrink(1))) fails Refusal.unlisted
  expect dive.play(:change(:shrink(3))) fails Refusal.no_such_letter
}

test "a tile can't be swallowed twice" {
  var dive = pool(fish_at("PAN", 2, 3))
  dive.play(swell('S', 1, 4, 0))
  expect dive.play(swell('S', 1, 4, 4)) fails Refusal.no_such_letter
}

test "the fish grows away from a wall, and can't swell in a gap that it fills" {
  var by_wall = pool(fish_at("PAN", 1, 3))
  by_wall.play(swell('S', 1, 4, 0))
  expect by_wall.fish == fish_at("SPAN", 1, 3)

  var in_gap = pool(fish_at("PAN", 1, 1))
  expect in_gap.play(swell('L', 2, 2, 1)) fails Refusal.no_room
}

test "a fish that shrinks in a current is swept out of it" {
  var dive = pool(fish_at("PLAN", 5, 1))
  dive.play(:change(:shrink(1)))
  expect dive.fish == fish_at("PAN", 6, 2)
}

test "a fish in a shell can drop any letter but the shell's" {
  var dive = pool(fish_at("PANT", 10, 1))
  expect dive.play(:change(:shrink(3))) fails Blocked.shell('T')
  dive.play(:change(:shrink(0)))
  expect dive.fish == fish_at("ANT", 11, 1)
}

test "the oyster opens for its letter, from within reach" {
  var without = pool(fish_at("PAN", 10, 3))
  without.play(:swim(:right))
  expect not without.has_pearl

  var dive = pool(fish_at("ANT", 9, 3))
  dive.play(:swim(:right))
  expect not dive.has_pearl
  dive.play(:swim(:right))
  expect dive.has_pearl
}

test "the dive is over at the open sea" {
  var dive = pool(fish_at("PAN", 1, 1))
  expect not dive.is_free()
  dive.play(:swim(:up))
  expect dive.is_free()
  expect dive.play(:swim(:down)) fails Refusal.finished
}

test "a letter that has no empty water to fall into stays behind the fish" {
  var dive = sketch_dive("#####\n#s..#\n#####", fish_at("PAN", 1, 1))
  dive.play(:change(:shrink(0)))
  expect dive.loose == [tile_at('S', 1, 1), tile_at('P', 2, 1)]
}

// Returns where the P of PAN lands.
fn landing(sketch: Str, left: Int, row: Int) -> Cell {
  var dive = sketch_dive(sketch, fish_at("PAN", left, row))
  dive.play(:change(:shrink(0)))
  dive.loose[dive.loose.size - 1].cell
}

test "a dropped letter passes over the oyster, a gate and another letter for empty water" {
  below = each("*", "_", "v", "T", "s")
  expect landing("#####\n#...#\n#.###\n#####", 1, 1) == Cell { column: 1, row: 2 }
  expect landing("#####\n#...#\n#{below}###\n#####", 1, 1) == Cell { column: 1, row: 1 }
}

test "a dropped letter goes above the fish as a last resort, but never into the sea" {
  expect landing("#####\n#...#\n#___#\n#####", 1, 2) == Cell { column: 1, row: 1 }
  expect landing(".....\n#___#\n#####", 1, 1) == Cell { column: 2, row: 1 }
}

test "a letter that stays behind the fish keeps off an oyster that's there too" {
  expect landing("#####\n#s*.#\n#####", 1, 1) == Cell { column: 3, row: 1 }
}
