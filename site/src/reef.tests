import ./sketches { fish_at, sketch_reef }

// Its shelf has a gap of three cells, a current of four, and a shell of five that opens for T.
fn shelf() -> Reef {
  sketch_reef("""
    ................
    #...#vvvv#TTTTT#
    ................
    """)
}

test "a gap lets through only a word that's no wider than it" {
  expect shelf().stroke(fish_at("PAN", 1, 2), :up) == fish_at("PAN", 1, 1)
  expect shelf().stroke(fish_at("AN", 2, 2), :up) == fish_at("AN", 2, 1)
  expect shelf().stroke(fish_at("PAN", 0, 2), :up) fails Blocked.rock
  expect shelf().stroke(fish_at("PLAN", 1, 2), :up) fails Blocked.rock
}

test "only a fish that fills a current can climb it" {
  expect shelf().stroke(fish_at("PLAN", 5, 2), :up) == fish_at("PLAN", 5, 1)
  expect shelf().stroke(fish_at("PAN", 5, 2), :up) fails Blocked.current
  expect shelf().stroke(fish_at("PAN", 6, 2), :up) fails Blocked.current
  expect shelf().stroke(fish_at("PLANT", 5, 2), :up) fails Blocked.rock
}

test "a small fish that dips into a current is carried through it" {
  expect shelf().stroke(fish_at("PAN", 5, 0), :down) == fish_at("PAN", 5, 2)
  expect shelf().stroke(fish_at("PLAN", 5, 0), :down) == fish_at("PLAN", 5, 1)
}

test "a shell opens for its letter, from either side" {
  expect shelf().stroke(fish_at("PANT", 10, 2), :up) == fish_at("PANT", 10, 1)
  expect shelf().stroke(fish_at("PLAN", 10, 2), :up) fails Blocked.shell('T')
  expect shelf().stroke(fish_at("PLAN", 10, 0), :down) fails Blocked.shell('T')
}

test "a fish can't leave the grid" {
  expect shelf().stroke(fish_at("PAN", 0, 2), :left) fails Blocked.rock
  expect shelf().stroke(fish_at("PAN", 13, 2), :right) fails Blocked.rock
  expect shelf().stroke(fish_at("PAN", 0, 2), :down) fails Blocked.rock
}

test "a fish reaches one cell past each of its sides" {
  fish = fish_at("PAN", 4, 2)
  expect fish.reaches(Cell { column: 3, row: 1 }) and fish.reaches(Cell { column: 7, row: 3 })
  expect not fish.reaches(Cell { column: 2, row: 2 })
  expect not fish.reaches(Cell { column: 8, row: 2 })
  expect not fish.reaches(Cell { column: 5, row: 0 })
  expect not fish.reaches(Cell { column: 5, row: 4 })
}
