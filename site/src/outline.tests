import ./sketches { sketch_reef }

test "each separate mass of rock has one loop" {
  solid = sketch_reef(".............\n#############")
  expect rock_loops(solid).size == 1

  with_island = sketch_reef(".............\n###.......###\n###..##...###\n###.......###")
  loops = rock_loops(with_island)
  expect loops.size == 2
  island = loops.min_by(points => points.size) else panic("there are two")
  expect island.all(point => 300.0 <= point.x <= 420.0 and 200.0 <= point.y <= 300.0)
}
