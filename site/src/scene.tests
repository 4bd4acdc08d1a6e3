import ./sketches { fish_at, sketch_dive, tile_at }

const pool = """
  ........
  #TTTT###
  #.t...o#
  #......#
  ########
  """

fn settled(take scene: Scene, dive: Dive) -> Scene {
  for _ in 0..120 { scene.advance(dive, 1.0 / 60.0) }
  scene
}

test "the body comes to be exactly as wide as the word, and the letters come to their places" {
  var dive = sketch_dive(pool, fish_at("PAN", 2, 3))
  before = Scene(dive)
  expect before.body.half_width() == 90.0 and before.body.center == Point { x: 210.0, y: 350.0 }

  dive.play(:change(:swell(tile_at('T', 2, 2), 3)))
  after = settled(before, dive)
  expect after.body.half_width().is_near(120.0, 0.01) and after.body.center.x.is_near(240.0, 0.01)
  expect after.sprites.map(sprite => sprite.berth.letter) == "OPANT".bytes
  expect after.sprites.all(sprite => sprite.point.distance(sprite.berth.point) < 0.01)
}

test "a dropped letter is drawn leaving the fish, and its twin in the water stays put" {
  var dive = sketch_dive(pool, fish_at("PANT", 2, 3)), scene = Scene(dive)
  dive.play(:change(:shrink(3)))
  scene.advance(dive, 0.01)
  expect scene.sprites[0].point == Point { x: 150.0, y: 250.0 }
  expect scene.sprites[2].berth.letter == 'T' and scene.sprites[2].swallowed > 0.5
}

test "a shell is drawn open only for a word with its letter" {
  without = sketch_dive(pool, fish_at("PAN", 2, 3))
  expect settled(Scene(without), without).shell_openings[1] == 0.0
  with_letter = sketch_dive(pool, fish_at("PAT", 2, 3))
  expect settled(Scene(with_letter), with_letter).shell_openings[1] > 0.99
}

test "a dive that opens with its pearl doesn't show it being won again" {
  var dive = sketch_dive("......\n#...*#\n######", fish_at("AT", 1, 1))
  expect Scene(dive).pearl_taken == 0.0
  dive.play(:swim(:right))
  expect dive.has_pearl and Scene(dive).pearl_taken == 1.0
}
