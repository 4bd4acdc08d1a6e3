import ./sketches { fish_at, sketch_dive, tile_at }
import ./words { spell }

const lagoon = """
  ..........
  #####...##
  #.l......#
  #........#
  #t.t....s#
  ##########
  """

test "the offers are the listed words within reach, once each" {
  dive = sketch_dive(lagoon, fish_at("PAN", 2, 3))
  expect offers(dive).map(offer => spell(offer.word)) == ["PLAN", "PANT", "AN", "PA"]
  expect change_to(dive, "PLAN") == :swell(tile_at('L', 2, 2), 1)
  expect change_to(dive, "SPAN") is none
}

test "a word that there's no room for is on offer, but isn't a change" {
  dive = sketch_dive("#####\n#..l#\n#####", fish_at("PAN", 1, 1))
  expect spell(offers(dive)[0].word) == "PLAN"
  expect change_to(dive, "PLAN") is none
}

test "the pilot finds the shortest swim, if the fish fits" {
  small = sketch_dive(lagoon, fish_at("PAN", 2, 3))
  expect swim_until(small, there => there.is_free())?.moves.size == 6
  large = sketch_dive(lagoon, fish_at("PLAN", 2, 3))
  expect swim_until(large, there => there.is_free()) is none
}
