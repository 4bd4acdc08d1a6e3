import ./words { is_listed }

test "every first word is listed" {
  for word in first_words { expect is_listed(word) }
}

// A reef takes a good part of a second to invent in a test, so only a few seeds are tried.
type SampleSeed = Int where 0 <= it < 16

test "an invented reef has a route, and takes the effort that its depth asks for" (
  depth: Depth,
  seed: SampleSeed,
) {
  set_time_limit(120s)
  level = invent_level(depth, seed)
  var dive = copy level.start
  for move in level.route { dive.play(move) }
  expect dive.is_free() and dive.has_pearl
  expect level.caves.size == depth.efforts.size
  expect 1 <= level.par() - depth.efforts.sum() <= 3
}

test "a seed always gives the same reef, and another seed gives another" {
  expect invent_level(:shallow, 7) == invent_level(:shallow, 7)
  expect invent_level(:shallow, 7) != invent_level(:shallow, 8)
}
