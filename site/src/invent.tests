import ./destination { Seed }
import ./words { is_listed }

test "every first word is listed" {
  for word in first_words { expect is_listed(word) }
}

// This tries a sample of the seeds. slow/every_reef.stet grows them all.
test "an invented reef has a route, and takes the effort that its depth asks for" (
  depth: Depth,
  seed: Seed,
) {
  set_time_limit(120s)
  level = invent_level(depth, seed) else panic("it has a reef")
  var dive = copy level.start
  for move in level.route { dive.play(move) }
  expect dive.is_free() and dive.has_pearl
  expect level.caves.size == depth.efforts.size
  expect 1 <= level.par() - depth.efforts.sum() <= 3
}

test "a seed always gives the same reef, and another seed gives another" {
  expect invent_level(:shallow, 7) == invent_level(:shallow, 7)
  expect invent_level(:shallow, 7) != invent_level(:shallow, 8)
}
