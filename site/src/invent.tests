import ./destination { Seed }
import ./outings { after_moves }
import ./words { is_listed }

test "every first word is listed" {
  for word in first_words { expect is_listed(word) }
}

// This tries a sample of the seeds. slow/every_reef.stet grows them all.
test "an invented reef has a route, and takes the effort that its depth asks for" (
  depth: Depth,
  seed: Seed,
) {
  set_time_limit(120s)
  level = invent_level(depth, seed) else panic("it has a reef")
  dive = after_moves(level.start, level.route)
  expect dive.is_free() and dive.has_pearl
  expect level.caves.size == depth.efforts.size
  expect 1 <= level.par() - depth.efforts.sum() <= 3
}

test "a seed always gives the same reef, and another seed gives another" {
  expect invent_level(:shallow, 7) == invent_level(:shallow, 7)
  expect invent_level(:shallow, 7) != invent_level(:shallow, 8)
}

// slow/every_reef.stet found these.
test "the seed that takes the most tries at each depth is well within the limit" {
  set_time_limit(120s)
  (depth, seed, tries) =
    each((Depth.shallow, 12_905, 9), (Depth.deep, 87_604, 11), (Depth.abyssal, 49_827, 25))
  expect invent_level(depth, seed, tries: tries - 1) is none
  expect invent_level(depth, seed) is some(level) and invent_level(depth, seed, tries) == level
  expect 2 * tries < tries_per_level
}
