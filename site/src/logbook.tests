test "the voyage's total leaves out other reefs, and play picks up at its first gap" {
  var logbook = Logbook {}
  expect logbook.first_unfinished() == :chapter(1)
  logbook.record("1", 3)
  logbook.record("1", 1)
  logbook.record("3", 2)
  logbook.record("deep-7", 3)
  expect logbook.voyage_stars() == 5 and logbook.first_unfinished() == :chapter(2)

  for reef in voyage_destinations() { logbook.record(reef.code(), 1) }
  expect logbook.voyage_stars() == 15 and logbook.first_unfinished() is none
}

test "the voyage's count of badges leaves out other reefs, and counts each once" {
  var badges = Badges {}
  for code in ["1", "deep-7", "12", "1"] { badges.record(code, 3, :unhelped) }
  expect badges.voyage_count() == 2
}
