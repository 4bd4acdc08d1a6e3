import ./words { spell }

fn chapter(number: Int) -> Destination {
  :chapter(ChapterNumber.of(number) else panic("no such chapter"))
}

fn route_words(destination: Destination) -> Text {
  level = destination.level()
  var dive = copy level.start
  for move in level.route { dive.play(move) }
  (dive.earlier_words + [dive.fish.word]).map(word => spell(word)).join(" ")
}

test "every chapter has a route" {
  expect chapters.size == 12
  expect List.filled_by(12, i => chapter(i + 1).level().par())
    == [4, 5, 6, 4, 8, 8, 8, 12, 12, 12, 19, 19]
}

test "the lessons go as their advice says" {
  expect route_words(chapter(1)) == "PAN PLAN PLANT PANT ANT"
  expect route_words(chapter(2)) == "OAR BOAR BOARD BARD BAD BAND"
  expect route_words(chapter(3)) == "EAR PEAR PEARL EARL EAR TEAR TAR"
  expect route_words(chapter(4)) == "RAN RAIN RAN RANT GRANT"
}

test "a code names its reef again" {
  code = each("1", "12", "2027-01-08", "shallow-0", "abyssal-99999")
  expect Destination.parse(code)?.code() == code
}

test "other codes name nothing" {
  code =
    each("", "0", "13", "-1", "deep", "deep-", "deep--1", "deep-100000", "warm-3", "2027-02-30")
  expect Destination.parse(code) is none
}

test "each day has its own reef" {
  friday = Destination.parse("2027-01-08") else panic("it's a date")
  saturday = Destination.parse("2027-01-09") else panic("it's a date")
  expect friday.level() == friday.level() and friday.level() != saturday.level()
}
