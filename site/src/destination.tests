import codec
import sha256 { sha256 }
import ./outings { after_moves, level_at, reef_at }
import ./sketches { sketch_of }
import ./words { spell }

fn route_words(code: Str) -> Text {
  level = level_at(code)
  dive = after_moves(level.start, level.route)
  (dive.earlier_words.list() + [dive.fish.word]).map(word => spell(word)).join(" ")
}

test "every chapter has a route" {
  expect chapters.size == 12
  expect List.filled_by(12, i => level_at("{i + 1}").par())
    == [4, 5, 6, 4, 8, 8, 8, 12, 12, 12, 19, 19]
}

test "the lessons go as their advice says" {
  expect route_words("1") == "PAN PLAN PLANT PANT ANT"
  expect route_words("2") == "OAR BOAR BOARD BARD BAD BAND"
  expect route_words("3") == "EAR PEAR PEARL EARL EAR TEAR TAR"
  expect route_words("4") == "RAN RAIN RAN RANT GRANT"
}

test "a code names its reef again" {
  code = each("1", "12", "2027-01-08", "shallow-0", "abyssal-99999")
  expect Destination.parse(code)?.code() == code
}

test "other codes name nothing" {
  code =
    each("", "0", "13", "-1", "deep", "deep-", "deep--1", "deep-100000", "warm-3", "2027-02-30")
  expect Destination.parse(code) is none
}

test "each day has its own reef" {
  (friday, saturday) = ("2027-01-08", "2027-01-09")
  expect level_at(friday) == level_at(friday) and level_at(friday) != level_at(saturday)
}

// This is a reef's first word, its oyster's letter, its par and a digest of its sketch.
fn fingerprint(code: Str) -> Text {
  level = level_at(code)
  (word, oyster) = (spell(level.start.fish.word), Char(level.start.oyster.letter))
  "{word} {oyster} {level.par()} {codec.hex(sha256(sketch_of(level.start))[..4])}"
}

// Links are out in the world, and stars are saved by code. If one of the next two tests fails, a
// code has come to mean another reef, so don't just paste in the new answer.
test "a date opens the reef that it always has" {
  expect sketch_of(level_at("2027-01-08").start) == """
    .............
    ######GGGG###
    ######t.g.###
    ######....###
    ######*.e.###
    ######vvvv###
    #.#..o.....##
    #..........g#
    ##d...#.h..##
    ########__###
    ##.........##
    ##....r....##
    ###DDD#######
    ##..d....p###
    #.t....===.##
    ##.......l###
    #############
    """
}

test "each kind of code opens the reef that it always has" {
  set_time_limit(120s)
  (code, expected) = each(
    ("1", "PAN T 4 d7999523"),
    ("2", "OAR D 5 07737b15"),
    ("3", "EAR T 6 9f7b6daf"),
    ("4", "RAN G 4 22f83ba3"),
    ("5", "FIN R 8 bd23b6bc"),
    ("6", "SHORE C 8 262abc38"),
    ("7", "WET F 8 29973721"),
    ("8", "WADE K 12 eeee4e7d"),
    ("9", "WIND Y 12 094a828d"),
    ("10", "SAND C 12 53c0bd25"),
    ("11", "EEL O 19 2f7f7849"),
    ("12", "SEA D 19 8ca0950e"),
    ("2027-01-08", "RAY E 12 f9904ed7"),
    ("2027-12-31", "BOAT M 11 0c96e0cb"),
    ("2028-02-29", "SEA M 12 9663de27"),
    ("shallow-0", "SEAL R 7 93c575cd"),
    ("shallow-99999", "WET H 8 6e556fd2"),
    ("deep-0", "LINE R 12 e7424d26"),
    ("deep-2027", "WIND K 12 f41cae0c"),
    ("abyssal-0", "ROPE D 16 57d4d10a"),
    ("abyssal-99999", "CAST U 16 27f4b425"),
  )
  expect fingerprint(code) == expected
}

// So no two reefs share a code, or each other's stars.
test "any reef's code leads back to it" (destination: Destination) {
  expect Destination.parse(destination.code()) == destination
}

test "a reef that runs out of tries has a stand-in of the same depth" {
  (code, caves) = each(("shallow-1", 3), ("deep-1", 4), ("abyssal-1", 5), ("2027-01-08", 4))
  destination = reef_at(code)
  expect destination.own_level(0) is none
  expect destination.level(tries: 0).caves.size == caves and destination.level().caves.size == caves
}
