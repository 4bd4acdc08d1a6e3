import ./outings { after_moves }
import ./plan { Chamber, current, gap, shell }
import ./words { spell }

fn pan_to_ant(oyster: u8) -> Plan {
  Plan {
    word: "PAN".bytes,
    chambers: [
      Chamber { letters: "L".bytes, gate: current(4) },
      Chamber { letters: "T".bytes, gate: current(5), oyster },
      Chamber { letters: [], gate: shell('T', 3) },
    ],
  }
}

test "however the reef is carved, its route leads out with the pearl" (seed: u32) {
  level = Level.build(pan_to_ant('T'), seed) else panic("it has a route")
  dive = after_moves(level.start, level.route)
  expect dive.is_free() and dive.has_pearl
  expect dive.earlier_words.list().map(word => spell(word)) == ["PAN", "PLAN", "PLANT", "PANT"]
  expect level.par() == 4
}

test "a plan with no way out, or no way to its pearl, makes no level" {
  expect Level.build(pan_to_ant('Z'), 1) is none
  var sealed = pan_to_ant('T')
  sealed.chambers[2].gate = gap(1)
  expect Level.build(sealed, 1) is none
}

test "a route that stops short or breaks a rule is turned down" {
  level = Level.build(pan_to_ant('T'), 1) else panic("it has a route")
  short = level.route[..level.route.size - 1]
  expect Level.checked(level.caves, level.start, short) is none
  only_swims = level.route.filter(move => move is :swim(_))
  expect Level.checked(level.caves, level.start, only_swims) is none
}

test "a reef can't start part of the way through a dive" {
  level = Level.build(pan_to_ant('T'), 1) else panic("it has a route")
  var dive = copy level.start
  for i, move in level.route {
    is_fresh = dive.earlier_words.list().is_empty()
    expect (Level.checked(level.caves, dive, level.route[i..]) is not none) == is_fresh
    dive.play(move)
  }

  expect Level.checked(level.caves, dive, []) is none
}
