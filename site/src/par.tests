// Par comes from a plan, which leaves the swimming out. These compare it with the real grid.
import ./destination { Seed }
import ./explorer { Escape, best_escape }
import ./level { Level }
import ./outings { level_at }
import ./sketches { fish_at, sketch_dive }
import ./words { added_words }

fn at_par(level: Level) -> Escape { Escape { has_pearl: true, changes: level.par() } }

test "on the grid, par is the least for a fish that changes in caves and never turns back" {
  set_time_limit(120s)
  level = level_at(
    each("1", "2", "3", "4", "5", "6", "7", "8", "9", "10", "11", "12", "2027-01-08", "abyssal-0")
  )
  expect best_escape(level.start, :in_caves) == at_par(level)
}

test "on an invented reef, par is the least for a fish in caves that makes no added word" (
  seed: Seed,
) {
  set_time_limit(120s)
  level = level_at("shallow-{seed}")
  expect best_escape(level.start, :in_caves, avoiding: added_words()) == at_par(level)
}

test "an added word can beat par on an invented reef, which keeps the par that it had" {
  set_time_limit(120s)
  (code, par, least) = each(("shallow-6000", 8, 6), ("deep-5160", 12, 11), ("2027-02-20", 12, 10))
  level = level_at(code)
  expect level.par() == par
  expect best_escape(level.start, :in_caves, avoiding: added_words()) == at_par(level)
  expect best_escape(level.start, :in_caves) == Escape { has_pearl: true, changes: least }
}

// The last two reefs have too many situations for a test.
test "changing in a gate doesn't beat par on the voyage's first ten reefs" {
  set_time_limit(300s)
  level = level_at("{each(1..=10)}")
  expect best_escape(level.start, :anywhere) == at_par(level)
}

test "the search sees a word that can only be made in a gate, from letters on both sides" {
  // OAR has to take the B before the D, and only BOARD fills the current.
  dive = sketch_dive(
    """
      .......
      #vvvvv#
      #..b..#
      #_____#
      #..d..#
      #######
      """,
    fish_at("OAR", 1, 4),
  )
  expect best_escape(dive, :anywhere) == Escape { has_pearl: false, changes: 2 }
  expect best_escape(dive, :in_caves) is none
}

// With the original words, this was the only one of the first 2,500 shallow reefs. It ends WE, WED,
// OWED, TOWED.
test "changing in a gate can beat par on an invented reef" {
  set_time_limit(120s)
  level = level_at("shallow-2021")
  expect level.par() == 8 and best_escape(level.start, :in_caves) == at_par(level)
  expect best_escape(level.start, :anywhere) == Escape { has_pearl: true, changes: 6 }
}
