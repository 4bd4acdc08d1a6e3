// Grows every uncharted reef, and a century of daily ones, and fails if any needs a stand-in. It
// takes about an hour, so run it by hand after a change to how reefs are invented.
import parallel
import time { Date }
import /site/src/destination { Destination, Seed }
import /site/src/invent { Depth, tries_per_level }

// Nearly every reef takes fewer tries than this, and the others are worth a closer look.
const usual_tries = 8

fn main() -> u8 {
  first = Date.of(2025, 1, 1) else panic("it's a date")
  last = Date.of(2124, 12, 31) else panic("it's a date")
  var are_all_grown = grow("daily", first.through(last).map(date => Destination.daily(date)))
  for depth in Depth.all {
    seeds = List.filled_by(100_000, seed => Seed.of(seed) else panic("it's in range"))
    if not grow(depth.name, seeds.map(seed => Destination.uncharted(depth, seed))) {
      are_all_grown = false
    }
  }

  if are_all_grown { 0 } else { 1 }
}

fn grow(series: Str, reefs: [Destination]) -> Bool {
  counts = parallel.map(reefs, reef => (tries_for(reef), reef.code()))
  (tries, code) = counts.max() else panic("there are reefs")
  Console.print("{series}: of {reefs.size} reefs, {code} takes the most tries, which is {tries}.")
  _ = Stdout.flush()
  tries <= tries_per_level
}

// Returns at least the usual number, and one more than the limit if that isn't enough.
fn tries_for(reef: Destination) -> Int {
  if reef.own_level(usual_tries) is not none { return usual_tries }

  var too_few = usual_tries, enough = tries_per_level + 1
  while enough - too_few > 1 {
    tries = (too_few + enough) / 2
    if reef.own_level(tries) is none { too_few = tries } else { enough = tries }
  }

  enough
}
