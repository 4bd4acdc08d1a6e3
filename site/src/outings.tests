// Draws situations that a player could get into, to test what the page does and says there.
import random
import ./dive { Dive }
import ./level { Level }
import ./pilot { all_swims, offers }
import ./plan { Step }

// The fish follows the route part of the way, and then makes a few changes at random. This returns
// it at one place in each row that it can then swim to, so some of the places are in gates.
pub fn situations(level: Level, seed: Int) -> List<Dive> {
  var rng = random.new(seed), dive = copy level.start
  for move in level.route[..rng.below(level.route.size)] { dive.play(move) }
  for _ in 0..rng.below(5) {
    dive = rng.choice(places(dive)) else panic("it can stay where it is")
    if rng.choice(offers(dive)) is some(offer) {
      dive = dive.after(:change(offer.change)) else dive
    }
  }

  var all = places(dive)
  rng.shuffle(edit all)
  Map.of(all, there => (there.fish.row, there)).values()
}

fn places(dive: Dive) -> List<Dive> {
  all_swims(dive).map(course => course.end).filter(there => not there.is_free())
}

// The fish makes each word in turn. "up" climbs to the next cave, and "pearl" fetches the pearl.
pub fn steps_in(words: Str) -> List<Step> {
  words.words().list().map(word => match word {
    "up" => Step.climb
    "pearl" => Step.fetch_pearl
    else => Step.become(word.bytes)
  })
}
