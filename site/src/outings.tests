// Helpers that open a reef and take the fish somewhere in it, with no page.
import random
import ./destination { Destination }
import ./dive { Dive, Move }
import ./layout { Cave, cave_index }
import ./level { Level, course_for }
import ./pilot { Course, all_swims, offers }
import ./plan { Goal }

pub fn reef_at(code: Str) -> Destination { Destination.parse(code) else panic("no such reef") }

pub fn level_at(code: Str) -> Level { reef_at(code).level() }

// The fish makes each word in turn. "up" climbs to the next cave, and "pearl" fetches the pearl.
pub fn goals_in(words: Str) -> List<Goal> {
  words.words().list().map(word => match word {
    "up" => Goal.climb
    "pearl" => Goal.fetch_pearl
    else => Goal.become(word.bytes)
  })
}

// Returns the moves that reach each of these goals in turn.
pub fn course_through(level: Level, from: Dive, goals: [Goal]) -> Course {
  var moves = List<Move>(), dive = copy from
  for goal in goals {
    course = course_for(goal, cave_of(level, dive), dive) else panic("that goal can't be reached")
    moves.extend(course.moves)
    dive = course.end
  }

  Course { moves, end: dive }
}

pub fn after_words(level: Level, words: Str) -> Dive {
  course_through(level, level.start, goals_in(words)).end
}

pub fn after_moves(take dive: Dive, moves: [Move]) -> Dive {
  for move in moves { dive.play(move) }
  dive
}

pub fn cave_of(level: Level, dive: Dive) -> Cave {
  level.caves[cave_index(level.caves, dive.fish.row)]
}

// The fish follows the route part of the way, and then makes a few changes at random. This returns
// it at one place in each row that it can then swim to, so some of the places are in gates.
pub fn situations(level: Level, seed: Int) -> List<Dive> {
  var rng = random.new(seed), dive = copy level.start
  for move in level.route[..rng.below(level.route.size)] { dive.play(move) }
  for _ in 0..rng.below(5) {
    dive = rng.choice(places(dive)) else panic("it can stay where it is")
    if rng.choice(offers(dive)) is some(offer) {
      dive = dive.after(:change(offer.change)) else dive
    }
  }

  var all = places(dive)
  rng.shuffle(edit all)
  Map.of(all, there => (there.fish.row, there)).values()
}

fn places(dive: Dive) -> List<Dive> {
  all_swims(dive).map(course => course.end).filter(there => not there.is_free())
}
