import ./destination { Destination }
import ./dive { Dive }
import ./explorer { Escape, best_escape }
import ./layout { Cave, cave_index }
import ./outings { level_at, situations }
import ./pilot { swim_until }
import ./plan { Plan }

// Returns the fish in each cave that it can swim down to on the real grid, its own first. It has
// taken the pearl on the way if it could.
fn descent(dive: Dive, caves: [Cave]) -> List<Dive> {
  var found = List<Dive>(), there = copy dive
  for index in reverse 0..=cave_index(caves, dive.fish.row) {
    cave = caves[index]
    there = swim_until(there, it => cave.has_row(it.fish.row))?.end else break
    if cave.has_row(dive.oyster.cell.row) {
      there = swim_until(there, it => it.has_pearl)?.end else there
    }

    found.push(there)
  }

  found
}

// This is the best way as README.md defines it, given something that finds the best one that never
// turns back.
pub fn slow_best(dive: Dive, caves: [Cave], straight_up: fn(Dive) -> Escape?) -> Escape? {
  descent(dive, caves)
    .filter_map(there => straight_up(there))
    .min_by(escape => (not escape.has_pearl, escape.changes))
}

fn by_plan(dive: Dive, caves: [Cave]) -> Escape? {
  position = Position.of(dive, caves)
  plan = Plan { word: dive.fish.word, chambers: position.chambers[position.cave..] }
  best = try plan.ascents_out(:full).min_by(ascent => (not ascent.has_pearl, ascent.changes))
  Escape {
    has_pearl: dive.has_pearl or best.has_pearl,
    changes: dive.change_count() + best.changes,
  }
}

fn escape_by(way: Way, dive: Dive) -> Escape {
  Escape { has_pearl: way.has_pearl, changes: dive.change_count() + way.changes }
}

test "the best way is par's solver's, from whichever cave below is best" (
  destination: Destination,
  seed: u32,
) {
  set_time_limit(300s)
  level = destination.level()
  var sounder = Sounder()
  for dive in situations(level, seed) + situations(level, Int(seed) + 1) {
    position = Position.of(dive, level.caves)
    way = sounder.best_way(position)
    expect way.map(it => escape_by(it, dive))
      == slow_best(dive, level.caves, there => by_plan(there, level.caves))

    // What it remembers of other positions makes no difference.
    var fresh = Sounder()
    expect fresh.best_way(position) == way
  }
}

type FirstSeven = Int where 1 <= it <= 7

test "the best way is as good as a search on the grid, and turns back only to do better" (
  number: FirstSeven,
  seed: u32,
) {
  set_time_limit(300s)
  level = level_at("{number}")
  var sounder = Sounder()
  for dive in situations(level, seed) {
    best = slow_best(dive, level.caves, there => best_escape(there, :in_caves))
    way = sounder.best_way(Position.of(dive, level.caves))
    expect way.map(it => escape_by(it, dive)) == best
    if way?.first is some(:sink) and dive.fish.row > 1 {
      expect best_escape(descent(dive, level.caves)[0], :in_caves) != best
    }
  }
}
