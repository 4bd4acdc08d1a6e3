// Finds the next step toward the sea, from wherever a player has got to.
import ./dive { Dive }
import ./layout { Cave, cave_index }
import ./pilot { swim_until }
import ./plan { Chamber, Plan, Step, Way }
import ./reef { sea_row }

// `keeps_pearl` is true if the hints will lead out with the pearl.
pub type Hint =
  | step(step: Step, keeps_pearl: Bool)
  | swim_on(keeps_pearl: Bool)
  | swim_back(keeps_pearl: Bool)
  | undo

// A way from this cave is best, and then one from a cave that the fish can swim back down to.
pub fn hint_for(dive: Dive, caves: [Cave]) -> Hint {
  // The last gate has no cave ahead of it, so the pearl can't be won from there.
  if dive.fish.row == sea_row + 1 { return :swim_on(dive.has_pearl) }

  here = cave_index(caves, dive.fish.row)
  if best_way(dive, caves[here..]) is some(way) {
    keeps_pearl = dive.has_pearl or way.has_pearl

    // In a gate there may be no room to change, and shrinking there could undo the climb.
    if not caves[here].has_row(dive.fish.row) { return :swim_on(keeps_pearl) }
    return :step(way.steps[0], keeps_pearl)
  }

  for lower in reverse 0..here {
    if swim_until(dive, there => caves[lower].has_row(there.fish.row)) is none { break }
    if best_way(dive, caves[lower..]) is some(way) {
      return :swim_back(dive.has_pearl or way.has_pearl)
    }
  }

  :undo
}

fn best_way(dive: Dive, caves_ahead: [Cave]) -> Way? {
  plan = Plan { word: dive.fish.word, chambers: caves_ahead.map(cave => as_it_stands(cave, dive)) }
  plan.ways_out().min_by(way => (not way.has_pearl, way.changes))
}

fn as_it_stands(cave: Cave, dive: Dive) -> Chamber {
  has_oyster = not dive.has_pearl and cave.has_row(dive.oyster.cell.row)
  Chamber {
    letters: cave.letters(dive),
    gate: cave.gate,
    room: cave.room(),
    oyster: if has_oyster { dive.oyster.letter } else { none },
  }
}
