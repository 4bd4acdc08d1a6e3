// Finds the next step toward the sea, from wherever a player has got to.
import ./dive { Dive }
import ./layout { Cave, cave_index }
import ./pilot { swim_until }
import ./plan { Chamber, Plan, Step }

pub type Hint = step(step: Step, keeps_pearl: Bool) | swim_on | swim_back | undo

// A way from this cave is best, and then one from a cave that the fish can swim back down to.
pub fn hint_for(dive: Dive, caves: [Cave]) -> Hint {
  here = cave_index(caves, dive.fish.row)
  if next_step(dive, caves[here..]) is some(hint) {
    // In a gate there may be no room to change, and shrinking there could undo the climb.
    return if caves[here].has_row(dive.fish.row) { hint } else { :swim_on }
  }

  for lower in reverse 0..here {
    back = swim_until(dive, there => caves[lower].has_row(there.fish.row)) else break
    if next_step(back.end, caves[lower..]) is not none { return :swim_back }
  }

  :undo
}

fn next_step(dive: Dive, caves_ahead: [Cave]) -> Hint? {
  plan = Plan { word: dive.fish.word, chambers: caves_ahead.map(cave => as_it_stands(cave, dive)) }
  way = try plan.ways_out().min_by(way => (not way.has_pearl, way.changes))
  :step(try way.steps.first(), dive.has_pearl or way.has_pearl)
}

fn as_it_stands(cave: Cave, dive: Dive) -> Chamber {
  has_oyster = not dive.has_pearl and cave.has_row(dive.oyster.cell.row)
  Chamber {
    letters: cave.letters(dive),
    gate: cave.gate,
    room: cave.room(),
    oyster: if has_oyster { dive.oyster.letter } else { none },
  }
}
