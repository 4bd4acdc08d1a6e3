// A level is a reef with a route out of it. No other kind of reef reaches the page.
import random
import ./dive { Dive, Move }
import ./layout { Cave, lay_out }
import ./pilot { Course, change_to, swim_until }
import ./plan { Plan, Step }

pub type Level {
  pub readonly caves: List<Cave>,
  pub readonly start: Dive,
  pub readonly route: List<Move>,
}
  // Played by the game's own rules, the route wins the pearl and ends in the open sea.
  claim played(@start, @route) is some(end) and end.is_free() and end.has_pearl

// Returns the dive after these moves, or none if one of them is refused.
spec fn played(start: Dive, moves: [Move]) -> Dive? {
  last = moves.last() else return start
  before = try played(start, moves[..moves.size - 1])
  before.after(last)
}

// The solver and the pilot propose a route, and replaying it decides. This returns none if it
// doesn't lead out.
pub fn Level.build(plan: Plan, seed: Int) -> Level? {
  var rng = random.new(seed)
  way = try plan.solve(needs_pearl: true)
  layout = try lay_out(plan, edit rng)
  route = try route_for(way.steps, layout.caves, layout.start)
  Level.checked(layout.caves, layout.start, route)
}

fn Level.checked(take caves: List<Cave>, take start: Dive, take route: List<Move>) -> Level? {
  var dive = start
  for i, move in route {
    invariant played(start, route[..i]) == some(dive)

    dive = try dive.after(move)
  }

  if dive.is_free() and dive.has_pearl { Level { caves, start, route } } else { none }
}

// Par is the number of changes in the route.
pub fn Level.par(self) -> Int { @route.count(move => move is :change(_)) }

fn route_for(steps: [Step], caves: [Cave], start: Dive) -> List<Move>? {
  var route = List<Move>(), dive = start, cave = 0
  for step in steps {
    course = try course_for(step, caves[cave], dive)
    route.extend(course.moves)
    dive = course.end
    if step == :climb { cave += 1 }
  }

  route
}

// Returns the moves that carry out one step of a plan in this cave.
pub fn course_for(step: Step, cave: Cave, dive: Dive) -> Course? {
  match step {
    :climb => swim_until(dive, there => there.fish.row == cave.shelf - 1)
    :fetch_pearl => swim_until(dive, there => there.has_pearl)
    :become(word) => {
      swim = try swim_until(
        dive,
        there => cave.has_row(there.fish.row) and change_to(there, word) is not none,
      )
      move = Move.change(try change_to(swim.end, word))
      Course { moves: swim.moves + [move], end: try swim.end.after(move) }
    }
  }
}
