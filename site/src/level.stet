// A level is a reef with a route out of it. No other kind of reef reaches the page.
import random
import ./dive { Dive, Move }
import ./layout { Cave, lay_out }
import ./pilot { Course, change_to, swim_until }
import ./plan { Goal, Plan }

pub type Level {
  pub readonly caves: List<Cave>,
  pub readonly start: Dive,
  pub readonly route: List<Move>,
}
  // Played by the game's own rules, the route wins the pearl and ends in the open sea.
  claim played(@start, @route) is some(end) and end.is_free() and end.has_pearl
  claim not @start.is_free() and not @start.has_pearl and @start.change_count() == 0

// Returns the dive after these moves, or none if one of them is refused. It's the spec of the
// replay in `Level.checked`, so that mustn't share its code.
spec fn played(start: Dive, moves: [Move]) -> Dive? {
  last = moves.last() else return start
  before = try played(start, moves[..moves.size - 1])
  before.after(last)
}

// No route skips a shelf. At some point the fish is in each row between its start and the sea, and
// the reef as it was carved holds it there. So it fits each gate, wedged or with the shell's
// letter.
pub proof fn route_crosses_every_row(level: Level, row: Int) {
  require 0 <= row <= level.start.fish.row
  claim visits(level.start, level.route, row)

  crosses(level.start, level.route, row)
}

spec fn visits(start: Dive, moves: [Move], row: Int) -> Bool {
  any count in 0..=moves.size {
    played(start, moves[..count]) is some(there)
      and there.fish.row == row
      and start.reef.value.holds(there.fish)
  }
}

proof fn crosses(start: Dive, moves: [Move], row: Int) {
  claim if played(start, moves) is some(end) {
    identical(end.reef, start.reef)
      and if end.fish.row <= row <= start.fish.row { visits(start, moves, row) }
  }

  if moves.size > 0 { crosses(start, moves[..moves.size - 1], row) }
}

// The solver and the pilot propose a route, and replaying it decides. This returns none if it
// doesn't lead out.
pub fn Level.build(plan: Plan, seed: Int) -> Level? {
  var rng = random.new(seed)
  ascent = try plan.solve(needs_pearl: true)
  layout = try lay_out(plan, edit rng)
  route = try route_for(ascent.goals, layout.caves, layout.start)
  Level.checked(layout.caves, layout.start, route)
}

fn Level.checked(take caves: List<Cave>, take start: Dive, take route: List<Move>) -> Level? {
  if start.is_free() or start.has_pearl or start.change_count() > 0 { return none }

  var dive = start
  for i, move in route {
    invariant played(start, route[..i]) == some(dive)

    dive = try dive.after(move)
  }

  if dive.is_free() and dive.has_pearl { Level { caves, start, route } } else { none }
}

// Par is the number of changes in the route.
pub fn Level.par(self) -> Int {
  // A player who follows the route is counted as making just that many, and so gets three stars.
  claim played(@start, @route) is some(end) and end.change_count() == result

  proof counts_changes(@start, @route)
  @route.count(move => move is :change(_))
}

proof fn counts_changes(start: Dive, moves: [Move]) {
  claim if played(start, moves) is some(end) {
    end.change_count() == start.change_count() + moves.count(move => move is :change(_))
  }

  if moves.size > 0 { counts_changes(start, moves[..moves.size - 1]) }
}

fn route_for(goals: [Goal], caves: [Cave], start: Dive) -> List<Move>? {
  var route = List<Move>(), dive = start, cave = 0
  for goal in goals {
    course = try course_for(goal, caves[cave], dive)
    route.extend(course.moves)
    dive = course.end
    if goal == :climb { cave += 1 }
  }

  route
}

// Returns the moves that reach one goal of a plan in this cave.
pub fn course_for(goal: Goal, cave: Cave, dive: Dive) -> Course? {
  match goal {
    :climb => swim_until(dive, there => there.fish.row == cave.shelf - 1)
    :fetch_pearl => swim_until(dive, there => there.has_pearl)
    :become(word) => {
      swim = try swim_until(
        dive,
        there => cave.has_row(there.fish.row) and change_to(there, word) is not none,
      )
      move = Move.change(try change_to(swim.end, word))
      Course { moves: swim.moves + [move], end: try swim.end.after(move) }
    }
  }
}
