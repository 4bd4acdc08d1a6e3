// A dive, with the steps that led to it and the places that Undo can go back to.
import ./dive { Dive, Move }

pub type Step = move(Move) | restart

pub const undo_limit = 1000

// Undo goes back to a stop, which is the dive as it was after this many steps.
data Stop { step_count: Int, dive: Dive }

pub type Journey {
  pub readonly start: Dive,
  pub readonly dive: Dive,

  // These lead from the start to the dive. What was undone isn't here, nor a swim in a circle.
  pub readonly steps: List<Step> = [],
  stops: List<Stop> = [],

  // This has the dive before each of the last few steps, which were all plain swims.
  wake: List<Dive> = [],
}

pub fn Journey.new(start: Dive) -> Journey { Journey { start, dive: start } }

pub fn Journey.undo_count(self) -> Int { @stops.size }

pub fn was_swept(before: Dive, move: Move, after: Dive) -> Bool {
  after.fish.row > before.fish.row + (if move == :swim(:down) { 1 } else { 0 })
}

// Undo is for what swimming can't take back: a change of word, or a ride down a current. Starting
// over can be undone too, in case it was a slip.
fn is_undoable(before: Dive, step: Step, after: Dive) -> Bool {
  :move(move) = step else return true
  move is :change(_) or was_swept(before, move, after)
}

fn after_step(start: Dive, dive: Dive, step: Step) -> Dive? {
  match step {
    :move(move) => dive.after(move)
    :restart => if dive == start { none } else { start }
  }
}

// Returns false if the step is refused.
pub fn Journey.advance(edit self, step: Step) -> Bool {
  next = after_step(@start, @dive, step) else return false
  if is_undoable(@dive, step, next) {
    if @stops.size == undo_limit { _ = @stops.remove(0) }
    @stops.push(Stop { step_count: @steps.size, dive: @dive })
    @steps.push(step)
    @wake.clear()
  } else if @wake.find(next) is some(at) {
    // The fish has been here, so however long it swims about, there are only a few steps to keep.
    @steps.truncate(@steps.size - @wake.size + at)
    @wake.truncate(at)
  } else {
    @steps.push(step)
    @wake.push(@dive)
  }

  @dive = next
  true
}

// Returns false if there's nothing to take back.
pub fn Journey.undo(edit self) -> Bool {
  stop = @stops.pop() else return false
  @steps.truncate(stop.step_count)
  @dive = stop.dive
  @wake.clear()
  true
}

// Plays the steps again, and lets Undo take back the last `undo_count` of those that it could.
// Returns none if the rules couldn't have led to that.
pub fn Journey.replay(start: Dive, steps: [Step], undo_count: Int) -> Journey? {
  var journey = Journey(start)
  for step in steps {
    if not journey.advance(step) { return none }
  }

  if not 0 <= undo_count <= journey.stops.size { return none }
  journey.stops.remove_range(0, journey.stops.size - undo_count)
  journey
}
