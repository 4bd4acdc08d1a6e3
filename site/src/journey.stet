// A dive, with the steps that led to it and the places that Undo can go back to.
import ./dive { Dive, Move }
import ./help { Help }

// A Restart records the help of the dive that it gave up.
pub type Step = move(Move) | restart(Help)

const undo_limit = 1000

// Undo goes back to a stop, which is the dive as it was after this many steps. If the next step was
// a Restart, it has the help that was given up.
data Stop { step_count: Int, dive: Dive, help: Help }

pub type Journey {
  pub readonly start: Dive,
  pub readonly dive: Dive,
  pub readonly help: Help = :unhelped,

  // These lead from the start to the dive. What was undone isn't here, nor a swim in a circle.
  pub readonly steps: List<Step> = [],
  stops: List<Stop> = [],

  // This has the dive before each of the last few steps, which were all plain swims.
  wake: List<Dive> = [],
}
  // A fish in the reef that has had any help can only get out as a helped one.
  claim if @help == :afterward { @dive.is_free() }

  // However a journey was made, playing its steps by the game's own rules leads to its dive.
  claim reached(@start, @steps) == some(@dive)

  // The same goes for each dive that Undo can go back to, and none is skipped on the way back.
  claim @stops.size <= min(undo_limit, stops_on(@start, @steps).size)
  claim @stops == latest(stops_on(@start, @steps), @stops.size)

  // Cutting out a swim in a circle changes neither the dive nor what Undo goes back to.
  claim @wake.size <= @steps.size and every at, earlier in @wake {
    reached(@start, @steps[..@steps.size - @wake.size + at]) == some(earlier)
      and stops_on(@start, @steps[..@steps.size - @wake.size + at]) == stops_on(@start, @steps)
  }

// Returns the dive after these steps, or none if one of them is refused. The claims judge
// `after_step` by this, so it mustn't call that, or one slip would change both.
pub spec fn reached(start: Dive, steps: [Step]) -> Dive? {
  last = steps.last() else return start
  before = try reached(start, steps[..steps.size - 1])
  match last {
    :move(move) => before.after(move)
    :restart(help) => if before == start and help == :unhelped { none } else { start }
  }
}

// Returns a stop for each of these steps that Undo is for, oldest first.
spec fn stops_on(start: Dive, steps: [Step]) -> [Stop] {
  last = steps.last() else return []
  earlier = steps[..steps.size - 1]
  if reached(start, earlier) is some(before)
      and reached(start, steps) is some(after)
      and is_undoable(before, last, after) {
    stops_on(start, earlier)
      + [Stop { step_count: earlier.size, dive: before, help: help_given_up(last) }]
  } else {
    stops_on(start, earlier)
  }
}

// `advance` works this out for itself, so that its claims check it.
spec fn help_given_up(step: Step) -> Help {
  if step is :restart(help) { help } else { :unhelped }
}

spec fn dives_of(stops: [Stop]) -> [(Dive, Help)] { stops.map(stop => (stop.dive, stop.help)) }

spec fn latest(stops: [Stop], count: Int) -> [Stop] { stops[stops.size - count..] }

// Cutting the steps off at a stop leaves its dive, and the stops before it.
proof fn stop_is_on_the_way(start: Dive, steps: [Step], at: Int) {
  require 0 <= at < stops_on(start, steps).size

  spec stop = stops_on(start, steps)[at]
  claim 0 <= stop.step_count < steps.size
  claim reached(start, steps[..stop.step_count]) == some(stop.dive)
  claim stops_on(start, steps[..stop.step_count]) == stops_on(start, steps)[..at]

  if at < stops_on(start, steps[..steps.size - 1]).size {
    stop_is_on_the_way(start, steps[..steps.size - 1], at)
  }
}

pub fn Journey.new(start: Dive) -> Journey { Journey { start, dive: start } }

pub fn Journey.is_helped(self) -> Bool { @help != :unhelped }

pub fn Journey.undo_count(self) -> Int { @stops.size }

// Returns the dive that this many Undos lead to.
pub fn Journey.dive_before(self, undos: Int) -> read Dive {
  require 0 <= undos <= @undo_count()

  if undos == 0 { @dive } else { @stops[@stops.size - undos].dive }
}

pub fn was_swept(before: Dive, move: Move, after: Dive) -> Bool {
  after.fish.row > before.fish.row + (if move == :swim(:down) { 1 } else { 0 })
}

// Undo is for what swimming can't take back: a change of word, or a ride down a current. Starting
// over can be undone too, in case it was a slip.
fn is_undoable(before: Dive, step: Step, after: Dive) -> Bool {
  :move(move) = step else return true
  move is :change(_) or was_swept(before, move, after)
}

// This is the code that runs, and `reached` is its spec. They look alike, but keep them apart.
fn after_step(start: Dive, dive: Dive, step: Step) -> Dive? {
  match step {
    :move(move) => dive.after(move)
    :restart(help) => if dive == start and help == :unhelped { none } else { start }
  }
}

// Returns false if the step is refused.
pub fn Journey.advance(edit self, step: Step) -> Bool {
  // No Restart can hide that there was help before it.
  proved require if @is_helped() and step is :restart(help) { help == @help }

  claim result == (reached(@start, old @steps + [step]) is not none)
  claim if result {
    reached(@start, old @steps + [step]) == some(@dive)
  } else {
    identical(self, old self)
  }

  claim @start == old @start
  claim if result {
    @help == (if step is :move(_) { old @help } else { :unhelped })
  }

  // Undo gains the dive from before the step if it's for that step, and has the same ones if not.
  claim if result {
    dives_of(stops_on(@start, @steps))
        == dives_of(stops_on(@start, old @steps))
          + (if is_undoable(old @dive, step, @dive) {
            [(old @dive, help_given_up(step))]
          } else {
            []
          })
      and @undo_count() == min(
        undo_limit,
        old @undo_count() + (if is_undoable(old @dive, step, @dive) { 1 } else { 0 }),
      )
  }

  next = after_step(@start, @dive, step) else return false
  if is_undoable(@dive, step, next) {
    if @stops.size == undo_limit { _ = @stops.remove(0) }
    help: Help = if step is :restart(given_up) { given_up } else { :unhelped }
    @stops.push(Stop { step_count: @steps.size, dive: @dive, help })
    @steps.push(step)
    @wake.clear()
  } else if @wake.find(next) is some(at) {
    // The fish has been here, so however long it swims about, there are only a few steps to keep.
    @steps.truncate(@steps.size - @wake.size + at)
    @wake.truncate(at)
  } else {
    @steps.push(step)
    @wake.push(@dive)
  }

  @dive = next
  if step is :restart(_) { @help = :unhelped }
  true
}

// Returns false if the dive is at its start and isn't helped.
pub fn Journey.restart(edit self) -> Bool {
  claim result == (old @is_helped() or old @dive != @start)
  claim @dive == @start and not @is_helped()

  @advance(:restart(@help))
}

pub fn Journey.take_help(edit self) {
  claim @is_helped() and identical(self, Journey { ..old self, help: @help })
  claim (@help == :helped) == (old @help == :helped or not @dive.is_free())

  @help = @help.after_hint_or_sonar(@dive.is_free())
}

// Returns false if there's nothing to take back.
pub fn Journey.undo(edit self) -> Bool {
  claim result == (old @undo_count() > 0)
  claim if result {
    @dive == old @stops[@stops.size - 1].dive and @stops == old @stops[..@stops.size - 1]
  } else {
    identical(self, old self)
  }

  claim @start == old @start

  // Undo never clears help, and undoing a Restart brings back any from before it.
  claim if result {
    @is_helped() == (old @is_helped() or old @stops[@stops.size - 1].help != :unhelped)
  }

  // A finish comes back as it was, whatever help came since.
  claim if result and @dive.is_free() {
    (@help == :helped) == (old @stops[@stops.size - 1].help == :helped)
  }

  stop = @stops.pop() else return false
  proof stop_is_on_the_way(@start, @steps, stops_on(@start, @steps).size - 1)
  @steps.truncate(stop.step_count)
  @dive = stop.dive
  @help = @help.after_undo(stop.help, stop.dive.is_free())
  @wake.clear()
  true
}

pub fn Journey.turn_back(edit self, undos: Int) {
  require 0 <= undos <= @undo_count()
  claim identical(self, undone(old self, undos))

  // So it goes to the very dive that an offer was made for, and it never clears help.
  claim @dive == old @dive_before(undos) and @undo_count() == old @undo_count() - undos
  claim if old @is_helped() { @is_helped() }

  for count in 0..undos {
    invariant @stops == old @stops[..@stops.size - count] and @dive == (old self).dive_before(count)

    _ = @undo()
  }
}

spec fn undone(journey: Journey, count: Int) -> Journey {
  if count <= 0 { return journey }
  var earlier = undone(journey, count - 1)
  _ = earlier.undo()
  earlier
}

// Plays the steps again, and lets Undo take back the last `undo_count` of those that it could.
// Returns none if the rules couldn't have led to that.
pub fn Journey.replay(start: Dive, steps: [Step], undo_count: Int, help: Help) -> Journey? {
  claim if result is some(journey) {
    journey.start == start
      and reached(start, steps) == some(journey.dive)
      and journey.undo_count() == undo_count
      and journey.help == help
      and dives_of(stops_on(start, journey.steps)) == dives_of(stops_on(start, steps))
  }

  claim (result is not none)
    == (reached(start, steps) is some(end)
      and (help != :afterward or end.is_free())
      and 0 <= undo_count <= min(undo_limit, stops_on(start, steps).size))

  var journey = Journey(start)
  for at, step in steps {
    invariant journey.start == start and reached(start, steps[..at]) == some(journey.dive)
    invariant dives_of(stops_on(start, journey.steps)) == dives_of(stops_on(start, steps[..at]))
    invariant not journey.is_helped()
    invariant journey.undo_count() == min(undo_limit, stops_on(start, steps[..at]).size)

    proof refusal_is_final(start, steps, at + 1)
    if not journey.advance(step) { return none }
  }

  if not 0 <= undo_count <= journey.stops.size { return none }
  if help == :afterward and not journey.dive.is_free() { return none }
  journey.stops.remove_range(0, journey.stops.size - undo_count)
  journey.help = help
  journey
}

proof fn refusal_is_final(start: Dive, steps: [Step], count: Int) {
  require 0 <= count <= steps.size
  claim if reached(start, steps[..count]) is none { reached(start, steps) is none }

  if count < steps.size { refusal_is_final(start, steps[..steps.size - 1], count) }
}

// Replaying a journey's steps always gives back its dive, its help, and all that Undo could go back
// to.
pub proof fn comes_back_as_it_was(journey: Journey) {
  claim Journey.replay(journey.start, journey.steps, journey.undo_count(), journey.help)
      is some(back)
    and back.dive == journey.dive
    and back.help == journey.help
    and dives_of(back.stops) == dives_of(journey.stops)
}

// A player can't shed help by restarting, reloading and undoing their way back to the helped dive.
pub proof fn help_comes_back(journey: Journey) {
  require journey.is_helped()
  claim after_restart_and_undo(journey, false) is some(back)
    and back.is_helped()
    and back.dive == journey.dive
}

// Nor does a finish gain or lose its badge that way, even if there's help in between.
pub proof fn finish_comes_back(journey: Journey, takes_help: Bool) {
  require journey.dive.is_free() and not journey.start.is_free()
  claim after_restart_and_undo(journey, takes_help) is some(back)
    and (back.help == :helped) == (journey.help == :helped)
    and back.dive == journey.dive
}

fn after_restart_and_undo(journey: Journey, takes_help: Bool) -> Journey? {
  var restarted = copy journey
  _ = restarted.restart()
  if takes_help { restarted.take_help() }
  var back =
    try Journey.replay(restarted.start, restarted.steps, restarted.undo_count(), restarted.help)
  _ = back.undo()
  back
}
