import random
import ./pilot { offers }
import ./reef { Direction }
import ./sketches { fish_at, sketch_dive, tile_at }

// A few moves here can reach the pearl, the current and the open sea.
const lagoon = """
  .......
  ##___##
  #.t..*#
  ##vvv##
  #l....#
  #######
  """

pub fn lagoon_start() -> Dive { sketch_dive(lagoon, fish_at("PAN", 2, 4)) }

// This is what a player might do. A change picks one of the words on offer.
pub type Deed = swim(Direction) | change(u8) | restart | undo | help

fn move_for(deed: Deed, dive: Dive) -> Move? {
  match deed {
    :swim(direction) => :swim(direction)
    :change(choice) => {
      choices = offers(dive)
      :change((try choices.get(Int(choice) % max(choices.size, 1))).change)
    }
    :restart | :undo | :help => none
  }
}

pub fn perform(edit journey: Journey, deed: Deed) {
  if deed == :undo { _ = journey.undo() }
  if deed == :restart { _ = journey.restart() }
  if deed == :help { journey.take_help() }
  if move_for(deed, journey.dive) is some(move) { _ = journey.advance(:move(move)) }
}

// Most of these are swims, so that the fish gets somewhere.
pub fn some_deeds(seed: Int) -> List<Deed> {
  var rng = random.new(seed)
  List.filled_by(rng.below(120), _ => match rng.below(25) {
    0 => Deed.restart
    1..=2 => Deed.undo
    3..=6 => Deed.change(u8(rng.below(12)))
    7 => Deed.help
    else => Deed.swim(Direction.all[rng.below(4)])
  })
}

// Returns the dive, and then each one that Undo goes back to.
pub fn undo_all(take journey: Journey) -> List<Dive> {
  var dives: List<Dive> = [journey.dive]
  while journey.undo() { dives.push(journey.dive) }
  dives
}

test "a journey agrees with a plain stack of dives, and so does its replay" (seed: Int) {
  start = lagoon_start()
  var journey = Journey(start), dive = start, stack = List<Dive>()
  for deed in some_deeds(seed) {
    if deed == :undo { dive = stack.pop() else dive }
    if deed == :restart and (dive != start or journey.is_helped()) {
      stack.push(replace(edit dive, start))
    }

    if move_for(deed, dive) is some(move) and dive.after(move) is some(next) {
      aimed_row = dive.fish.row + (if move is :swim(way) { way.rows } else { 0 })
      if next.fish.word != dive.fish.word or next.fish.row != aimed_row { stack.push(dive) }
      dive = next
    }

    perform(edit journey, deed)
    expect journey.dive == dive and journey.undo_count() == stack.size
  }

  replayed = Journey.replay(start, journey.steps, stack.size, :unhelped) else panic("it was played")
  expect undo_all(journey) == [dive] + stack.reversed()
  expect undo_all(replayed) == [dive] + stack.reversed()
}

// Returns whether the dive is helped, and then whether it is after each Undo.
pub fn help_going_back(take journey: Journey) -> List<Bool> {
  var helps: List<Bool> = [journey.is_helped()]
  while journey.undo() { helps.push(journey.is_helped()) }
  helps
}

// The model numbers the dives, and a dive that Undo goes back to learns of any help since.
test "a dive that has had help is helped whenever play comes back to it" (seed: Int) {
  var journey = Journey(lagoon_start()), number = 0, numbers = List<Int>(), helped = Set<Int>()
  for at, deed in some_deeds(seed) {
    undo_count = journey.undo_count()
    perform(edit journey, deed)
    if deed == :help { helped.add(number) }
    if deed == :undo and numbers.pop() is some(earlier) {
      if helped.has(number) { helped.add(earlier) }
      number = earlier
    }

    if journey.undo_count() > undo_count {
      numbers.push(number)
      if deed == :restart { number = at + 1 }
    }

    expect journey.is_helped() == helped.has(number)
  }
}

test "turning back gives what that many Undos do, and the dive that was foretold" (seed: Int) {
  var journey = Journey(lagoon_start())
  for deed in some_deeds(seed) { perform(edit journey, deed) }

  var undone = copy journey
  for undos in 0..=journey.undo_count() {
    var turned = copy journey
    turned.turn_back(undos)
    expect turned == undone and turned.dive == journey.dive_before(undos)
    _ = undone.undo()
  }
}

test "swimming to and fro adds no steps" {
  var journey = Journey(lagoon_start())
  for way in [Direction.up, :up] { perform(edit journey, :swim(way)) }
  expect journey.advance(:move(:change(:swell(tile_at('T', 2, 2), 3))))
  for _ in 0..500 {
    for way in [Direction.left, :right] { perform(edit journey, :swim(way)) }
  }

  expect journey.steps.size == 3
}

test "a swim to the oyster and back keeps the pearl" {
  start = sketch_dive("........\n#.....*#\n########", fish_at("PAT", 1, 1))
  var journey = Journey(start)
  for way in [Direction.right, :right, :left, :left] { perform(edit journey, :swim(way)) }
  expect journey.dive.fish == start.fish and journey.dive.has_pearl
  expect Journey.replay(start, journey.steps, 0, :unhelped)?.dive == journey.dive
}

test "Undo reaches back a thousand steps, and a replay doesn't give it more" {
  start = lagoon_start()
  var journey = Journey(start)
  for _ in 0..503 {
    expect journey.advance(:move(:change(:shrink(2)))) and journey.restart()
  }

  expect journey.undo_count() == 1000
  for _ in 0..997 { expect journey.undo() }
  replayed = Journey.replay(start, journey.steps, journey.undo_count(), :unhelped)
    else panic("it was played")
  expect journey.steps.size == 9 and undo_all(journey).size == 4
  expect undo_all(replayed) == undo_all(journey)
}

test "a replay refuses what the rules do, and more to undo than there was" {
  start = lagoon_start()
  drop_n = Step.move(:change(:shrink(2)))
  expect Journey.replay(start, [drop_n], 1, :unhelped) is not none
  expect Journey.replay(start, [drop_n], each(-1, 2), :unhelped) is none
  expect Journey.replay(start, [drop_n, drop_n], 0, :unhelped) is none
  expect Journey.replay(start, [drop_n], 1, :afterward) is none
  expect Journey.replay(start, [:restart(:unhelped)], 0, :unhelped) is none
  expect Journey.replay(start, [:restart(:helped)], 1, :unhelped) is not none
  expect Journey.replay(start, [:move(:swim(:down))], 0, :unhelped) is none
  expect Journey.replay(start, [:move(:change(:swell(tile_at('T', 2, 2), 3)))], 0, :unhelped)
    is none
}
