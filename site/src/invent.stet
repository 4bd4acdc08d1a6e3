// Invents reefs. Each chamber starts as a stroll from word to word, and gets the letters that the
// stroll used, some decoys, and a gate that takes thought to pass.
import random { Rng }
import ./level { Level }
import ./plan { Ascent, Chamber, Gate, Plan, current, gap, shell, without }
import ./words { Letter, Word, longest, neighbors }

// `efforts` has the number of changes that each chamber should take, from the deepest up.
pub table Depth | title: Str | efforts: [Int]  | decoys: Int {
  shallow       | "Shallow"  | [2, 2, 2]       | 1
  deep          | "Deep"     | [2, 3, 2, 3]    | 2
  abyssal       | "Abyssal"  | [3, 2, 3, 3, 3] | 2
}

const first_words = [
  "BAIT", "BAY", "BOAT", "CAST", "CLAM", "COD", "COVE", "DIVE", "EEL", "FIN", "LINE", "MAST", "NET",
  "OAR", "PEARL", "PIER", "PORT", "RAIN", "RAY", "ROPE", "SAIL", "SALT", "SAND", "SEA", "SEAL",
  "SHIP", "SHORE", "STAR", "TIDE", "WADE", "WAVE", "WET", "WIND",
]

// S is left out, since it would let nearly any word swell by becoming a plural.
const alphabet = "ABCDEFGHIJKLMNOPQRTUVWXYZ"

const tries_per_chamber = 8
const tries_per_plan = 20
pub const tries_per_level = 64
const longest_detour = 3

// The same depth and seed always give the same level. Most plans work out, and one that doesn't is
// thrown away. This returns none if all of its tries are.
pub fn invent_level(depth: Depth, seed: Int, tries: Int = tries_per_level) -> Level? {
  var rng = random.new(seed)
  for _ in 0..tries {
    plan = invent_plan(depth, edit rng) else continue
    if Level.build(plan, rng.below(1_000_000)) is some(level) { return level }
  }

  none
}

fn invent_plan(depth: Depth, edit rng: Rng) -> Plan? {
  word = first_words[rng.below(first_words.size)].bytes.list()
  var plan = Plan { word, chambers: [] }
  for _ in 0..tries_per_plan {
    effort = depth.efforts[plan.chambers.size]
    below = plan.chambers.last()?.gate
    arrivals = plan.ascents_out(:original, depth.efforts[..plan.chambers.size + 1].sum())
    match invent_chamber(arrivals, below, effort, depth.decoys, edit rng) {
      some(chamber) => plan.chambers.push(chamber)

      // The last gate only lets through words that lead nowhere, so its chamber is made again.
      none => _ = plan.chambers.pop()
    }

    if plan.chambers.size == depth.efforts.size {
      return with_oyster(plan, depth.efforts.sum(), edit rng)
    }
  }

  none
}

// The chamber adds exactly `effort` changes to the best ascent, and its gate is of another kind
// than the one below.
fn invent_chamber(
  arrivals: [Ascent],
  below: Gate?,
  effort: Int,
  decoys: Int,
  edit rng: Rng,
) -> Chamber? {
  best = try arrivals.min_by(ascent => ascent.changes)
  for _ in 0..tries_per_chamber {
    room = if below is some(gate) and rng.chance(0.25) { max(gate.width, 4) } else { longest }
    letters = letters_for_stroll(best.word, effort + 1, room, decoys, edit rng)

    // The gate plays no part in exploring, so any will do until one is chosen.
    chamber = Chamber { letters, gate: gap(room), room }
    ascents = chamber.explore(arrivals, :original, best.changes + effort)
    fitting = possible_gates(ascents, room).filter(
      gate => not is_same_kind(gate, below) and is_good_test(gate, ascents, best.changes + effort)
    )

    weights = fitting.map(gate => appeal(gate))
    if rng.weighted(weights) is some(i) { return Chamber { ..chamber, gate: fitting[i] } }
  }

  none
}

fn letters_for_stroll(
  from: Word,
  steps: Int,
  room: Int,
  decoys: Int,
  edit rng: Rng,
) -> List<Letter> {
  var stroll: List<Word> = [from], letters = from
  for _ in 0..steps {
    here = stroll[stroll.size - 1]
    onward = neighbors(here, alphabet, :original)
      .filter(word => word.size <= room and not stroll.has(word))
    next = rng.choice(onward) else break
    letters.extend(without(next, letters))
    stroll.push(next)
  }

  // A decoy makes a word from one on the stroll, so it looks just as useful as the rest.
  var tempting = stroll.flat_map(word => neighbors(word, alphabet, :original))
  rng.shuffle(edit tempting)
  wanted = min(letters.size + decoys, from.size + room)
  for word in tempting {
    if letters.size >= wanted { break }
    letters.extend(without(word, letters))
  }

  letters[from.size..].sorted()
}

fn possible_gates(ascents: [Ascent], room: Int) -> List<Gate> {
  var gates = List<Gate>()
  for width in 2..=room {
    if width < room { gates.push(gap(width)) }
    if width > 2 { gates.push(current(width)) }
  }

  for letter in letters_of(ascents) {
    for width in 3..=min(room, 5) { gates.push(shell(letter, width)) }
  }

  gates
}

fn letters_of(ascents: [Ascent]) -> Set<Letter> { Set.of(ascents.flat_map(ascent => ascent.word)) }

fn is_same_kind(gate: Gate, other: Gate?) -> Bool {
  match (gate.kind, other?.kind) {
    (:gap, some(:gap)) | (:current, some(:current)) | (:shell(_), some(:shell(_))) => true
    else => false
  }
}

// The quickest ascent through a good gate takes just this many changes, and never retraces a step.
fn is_good_test(gate: Gate, ascents: [Ascent], changes: Int) -> Bool {
  best = ascents.filter(ascent => gate.admits(ascent.word)).min_by(ascent => ascent.changes)
    else return false
  best.changes == changes and repeats(best) == 0
}

// Counts the times that an ascent comes back to a word that it has already made.
fn repeats(ascent: Ascent) -> Int {
  words = ascent.goals.filter_map(goal => if goal is :become(word) { some(word) } else { none })
  words.size - Set.of(words).size
}

// There are many more shells than other gates, so each is made less likely. So is the tightest
// gap, since only a few words fit it.
table appeal(gate: Gate) -> F64 {
  Gate { kind: :shell(_), .. }  => 0.15
  Gate { kind: :gap, width: 2 } => 0.15
  else                          => 1.0
}

// Adds an oyster that's a short detour from the quickest way out. A detour by new words is better
// than one that goes there and back.
fn with_oyster(plan: Plan, quickest: Int, edit rng: Rng) -> Plan? {
  var choices = List<(Int, Letter)>()
  for i, chamber in plan.chambers {
    for letter in chamber.letters { choices.push((i, letter)) }
  }

  var there_and_back: Plan? = none
  for (i, letter) in rng.sample(choices, min(choices.size, 10)) {
    var trial = plan
    trial.chambers[i].oyster = letter
    ascent = trial.solve(needs_pearl: true, most_changes: quickest + longest_detour) else continue
    if ascent.changes == quickest { continue }
    if repeats(ascent) == 0 { return trial }
    there_and_back = trial
  }

  there_and_back
}
