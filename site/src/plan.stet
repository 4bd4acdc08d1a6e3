// A reef as a word puzzle, with the swimming left out, and a solver for it. The sounder searches
// the same caves faster, for hints, and is tested against this solver. So keep the two apart.
import ./words { Letter, Vocabulary, Word, longest, neighbors }

pub type GateKind = gap | current | shell(Letter)

// A gate is the one opening in the shelf of rock above a chamber.
pub data Gate { kind: GateKind, width: Int }

pub fn Gate.admits(self, word: [Letter]) -> Bool {
  match @kind {
    :gap => word.size <= @width
    :current => word.size == @width
    :shell(letter) => word.size <= @width and word.has(letter)
  }
}

// A current also carries down any word that fits between its walls.
pub fn Gate.lets_down(self, word: [Letter]) -> Bool {
  @admits(word) or (@kind == :current and word.size < @width)
}

pub data Chamber {
  letters: List<Letter>,
  gate: Gate,

  // This is the longest word that fits between the chamber's walls.
  room: Int = longest,

  // If the reef's oyster is here, this is its letter.
  oyster: Letter? = none,
}

// The fish starts as `word` in the first chamber, and the last one's gate leads to the sea.
pub data Plan { word: Word, chambers: List<Chamber> }

const unlimited = Int.max_value()

// A goal is one thing to do in a cave, with the swimming left to the pilot.
pub type Goal = become(Word) | fetch_pearl | climb

// An ascent is a series of goals that never swims back down, with the word that they end at and the
// changes that they take.
pub data Ascent { word: Word, has_pearl: Bool = false, changes: Int = 0, goals: List<Goal> = [] }

// Returns the ascent to the sea that takes the fewest changes. With `most_changes`, it gives up on
// those that take more, which is much quicker. A reef's oyster and its par come from this, so it
// keeps to the original words.
pub fn Plan.solve(self, needs_pearl: Bool, most_changes: Int = unlimited) -> Ascent? {
  @ascents_out(:original, most_changes)
    .filter(ascent => ascent.has_pearl or not needs_pearl)
    .min_by(ascent => ascent.changes)
}

// Returns the best ascent to each word that can pass the last gate.
pub fn Plan.ascents_out(
  self,
  vocabulary: Vocabulary,
  most_changes: Int = unlimited,
) -> List<Ascent> {
  claim before neighbors(_, _, used) { used == vocabulary }

  var ascents: List<Ascent> = [Ascent { word: @word }]
  for chamber in @chambers {
    ascents = climb(chamber.explore(ascents, vocabulary, most_changes), chamber.gate)
  }

  ascents
}

// Returns the best ascent to each word that the fish can become here, given those into the chamber.
pub fn Chamber.explore(
  self,
  arrivals: [Ascent],
  vocabulary: Vocabulary,
  most_changes: Int,
) -> List<Ascent> {
  claim before neighbors(_, _, used) { used == vocabulary }

  var best = Map<(Word, Bool), Ascent>()
  for arrival in arrivals {
    for ascent in @explore_from(arrival, vocabulary, most_changes) {
      outcome = (ascent.word, ascent.has_pearl)
      if best.get(outcome) is some(rival) and rival.changes <= ascent.changes { continue }
      best[outcome] = ascent
    }
  }

  best.values()
}

// Dropped letters stay in the chamber, so whichever of its letters aren't in the word are loose.
fn Chamber.explore_from(
  self,
  arrival: Ascent,
  vocabulary: Vocabulary,
  most_changes: Int,
) -> List<Ascent> {
  claim terminates
  claim before neighbors(_, _, used) { used == vocabulary }

  if arrival.word.size > @room { return [] }

  all_letters = arrival.word + @letters
  var ascents: List<Ascent> = [@with_pearl_if_open(arrival)], next = 0
  var seen = Set.of(ascents.map(ascent => (ascent.word, ascent.has_pearl)))
  while next < ascents.size and ascents[next].changes < most_changes {
    invariant 0 <= next and are_distinct_outcomes(ascents, seen, @room)
    decreases spellings(@room + 1).size - next

    proof outcomes_run_out(ascents, @room)
    from = copy ascents[next]
    next += 1
    for word in neighbors(from.word, without(all_letters, from.word), vocabulary) {
      invariant are_distinct_outcomes(ascents, seen, @room)

      if word.size > @room { continue }
      ascent = @with_pearl_if_open(from.becoming(word))
      if seen.has((word, ascent.has_pearl)) { continue }
      seen.add((word, ascent.has_pearl))
      ascents.push(ascent)
    }
  }

  ascents
}

// The search ends because no outcome is listed twice, and only so many spellings fit the chamber.
spec fn are_distinct_outcomes(ascents: [Ascent], seen: Set<(Word, Bool)>, room: Int) -> Bool {
  ascents.all_distinct(ascent => (ascent.word, ascent.has_pearl)) and every ascent in ascents {
    seen.has((ascent.word, ascent.has_pearl)) and ascent.word.size <= room
  }
}

proof fn outcomes_run_out(ascents: [Ascent], room: Int) {
  require ascents.all_distinct(ascent => (ascent.word, ascent.has_pearl))
  require every ascent in ascents { ascent.word.size <= room }
  claim ascents.size <= spellings(room + 1).size

  prove every ascent in ascents { spellings(room + 1).has(marked(ascent)) } by {
    is_a_spelling(marked(ascent), room + 1)
  }

  pigeonhole(ascents, marked, spellings(room + 1))
}

// This is an ascent's word, after a byte that says whether it has the pearl.
spec fn marked(ascent: Ascent) -> [u8] {
  [if ascent.has_pearl { 1 } else { 0 }] + ascent.word
}

// These are all the strings of up to `size` bytes.
spec fn spellings(size: Int) -> [[u8]] {
  if size <= 0 { return [[]] }
  [[]] + spellings(size - 1).flat_map(with_each_byte)
}

spec fn with_each_byte(rest: [u8]) -> [[u8]] { range_list(0, 256).map(first => [u8(first)] + rest) }

proof fn is_a_spelling(bytes: [u8], size: Int) {
  require bytes.size <= size
  claim spellings(size).has(bytes)

  if bytes.size > 0 {
    is_a_spelling(bytes[1..], size - 1)
    prove with_each_byte(bytes[1..])[bytes[0]] == bytes
  }
}

fn Ascent.becoming(self, word: Word) -> Ascent {
  Ascent { word, has_pearl: @has_pearl, changes: @changes + 1, goals: @goals + [Goal.become(word)] }
}

fn Chamber.with_pearl_if_open(self, take ascent: Ascent) -> Ascent {
  if @oyster is some(letter) and ascent.word.has(letter) and not ascent.has_pearl {
    ascent.has_pearl = true
    ascent.goals.push(:fetch_pearl)
  }

  ascent
}

// Returns the ascents that get through the gate.
fn climb(ascents: [Ascent], gate: Gate) -> List<Ascent> {
  var through = ascents.filter(ascent => gate.admits(ascent.word))
  for edit ascent in through { ascent.goals.push(:climb) }
  through
}

// Takes each of the `used` letters out of `letters` once.
pub fn without(letters: [Letter], used: [Letter]) -> List<Letter> {
  var rest = letters.list()
  for letter in used {
    if rest.find(letter) is some(at) { _ = rest.remove(at) }
  }

  rest
}

// These three make a plan short to write by hand.
pub fn gap(width: Int) -> Gate { Gate { kind: :gap, width } }
pub fn current(width: Int) -> Gate { Gate { kind: :current, width } }
pub fn shell(letter: Letter, width: Int) -> Gate { Gate { kind: :shell(letter), width } }
