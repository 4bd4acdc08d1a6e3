// A reef as a word puzzle, with the swimming left out, and a solver for it.
import ./words { Letter, Vocabulary, Word, longest, neighbors }

pub type GateKind = gap | current | shell(Letter)

// A gate is the one opening in the shelf of rock above a chamber.
pub data Gate { kind: GateKind, width: Int }

pub fn Gate.admits(self, word: [Letter]) -> Bool {
  match @kind {
    :gap => word.size <= @width
    :current => word.size == @width
    :shell(letter) => word.size <= @width and word.has(letter)
  }
}

pub data Chamber {
  letters: List<Letter>,
  gate: Gate,

  // This is the longest word that fits between the chamber's walls.
  room: Int = longest,

  // If the reef's oyster is here, this is its letter.
  oyster: Letter? = none,
}

// The fish starts as `word` in the first chamber, and the last one's gate leads to the sea.
pub data Plan { word: Word, chambers: List<Chamber> }

const unlimited = Int.max_value()

pub type Step = become(Word) | fetch_pearl | climb

// A way is a series of steps, with the word that they end at and the changes that they take.
pub data Way { word: Word, has_pearl: Bool = false, changes: Int = 0, steps: List<Step> = [] }

// Returns the way out that takes the fewest changes, among those that never swim back down.
// With `most_changes`, it gives up on ways that take more, which is much quicker. A reef's oyster
// and its par come from this, so it keeps to the original words.
pub fn Plan.solve(self, needs_pearl: Bool, most_changes: Int = unlimited) -> Way? {
  @ways_out(:original, most_changes)
    .filter(way => way.has_pearl or not needs_pearl)
    .min_by(way => way.changes)
}

// Returns the best way to each word that can pass the last gate.
pub fn Plan.ways_out(self, vocabulary: Vocabulary, most_changes: Int = unlimited) -> List<Way> {
  claim before neighbors(_, _, used) { used == vocabulary }

  var ways: List<Way> = [Way { word: @word }]
  for chamber in @chambers {
    ways = climb(chamber.explore(ways, vocabulary, most_changes), chamber.gate)
  }

  ways
}

// Returns the best way to each word that the fish can become here, given the ways into the chamber.
pub fn Chamber.explore(
  self,
  arrivals: [Way],
  vocabulary: Vocabulary,
  most_changes: Int,
) -> List<Way> {
  claim before neighbors(_, _, used) { used == vocabulary }

  var best = Map<(Word, Bool), Way>()
  for arrival in arrivals {
    for way in @explore_from(arrival, vocabulary, most_changes) {
      outcome = (way.word, way.has_pearl)
      if best.get(outcome) is some(rival) and rival.changes <= way.changes { continue }
      best[outcome] = way
    }
  }

  best.values()
}

// Dropped letters stay in the chamber, so whichever of its letters aren't in the word are loose.
fn Chamber.explore_from(
  self,
  arrival: Way,
  vocabulary: Vocabulary,
  most_changes: Int,
) -> List<Way> {
  claim terminates
  claim before neighbors(_, _, used) { used == vocabulary }

  if arrival.word.size > @room { return [] }

  all_letters = arrival.word + @letters
  var ways: List<Way> = [@with_pearl_if_open(arrival)], next = 0
  var seen = Set.of(ways.map(way => (way.word, way.has_pearl)))
  while next < ways.size and ways[next].changes < most_changes {
    invariant 0 <= next and are_distinct_outcomes(ways, seen, @room)
    decreases spellings(@room + 1).size - next

    proof outcomes_run_out(ways, @room)
    from = copy ways[next]
    next += 1
    for word in neighbors(from.word, without(all_letters, from.word), vocabulary) {
      invariant are_distinct_outcomes(ways, seen, @room)

      if word.size > @room { continue }
      way = @with_pearl_if_open(from.becoming(word))
      if seen.has((word, way.has_pearl)) { continue }
      seen.add((word, way.has_pearl))
      ways.push(way)
    }
  }

  ways
}

// The search ends because no outcome is listed twice, and only so many spellings fit the chamber.
spec fn are_distinct_outcomes(ways: [Way], seen: Set<(Word, Bool)>, room: Int) -> Bool {
  ways.all_distinct(way => (way.word, way.has_pearl)) and every way in ways {
    seen.has((way.word, way.has_pearl)) and way.word.size <= room
  }
}

proof fn outcomes_run_out(ways: [Way], room: Int) {
  require ways.all_distinct(way => (way.word, way.has_pearl))
  require every way in ways { way.word.size <= room }
  claim ways.size <= spellings(room + 1).size

  prove every way in ways { spellings(room + 1).has(marked(way)) } by {
    is_a_spelling(marked(way), room + 1)
  }

  pigeonhole(ways, marked, spellings(room + 1))
}

// This is a way's word, after a byte that says whether it has the pearl.
spec fn marked(way: Way) -> [u8] {
  [if way.has_pearl { 1 } else { 0 }] + way.word
}

// These are all the strings of up to `size` bytes.
spec fn spellings(size: Int) -> [[u8]] {
  if size <= 0 { return [[]] }
  [[]] + spellings(size - 1).flat_map(with_each_byte)
}

spec fn with_each_byte(rest: [u8]) -> [[u8]] { range_list(0, 256).map(first => [u8(first)] + rest) }

proof fn is_a_spelling(bytes: [u8], size: Int) {
  require bytes.size <= size
  claim spellings(size).has(bytes)

  if bytes.size > 0 {
    is_a_spelling(bytes[1..], size - 1)
    prove with_each_byte(bytes[1..])[bytes[0]] == bytes
  }
}

fn Way.becoming(self, word: Word) -> Way {
  Way { word, has_pearl: @has_pearl, changes: @changes + 1, steps: @steps + [Step.become(word)] }
}

fn Chamber.with_pearl_if_open(self, take way: Way) -> Way {
  if @oyster is some(letter) and way.word.has(letter) and not way.has_pearl {
    way.has_pearl = true
    way.steps.push(:fetch_pearl)
  }

  way
}

// Returns the ways that get through the gate.
fn climb(ways: [Way], gate: Gate) -> List<Way> {
  var through = ways.filter(way => gate.admits(way.word))
  for edit way in through { way.steps.push(:climb) }
  through
}

// Takes each of the `used` letters out of `letters` once.
pub fn without(letters: [Letter], used: [Letter]) -> List<Letter> {
  var rest = letters.list()
  for letter in used {
    if rest.find(letter) is some(at) { _ = rest.remove(at) }
  }

  rest
}

// These three make a plan short to write by hand.
pub fn gap(width: Int) -> Gate { Gate { kind: :gap, width } }
pub fn current(width: Int) -> Gate { Gate { kind: :current, width } }
pub fn shell(letter: Letter, width: Int) -> Gate { Gate { kind: :shell(letter), width } }
