// Finds the best way out from any position. It remembers what it has worked out, since the
// positions of one dive have most of their caves in common.
//
// plan.stet has a solver much like this. That one sets par, so its answers can never change. It's
// also the plain model that sounder.tests checks this by, so the two must share no search.
import ./lexicon { Lexicon }
import ./plan { Chamber }
import ./position { Leg, Position }
import ./words { Letter }

// A way ends with or without the pearl after this many more changes. Only its first leg is kept,
// which is none if there's no cave left to climb.
pub data Way { has_pearl: Bool, changes: Int, first: Leg? = none }

// The pearl is worth a star, and after that only fewer changes can win another. So the way with the
// lowest rank has the most stars, whatever the par and however many changes have been made.
fn Way.rank(self) -> (Bool, Int) { (not @has_pearl, @changes) }

pub type Sounder {
  lexicon: Lexicon = Lexicon(),

  // Each cave is numbered together with all that's above it, and `ways_up` goes by that number and
  // by the word's.
  stacks: Map<(Chamber, Int?), Int> = Map(),
  ways_up: Map<(Int, Int), Way?> = Map(),
  hinted_ways: Map<Position, Way?> = Map(),
}

pub fn Sounder.new() -> Sounder { Sounder {} }

// Returns the way that the hints take, which is nearly always just the best way. But each hint is
// the first leg of a new best way, which may turn back where the old one couldn't, and do better.
pub fn Sounder.hinted_way(edit self, from: Position) -> Way? {
  if @hinted_ways.get(from) is some(known) { return known }

  var way = @best_way(from)
  if way?.first is some(leg) {
    // The rest of the best way is still open, so each leg leaves one that's better or shorter.
    var next = copy from
    next.go(leg)
    rest = @hinted_way(next) else panic("the rest of the way is still open")
    changes = rest.changes + (if leg is :goal(:become(_)) { 1 } else { 0 })
    way = Way { has_pearl: rest.has_pearl, changes, first: leg }
  }

  @hinted_ways[from] = way
  way
}

// A way may begin by sinking any number of caves. Of two that are as good, it's the one that sinks
// less.
fn Sounder.best_way(edit self, from: Position) -> Way? {
  word = @lexicon.number_of(from.word)
  var ways = List<Way>(), there = copy from, first: Leg? = none
  loop {
    if there.can_fetch_pearl() {
      there.go(:goal(:fetch_pearl))
      first = first else Leg.goal(:fetch_pearl)
    }

    ahead = there.chambers[there.cave..]
    if @way_up(word, ahead, @stacks_of(ahead)) is some(way) {
      ways.push(Way {
        has_pearl: there.has_pearl or way.has_pearl,
        changes: way.changes,
        first: if first is none { way.first } else { first },
      })
    }

    if not there.can_sink() { return ways.min_by(way => way.rank()) }
    there.go(:sink)
    first = first else Leg.sink
  }
}

fn Sounder.stacks_of(edit self, chambers: [Chamber]) -> List<Int> {
  var numbers = List<Int>()
  for chamber in reverse chambers {
    count = @stacks.size
    numbers.push(@stacks.get_or_insert((copy chamber, numbers.last()), count))
  }

  numbers.reversed()
}

// Returns the best way that never turns back. It has the pearl only if it wins it.
fn Sounder.way_up(edit self, word: Int, chambers: [Chamber], stacks: [Int]) -> Way? {
  chamber = chambers.first() else return Way { has_pearl: false, changes: 0 }
  if @ways_up.get((stacks[0], word)) is some(known) { return known }

  var ways = List<Way>()
  for shape in @explore(word, chamber) {
    if not chamber.gate.admits(@lexicon.words[shape.word]) { continue }
    rest = @way_up(shape.word, chambers[1..], stacks[1..]) else continue
    ways.push(Way {
      has_pearl: shape.has_pearl or rest.has_pearl,
      changes: shape.changes + rest.changes,
      first: :goal(if shape.first_word is some(it) { :become(@lexicon.words[it]) } else { :climb }),
    })
  }

  best = copy ways.min_by(way => way.rank())
  @ways_up[(stacks[0], word)] = best
  best
}

// The fish can become `word` in this many changes, the first of which makes `first_word`.
data Shape { word: Int, has_pearl: Bool, changes: Int = 0, first_word: Int? = none }

// Returns each word that the fish can become in a cave, with the pearl and without, nearest first.
fn Sounder.explore(edit self, arrival: Int, chamber: Chamber) -> List<Shape> {
  if @lexicon.words[arrival].size > chamber.room { return [] }

  letters: List<Letter> = @lexicon.words[arrival] + chamber.letters
  start = Shape { word: arrival, has_pearl: opens(chamber, @lexicon.words[arrival]) }
  var shapes: List<Shape> = [start], seen = Set.of([start.outcome()]), next = 0
  while next < shapes.size {
    from = copy shapes[next]
    next += 1
    for word in @lexicon.next_words(from.word, letters) {
      spelling = @lexicon.words[word]
      shape = Shape {
        word,
        has_pearl: from.has_pearl or opens(chamber, spelling),
        changes: from.changes + 1,
        first_word: from.first_word else word,
      }

      if spelling.size > chamber.room or seen.has(shape.outcome()) { continue }
      seen.add(shape.outcome())
      shapes.push(shape)
    }
  }

  shapes
}

fn Shape.outcome(self) -> Int {
  2 * @word + (if @has_pearl { 1 } else { 0 })
}

fn opens(chamber: Chamber, word: [Letter]) -> Bool {
  chamber.oyster is some(letter) and word.has(letter)
}
