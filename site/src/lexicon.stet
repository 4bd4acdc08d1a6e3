// Numbers the words that a search meets, and remembers which are a change apart. Sonar explores
// thousands of caves at a time, which would take seconds if it tried each spelling afresh.
import ./plan { without }
import ./words { Letter, Word, neighbors }

const alphabet = "ABCDEFGHIJKLMNOPQRSTUVWXYZ"

// A link leads to a word that has `count` of the letter that was swallowed or dropped.
data Link { to: Int, letter: Letter, count: Int }

pub type Lexicon {
  pub readonly words: List<Word> = [],
  numbers: Map<Word, Int> = Map(),
  links: Map<Int, List<Link>> = Map(),
}

pub fn Lexicon.new() -> Lexicon { Lexicon {} }

pub fn Lexicon.number_of(edit self, word: Word) -> Int {
  if @numbers.get(word) is some(number) { return number }
  @numbers[word] = @words.size
  @words.push(word)
  @words.size - 1
}

// Returns the words that are a change from this one. `letters` has both its letters and the spare
// ones.
pub fn Lexicon.next_words(edit self, number: Int, letters: [Letter]) -> List<Int> {
  if not @links.has(number) { @link(number) }

  var found = List<Int>()
  for link in @links.get(number) else panic("it has been linked") {
    if letters.count(letter => letter == link.letter) >= link.count { found.push(link.to) }
  }

  found
}

fn Lexicon.link(edit self, number: Int) {
  word = copy @words[number]
  var links = List<Link>()
  for next in neighbors(word, alphabet, :full) {
    letter = (if next.size > word.size { without(next, word) } else { without(word, next) })[0]
    links.push(Link { to: @number_of(next), letter, count: next.count(own => own == letter) })
  }

  @links[number] = links
}
