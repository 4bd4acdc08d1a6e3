// The vocabulary, which decides what shapes the fish can take.

// A letter is a capital from A to Z, and a word is a list of them.
pub type Letter = u8
pub type Word = List<Letter>

pub const shortest = 2
pub const longest = 6

const vocabulary_text: [u8] = embed "vocabulary.txt"

// These are in alphabetical order.
pub const vocabulary: List<Word> = vocabulary_text.words().list().map(word => word.list())

pub fn is_listed(word: [Letter]) -> Bool {
  at = vocabulary.partition_point(listed => listed[..] < word)
  at < vocabulary.size and vocabulary[at] == word
}

pub fn inserted(word: [Letter], at: Int, letter: Letter) -> Word {
  require 0 <= at <= word.size

  var longer: Word = word
  longer.insert(at, letter)
  longer
}

pub fn removed(word: [Letter], at: Int) -> Word {
  require 0 <= at < word.size

  var shorter: Word = word
  _ = shorter.remove(at)
  shorter
}

// Returns each listed word that is this one with a letter from `spare` put in, or with one of its
// own taken out.
pub fn neighbors(word: [Letter], spare: [Letter]) -> List<Word> {
  var found = List<Word>()
  for letter in spare {
    for at in 0..=word.size { keep_if_new(edit found, inserted(word, at, letter)) }
  }

  for at in 0..word.size { keep_if_new(edit found, removed(word, at)) }
  found
}

fn keep_if_new(edit found: List<Word>, take word: Word) {
  if is_listed(word) and not found.has(word) { found.push(word) }
}

pub fn spell(word: [Letter]) -> Text { word.utf8_lossy() }
