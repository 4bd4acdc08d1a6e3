// The vocabulary, which decides what shapes the fish can take.

// A letter is a capital from A to Z, and a word is a list of them.
pub type Letter = u8
pub type Word = List<Letter>

pub const shortest = 2
pub const longest = 6

// The fish plays with the full vocabulary. Reefs are grown from the original one, since a single
// word more would change the reef that an address opens. So a new word goes in added_words.txt.
pub type Vocabulary = original | full

const original_text: [u8] = embed "vocabulary.txt"
const added_text: [u8] = embed "added_words.txt"

const listed_keys: Set<Int> = Set.of(keys_in(original_text) + keys_in(added_text))
const added_keys: Set<Int> = Set.of(keys_in(added_text))

fn keys_in(text: [u8]) -> List<Int> { text.words().list().map(word => key_of(word)) }

pub fn is_listed(word: [Letter]) -> Bool {
  shortest <= word.size <= longest
    and word.all(letter => letter is 'A'..='Z')
    and listed_keys.has(key_of(word))
}

// A word's key has five bits for each letter. Inventing a reef tries a great many spellings, and
// keys let it do that without building them.
fn key_of(word: [Letter]) -> Int {
  var key = 0
  for letter in word { key = with_letter(key, letter) }
  key
}

fn with_letter(key: Int, letter: Letter) -> Int { key * 32 + Int(letter) % 32 }

pub fn inserted(word: [Letter], at: Int, letter: Letter) -> Word {
  require 0 <= at <= word.size
  claim result == word[..at] + [letter] + word[at..]

  var longer: Word = word
  longer.insert(at, letter)
  longer
}

pub fn removed(word: [Letter], at: Int) -> Word {
  require 0 <= at < word.size
  claim result == word[..at] + word[at + 1..]

  var shorter: Word = word
  _ = shorter.remove(at)
  shorter
}

// Returns each word of the vocabulary that is this one with a letter from `spare` put in, or with
// one of its own taken out.
pub fn neighbors(word: [Letter], spare: [Letter], vocabulary: Vocabulary) -> List<Word> {
  var found = List<Word>()
  for letter in spare {
    for at in 0..=word.size {
      if is_listed_with(word[..at], letter, word[at..]) {
        keep_if_new(edit found, inserted(word, at, letter))
      }
    }
  }

  for at in 0..word.size {
    shorter = removed(word, at)
    if is_listed(shorter) { keep_if_new(edit found, shorter) }
  }

  if vocabulary is :original { found.retain(other => not added_keys.has(key_of(other))) }
  found
}

fn is_listed_with(before: [Letter], letter: Letter, after: [Letter]) -> Bool {
  var key = with_letter(key_of(before), letter)
  for later in after { key = with_letter(key, later) }
  listed_keys.has(key)
}

fn keep_if_new(edit found: List<Word>, take word: Word) {
  if not found.has(word) { found.push(word) }
}

pub fn spell(word: [Letter]) -> Text { word.utf8_lossy() }
