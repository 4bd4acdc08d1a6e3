import codec
import sha256 { sha256 }

fn words_in(text: [u8]) -> List<Word> { text.words().list().map(word => word.list()) }

pub fn added_words() -> List<Word> { words_in(added_text) }

fn words_of(vocabulary: Vocabulary) -> List<Word> {
  match vocabulary {
    :original => words_in(original_text)
    :full => words_in(original_text) + added_words()
  }
}

test "the vocabulary is in order, and has only capitals, two to six at a time" {
  words = if each(true, false) { words_in(original_text) } else { added_words() }
  for i, word in words {
    expect shortest <= word.size <= longest
    expect word.all(letter => letter is 'A'..='Z')
    expect i == 0 or words[i - 1] < word
    expect is_listed(word)
  }
}

// One word more or less would change some daily and uncharted reefs, though maybe none of those
// that destination.tests looks at.
test "the original vocabulary is the one that shared reefs were grown from" {
  words = words_of(:original).map(word => spell(word))
  expect words.size == 4834 and codec.hex(sha256(words.join(" "))[..8]) == "925a27332e7cb0d0"
}

test "just twenty words were added, and none was there already" {
  expect added_words().map(word => spell(word)).join(" ")
    == "ACNE ANTSY AX BALED BRA BRAY BRAYS CAW DINT FAX GRAM GRAMS ID PANED PI PIED ROAN SPLAT TAX YAW"
  expect listed_keys.size == 4834 + 20
}

test "other spellings aren't listed" {
  expect not is_listed(each("", "A", "PLN", "pan", "PLANETS", "ZZZ"))
}

test "a spelling is listed only if it's in the file" (letters: List<u8>) {
  word = letters.first_items(7).map(letter => "AENPT!a".bytes[letter % 7])
  expect is_listed(word) == words_of(:full).has(word)
}

test "neighbors are one letter away, and each comes once" {
  expect neighbors("PAN", "LTQT", :full).map(word => spell(word)) == ["PLAN", "PANT", "AN", "PA"]
  expect neighbors("TOO", "", :full).map(word => spell(word)) == ["TO"]
}

test "an added word is a neighbor only in the full vocabulary" {
  expect neighbors("PIN", "", :full).map(word => spell(word)) == ["IN", "PI"]
  expect neighbors("PIN", "", :original).map(word => spell(word)) == ["IN"]
}

test "every word can be reached from PAN" {
  set_time_limit(120s)
  vocabulary = each(Vocabulary.all)
  var reached: List<Word> = ["PAN".bytes]
  var seen = Set.of(reached), next = 0
  while next < reached.size {
    for word in neighbors(reached[next], "ABCDEFGHIJKLMNOPQRSTUVWXYZ", vocabulary) {
      if not seen.has(word) {
        seen.add(word)
        reached.push(word)
      }
    }

    next += 1
  }

  expect reached.size == words_of(vocabulary).size
}

// The fish is always a listed word, so these are all the spellings that a player can ask about.
test "each spelling that's a letter away from a word is listed just if it's in the file" {
  set_time_limit(120s)
  alphabet = "ABCDEFGHIJKLMNOPQRSTUVWXYZ"
  (in_file, original) = (Set.of(words_of(:full)), Set.of(words_of(:original)))
  for word in in_file {
    var spellings = List<Word>()
    for at in 0..=word.size {
      for letter in alphabet.bytes { spellings.push(word[..at] + [letter] + word[at..]) }
      if at < word.size { spellings.push(word[..at] + word[at + 1..]) }
    }

    listed = spellings.filter(spelling => in_file.has(spelling))
    expect spellings.filter(spelling => is_listed(spelling)) == listed
    full = neighbors(word, alphabet, :full)
    expect full.sorted() == Set.of(listed).keys().sorted()

    // Reefs are grown by picking from these at random, so their order matters too.
    expect neighbors(word, alphabet, :original) == full.filter(other => original.has(other))
  }
}
