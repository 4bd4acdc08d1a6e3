import codec
import sha256 { sha256 }

fn vocabulary() -> List<Word> { vocabulary_text.words().list().map(word => word.list()) }

test "the vocabulary is in order, and has only capitals, two to six at a time" {
  words = vocabulary()
  for i, word in words {
    expect shortest <= word.size <= longest
    expect word.all(letter => letter is 'A'..='Z')
    expect i == 0 or words[i - 1] < word
    expect is_listed(word)
  }
}

// One word more or less would change some daily and uncharted reefs, though maybe none of those
// that destination.tests looks at.
test "the vocabulary is the one that shared reefs were grown from" {
  words = vocabulary().map(word => spell(word))
  expect words.size == 4834 and codec.hex(sha256(words.join(" "))[..8]) == "925a27332e7cb0d0"
}

test "other spellings aren't listed" {
  expect not is_listed(each("", "A", "PLN", "pan", "PLANETS", "ZZZ"))
}

test "a spelling is listed only if it's in the file" (letters: List<u8>) {
  word = letters.first_items(7).map(letter => "AENPT!a".bytes[letter % 7])
  expect is_listed(word) == vocabulary_text.words().list().any(listed => listed == word)
}

test "neighbors are one letter away, and each comes once" {
  expect neighbors("PAN", "LTQT").map(word => spell(word)) == ["PLAN", "PANT", "AN", "PA"]
  expect neighbors("TOO", "").map(word => spell(word)) == ["TO"]
}

test "every word can be reached from PAN" {
  set_time_limit(120s)
  var reached: List<Word> = ["PAN".bytes]
  var seen = Set.of(reached), next = 0
  while next < reached.size {
    for word in neighbors(reached[next], "ABCDEFGHIJKLMNOPQRSTUVWXYZ") {
      if not seen.has(word) {
        seen.add(word)
        reached.push(word)
      }
    }

    next += 1
  }

  expect reached.size == vocabulary().size
}

// The fish is always a listed word, so these are all the spellings that a player can ask about.
test "each spelling that's a letter away from a word is listed just if it's in the file" {
  set_time_limit(120s)
  alphabet = "ABCDEFGHIJKLMNOPQRSTUVWXYZ"
  in_file = Set.of(vocabulary())
  for word in in_file {
    var spellings = List<Word>()
    for at in 0..=word.size {
      for letter in alphabet.bytes { spellings.push(word[..at] + [letter] + word[at..]) }
      if at < word.size { spellings.push(word[..at] + word[at + 1..]) }
    }

    listed = spellings.filter(spelling => in_file.has(spelling))
    expect spellings.filter(spelling => is_listed(spelling)) == listed
    expect neighbors(word, alphabet).sorted() == Set.of(listed).keys().sorted()
  }
}
