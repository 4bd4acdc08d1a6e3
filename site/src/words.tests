test "the vocabulary is in order, and has only capitals, two to six at a time" {
  for i, word in vocabulary {
    expect shortest <= word.size <= longest
    expect word.all(letter => letter is 'A'..='Z')
    expect i == 0 or vocabulary[i - 1] < word
    expect is_listed(word)
  }
}

test "other spellings aren't listed" {
  expect not is_listed(each("", "A", "PLN", "pan", "PLANETS", "ZZZ"))
}

test "neighbors are one letter away, and each comes once" {
  expect neighbors("PAN", "LTQT").map(word => spell(word)) == ["PLAN", "PANT", "AN", "PA"]
  expect neighbors("TOO", "").map(word => spell(word)) == ["TO"]
}

test "every word can be reached from PAN" {
  set_time_limit(120s)
  var reached: List<Word> = ["PAN".bytes]
  var seen = Set.of(reached), next = 0
  while next < reached.size {
    for word in neighbors(reached[next], "ABCDEFGHIJKLMNOPQRSTUVWXYZ") {
      if not seen.has(word) {
        seen.add(word)
        reached.push(word)
      }
    }

    next += 1
  }

  expect reached.size == vocabulary.size
}
