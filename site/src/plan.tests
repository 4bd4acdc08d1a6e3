import ./words { spell }

fn chamber(letters: Str, gate: Gate) -> Chamber { Chamber { letters: letters.bytes, gate } }

fn solution(word: Str, chambers: List<Chamber>, needs_pearl: Bool = false) -> Text? {
  ascent = try Plan { word: word.bytes, chambers }.solve(needs_pearl)
  ascent.goals.map(goal => describe(goal)).join(" ")
}

fn describe(goal: Goal) -> Text {
  match goal {
    :become(word) => spell(word)
    :fetch_pearl => "pearl"
    :climb => "up"
  }
}

test "each gate asks for its own thing" {
  expect gap(3).admits("PAN") and gap(3).admits("AN") and not gap(3).admits("PLAN")
  expect current(4).admits("PLAN") and not current(4).admits(each("PAN", "PLANT"))
  expect shell('T', 4).admits("ANT") and not shell('T', 4).admits(each("PLAN", "PLANT"))
}

test "the solver takes the fewest changes" {
  expect solution("PAN", [chamber("L", gap(3))]) == "up"
  expect solution("PAN", [chamber("L", current(4)), chamber("T", shell('T', 3))])
    == "PLAN up PLANT PANT ANT up"
}

test "the solver looks past the next gate" {
  // PLAN would get up the current too, but only PANT brings a T along.
  expect solution("PAN", [chamber("LT", current(4)), chamber("", shell('T', 6))]) == "PANT up up"
}

test "a letter that's dropped below a gate is gone, and one that's dropped above it isn't" {
  expect solution("PANT", [chamber("", gap(3)), chamber("", current(4))]) is none
  expect solution("PLAN", [chamber("T", current(5)), chamber("", gap(2))]) is not none
}

test "one loose letter is used once" {
  expect solution("TO", [chamber("O", current(3))]) == "TOO up"
  expect solution("TO", [chamber("O", current(4))]) is none
  expect solution("TO", [chamber("OT", current(4))]) is not none
}

test "a tight chamber rules out long words" {
  roomy = chamber("T", shell('T', 4))
  expect solution("PLAN", [roomy]) == "PLANT PANT up"
  expect solution("PLAN", [Chamber { ..roomy, room: 4 }]) == "PAN PANT up"
  expect solution("PLANT", [Chamber { ..roomy, room: 4 }]) is none
}

test "a limit on changes finds a way that just meets it, and no longer one" {
  plan = Plan { word: "PAN".bytes, chambers: [chamber("LT", current(5)), chamber("", gap(4))] }
  expect plan.solve(false, most_changes: 3)?.changes == 3
  expect plan.solve(false, most_changes: 2) is none
}

test "the pearl is a detour" {
  with_oyster = Chamber { ..chamber("L", gap(3)), oyster: 'L' }
  expect solution("PAN", [with_oyster]) == "up"
  expect solution("PAN", [with_oyster], needs_pearl: true) == "PLAN pearl PAN up"
  expect solution("PAN", [Chamber { ..with_oyster, oyster: 'Z' }], needs_pearl: true) is none
}
