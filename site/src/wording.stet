// What the page says about gates and moves.
import ./dive { Dive, Move }
import ./hints { Hint }
import ./layout { Cave, cave_index }
import ./plan { Gate }
import ./words { Letter, inserted, is_listed, longest, removed, shortest, spell }

pub fn gate_name(gate: Gate) -> Text {
  match gate.kind {
    :gap => "Gap"
    :current => "Current"
    :shell(_) => "Shell"
  }
}

pub fn gate_need(gate: Gate) -> Text {
  match gate.kind {
    :gap => "up to {gate.width}"
    :current => "exactly {gate.width}"
    :shell(letter) => "{Char(letter)}, up to {gate.width}"
  }
}

// Says whether this word can pass a gate, and if not, why.
fn verdict(gate: Gate, word: [Letter]) -> Text {
  name = spell(word)
  if gate.admits(word) {
    return match gate.kind {
      :gap => "{name} fits through the gap."
      :current => "{name} is just wide enough to wedge in the current."
      :shell(_) => "The shell opens for {name}."
    }
  }

  if gate.kind is :shell(letter) and not word.has(letter) {
    return "The shell only opens for a word with {Char(letter)} in it."
  }

  if word.size < gate.width {
    return "{name} is too small to wedge in the current, which takes {gate.width} letters."
  }

  kind = gate_name(gate).lower_ascii()
  "{name} is too wide for the {kind}, which has room for {gate.width} letters."
}

// Says what there is to do next in the cave that the fish is in.
pub fn outlook(dive: Dive, caves: [Cave]) -> Text {
  word = dive.fish.word
  if dive.is_free() { return "You've reached the open sea!" }
  if caves.first_where(cave => cave.shelf == dive.fish.row) is some(cave) {
    return verdict(cave.gate, word)
  }

  cave = caves[cave_index(caves, dive.fish.row)]
  if cave.holds_pearl(dive) and word.has(dive.oyster.letter) {
    return "The oyster will open for {spell(word)}. Swim up close to take its pearl."
  }

  verdict(cave.gate, word)
}

pub fn hint_text(hint: Hint, gate: Gate) -> Text {
  :way_out(lead, keeps_pearl) =
    hint else return "Hint: there's no way straight up from here. Undo, and ask again."
  advice: Text = match lead {
    :goal(:become(word)) => "make {spell(word)}"
    :goal(:fetch_pearl) => "swim to the oyster"
    :goal(:climb) => "swim up through the {gate_name(gate).lower_ascii()}"
    :swim_on => "swim on up"
    :swim_back => "swim back down a cave"
  }

  "Hint: {advice}.{if keeps_pearl { "" } else { " This way leaves the pearl behind." }}"
}

// Says why a move would be refused. It's none for a move that's allowed, and for swimming into a
// plain wall, which needs no explaining.
pub fn complaint(dive: Dive, caves: [Cave], move: Move) -> Text? {
  if dive.after(move) is not none or dive.is_free() { return none }

  word = dive.fish.word
  match move {
    :swim(direction) => {
      if direction.rows == 0 { return none }
      cave = try caves.first_where(cave => cave.shelf == dive.fish.row + direction.rows)
      can_pass = if direction == :down { cave.gate.lets_down(word) } else { cave.gate.admits(word) }
      if not can_pass { return verdict(cave.gate, word) }
      "Line up with the {gate_name(cave.gate).lower_ascii()} first."
    }
    :change(:swell(tile, at)) => {
      longer = inserted(word, at, tile.letter)
      if not is_listed(longer) { return unlisted(longer) }
      "There's no room to swell to {spell(longer)} here. The rock is in the way."
    }
    :change(:shrink(at)) => {
      shorter = removed(word, at)
      if not is_listed(shorter) { return unlisted(shorter) }
      "The shell would snap shut without the {Char(word[at])}. Swim out of it first."
    }
  }
}

fn unlisted(word: [Letter]) -> Text {
  if word.size < shortest { return "A pufferfish needs at least {shortest} letters." }
  "{spell(word)} isn't in the word list."
}

pub fn misfit(letter: Letter, word: [Letter]) -> Text {
  if word.size == longest {
    return "A pufferfish can't hold more than {longest} letters."
  }

  "Adding {Char(letter)} to {spell(word)} doesn't make a listed word."
}
