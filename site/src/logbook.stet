// The stars and badges that a player has won, which the browser keeps.
import json { Json }
import ./destination { ChapterNumber, Destination }
import ./help { Help, mark_for }
import ./voyage { chapters }

pub type Stars = Int where 0 <= it <= 3

// There's a star for getting out, one for the pearl, and one for doing both within par.
pub fn stars_for(has_pearl: Bool, changes: Int, par: Int) -> Stars {
  claim result >= 1
  claim (result >= 2) == has_pearl
  claim (result == 3) == (has_pearl and changes <= par)

  if not has_pearl { 1 } else if changes > par { 2 } else { 3 }
}

// `best` has the most stars that each reef has given, by its code.
pub data Logbook { best: Map<Text, Stars> = Map() }
Logbook is Json

pub fn Logbook.stars(self, code: Str) -> Stars {
  // A reef has just the stars that were recorded for it.
  claim if @best.has(code) { @best.get(code) == result } else { result == 0 }

  @best.get(code) else 0
}

pub fn Logbook.record(edit self, code: Str, stars: Stars) {
  claim @stars(code) == max(old @stars(code), stars)

  // A worse dive never costs a player a star, on this reef or another.
  claim every other, won in old @best { @stars(other) >= won }

  // Nor does a dive win stars for any reef but its own.
  claim every other, won in @best { other == code or (old @best).get(other) == won }

  @best[code] = max(@stars(code), stars)
}

pub fn voyage_destinations() -> List<Destination> {
  List.filled_by(
    chapters.size,
    i => Destination.chapter(ChapterNumber.of(i + 1) else panic("there are twelve")),
  )
}

pub fn Logbook.voyage_stars(self) -> Int {
  voyage_destinations().sum(reef => Int(@stars(reef.code())))
}

// This is where a returning player picks up.
pub fn Logbook.first_unfinished(self) -> Destination? {
  voyage_destinations().first_where(reef => @stars(reef.code()) == 0)
}

// These are saved apart from the logbook, where a tab that still has the game from before there
// were badges would drop them with its next star.
pub data Badges { codes: Set<Text> = Set() }
Badges is Json

pub fn Badges.record(edit self, code: Str, stars: Stars, help: Help) {
  claim @codes.has(code) == ((old @codes).has(code) or (stars == 3 and help == :unhelped))

  // No badge is ever lost, and a dive earns none for any reef but its own.
  claim every earned in old @codes { @codes.has(earned) }
  claim every earned in @codes { earned == code or (old @codes).has(earned) }

  if mark_for(help, stars, @codes.has(code)) == :unaided { @codes.add(code) }
}

pub fn Badges.voyage_count(self) -> Int {
  voyage_destinations().count(reef => @codes.has(reef.code()))
}
