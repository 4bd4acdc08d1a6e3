// A journey as it's saved. It holds only the steps, so a dive can only come back by being played.
import crc
import json { Json }
import ./dive { Change, Dive, Tile }
import ./help { Help }
import ./journey { Journey, Step }
import ./reef { Cell }

pub type Bookmark {
  // This is higher for a dive that was played later.
  pub readonly turn: Int,

  // This is false at the reef's start. The Reefs dialog goes by it, since growing a reef is slow.
  pub readonly is_under_way: Bool,
  steps: Text,
  undo_count: Int,

  // This is how help is saved, and only `saved_help` reads it. A kept dive is never in the open
  // sea, so its help is never `afterward`.
  is_helped: Bool? = none,

  // Damage can leave steps that are legal but aren't the player's, which only a checksum shows.
  checksum: u32 = 0,
}

Bookmark is Json { is_saved = true }

// `of_every_restart` overrules the help that the steps give, and `summed` goes into the checksum.
data SavedHelp { of_dive: Help, of_every_restart: Help? = none, summed: Text }

table saved_help(is_helped: Bool?) -> SavedHelp {
  some(false) => SavedHelp { of_dive: :unhelped, summed: "false " }
  some(true)  => SavedHelp { of_dive: :helped, summed: "true " }

  // Before there were badges, nothing recorded help. So all of such a save's dives count as helped.
  none        => SavedHelp { of_dive: :helped, of_every_restart: :helped, summed: "" }
}

// The reef's code is summed too, so that a bookmark is no good on another reef.
fn Bookmark.sum(self, code: Str) -> u32 {
  help = saved_help(@is_helped).summed
  crc.crc32(crc.crc32(0, "{code} {@turn} {@is_under_way} {@undo_count} {help}"), @steps)
}

pub fn Bookmark.of(journey: Journey, turn: Int) -> Bookmark {
  Bookmark {
    turn,
    is_under_way: journey.dive != journey.start,
    steps: journey.steps.map(step => step_text(step)).join(" "),
    undo_count: journey.undo_count(),
    is_helped: journey.is_helped(),
  }
}

pub fn Bookmark.write(self, code: Str) -> Text {
  json.encode(Bookmark { ..self, checksum: @sum(code) })
}

// Returns none if the text is damaged.
pub fn Bookmark.read(text: Str, code: Str) -> Bookmark? {
  bookmark = try json.try_decode<Bookmark>(text)
  if bookmark.checksum == bookmark.sum(code) { bookmark } else { none }
}

// Returns none if playing from this start couldn't have left the bookmark.
pub fn Bookmark.resume(self, start: Dive) -> Journey? {
  claim if result is some(journey) { journey.start == start and not journey.dive.is_free() }

  // Only a dive that's known to have had no help comes back without it.
  claim if result is some(journey) { journey.is_helped() == (@is_helped != some(false)) }

  help = saved_help(@is_helped)
  var steps = List<Step>()
  for word in @steps.words() {
    step = try parse_step(word)
    steps.push(if step is :restart(own) { :restart(help.of_every_restart else own) } else { step })
  }

  journey = try Journey.replay(start, steps, @undo_count, help.of_dive)
  if journey.dive.is_free() or @is_under_way != (journey.dive != start) { return none }
  journey
}

// A browser has only a few megabytes for all of the dives and the stars, so steps are kept short.
fn step_text(step: Step) -> Text {
  match step {
    :move(:swim(:up)) => "u"
    :move(:swim(:down)) => "d"
    :move(:swim(:left)) => "l"
    :move(:swim(:right)) => "r"
    :move(:change(:shrink(at))) => "-{at}"
    :move(:change(:swell(tile, at))) =>
      "{Char(tile.letter)},{tile.cell.column},{tile.cell.row},{at}"
    :restart(:unhelped) => "!"
    :restart(:afterward) => "~!"
    :restart(:helped) => "?!"
  }
}

fn parse_step(word: Str) -> Step? {
  match word {
    "u" => :move(:swim(:up))
    "d" => :move(:swim(:down))
    "l" => :move(:swim(:left))
    "r" => :move(:swim(:right))
    "!" => :restart(:unhelped)
    "~!" => :restart(:afterward)
    "?!" => :restart(:helped)
    else => :move(:change(try parse_change(word)))
  }
}

fn parse_change(word: Str) -> Change? {
  if word.strip_prefix("-") is some(at) { return :shrink(try at.to_int()) }

  [letter, column, row, at] = word.split(',').list() else return none
  if letter.size != 1 { return none }
  cell = Cell { column: try column.to_int(), row: try row.to_int() }
  :swell(Tile { letter: letter[0], cell }, try at.to_int())
}
