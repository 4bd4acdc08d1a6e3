// Names each reef that can be played, with a short code for its address and its saved score.
import time { Date }
import ./invent { Depth, invent_level, tries_per_level }
import ./level { Level }
import ./voyage { chapters }
import ./words { neighbors }

pub type ChapterNumber = Int where 1 <= it <= 12
pub type Seed = Int where 0 <= it <= 99_999

pub type Destination = chapter(ChapterNumber) | daily(Date) | uncharted(Depth, Seed)

pub fn Destination.code(self) -> Text {
  match self {
    :chapter(number) => "{number}"
    :daily(date) => "{date}"
    :uncharted(depth, seed) => "{depth.name}-{seed}"
  }
}

pub fn Destination.parse(code: Str) -> Destination? {
  if code.parse_digits(10) is some(number) { return :chapter(try ChapterNumber.of(number)) }
  if Date.parse(code) is some(date) { return :daily(date) }

  (depth, seed) = code.cut('-')
  :uncharted(try Depth.from_name(depth), try Seed.of(try (try seed).parse_digits(10)))
}

pub fn Destination.title(self) -> Text {
  match self {
    :chapter(number) => chapters[number - 1].title
    :daily(date) => "Reef of {date}"
    :uncharted(depth, seed) => "{depth.title} reef {seed}"
  }
}

pub fn Destination.series(self) -> Text {
  match self {
    :chapter(number) => "Reef {number} of {chapters.size}"
    :daily(_) => "Daily reef"
    :uncharted(_, _) => "Uncharted waters"
  }
}

pub fn Destination.advice(self) -> Text {
  match self {
    :chapter(number) => chapters[number - 1].advice
    :daily(_) => "Everyone gets this same reef on this date."
    :uncharted(_, _) => "This reef is newly grown, and its route has been checked."
  }
}

// If `tries` plans all come to nothing, a reef from the voyage stands in for an invented one.
pub fn Destination.level(self, tries: Int = tries_per_level) -> Level {
  // No address can leave the page searching for ever.
  claim terminates

  // Adding a word mustn't change the reef that an address opens, or its par.
  claim before neighbors(_, _, vocabulary) { vocabulary == :original }

  @own_level(tries) else chapter_level(stand_in(self))
}

pub fn Destination.own_level(self, tries: Int) -> Level? {
  match self {
    :chapter(number) => chapter_level(number)
    :daily(date) => invent_level(:deep, date.year * 10_000 + date.month * 100 + date.day, tries)
    :uncharted(depth, seed) => invent_level(depth, seed, tries)
  }
}

fn chapter_level(number: ChapterNumber) -> Level {
  Level.build(chapters[number - 1].plan, number) else panic("a chapter has no route")
}

// Each of these has as many caves as the reef that it stands in for.
table stand_in(destination: Destination) -> ChapterNumber {
  :uncharted(:shallow, _) => 7
  :uncharted(:abyssal, _) => 12
  else                    => 10
}
