// The reef that a page has open, and its dive there, which other pages may be playing too.
import ./bookmark { Bookmark }
import ./destination { Destination }
import ./journey { Journey }
import ./level { Level }
import ./locker

pub type Visit {
  pub readonly destination: Destination,
  pub readonly level: Level,
  pub journey: Journey,

  // This is the reef's save as this page last found or left it. Any other was played elsewhere.
  known_save: Bookmark?,
}

pub fn Visit.open(destination: Destination) -> Visit {
  level = destination.level()
  journey = locker.open(destination, level.start)
  Visit { destination, level, journey, known_save: locker.bookmark_at(destination) }
}

pub fn Visit.keep(edit self) {
  locker.keep(@destination, @journey)
  @known_save = locker.bookmark_at(@destination)
}

// Takes up the kept dive if the reef has been played elsewhere, and returns whether it did.
pub fn Visit.take_up_newer_dive(edit self) -> Bool {
  kept = locker.bookmark_at(@destination) else return false
  if kept == @known_save { return false }
  @known_save = kept
  @journey = kept.resume(@level.start) else return false
  true
}
