// The unfinished dives that the browser keeps. Each has a key of its own, so that tabs on different
// reefs never write over each other.
import ./bookmark { Bookmark }
import ./destination { Destination }
import ./dive { Dive }
import ./journey { Journey, reached }
import ./logbook { voyage_destinations }

pub const key_prefix = "dive/"

// This many dives are kept besides the voyage's.
const far_limit = 20

// A dive is only saved if this many characters are left over, which holds some 500 reefs' stars
// and badges.
const room_for_stars = 20_000

fn key_for(reef: Destination) -> Text { "{key_prefix}{reef.code()}" }

pub fn bookmark_at(reef: Destination) -> Bookmark? {
  Bookmark.read(try Storage.get(:local, key_for(reef)), reef.code())
}

fn forget(reef: Destination) { _ = Storage.set(:local, key_for(reef), none) }

// Returns the reef's dive as it was left, or else a new one.
pub fn open(reef: Destination, start: Dive) -> Journey {
  // Whatever was saved, the dive is one that playing from this start can lead to.
  claim result.start == start and reached(start, result.steps) == some(result.dive)
  claim before Storage.set(_, key, _) { key.starts_with("dive/") }

  bookmark = bookmark_at(reef) else return Journey(start)
  if bookmark.resume(start) is some(journey) { return journey }

  // Only a replay shows that this one is no good, so the Reefs dialog would go on marking it.
  forget(reef)
  Journey(start)
}

// Saves the dive as the latest that was played.
pub fn keep(reef: Destination, journey: Journey) {
  // Keeping or dropping a dive never writes to the stars, or to anything else but a dive.
  claim before Storage.set(_, key, _) { key.starts_with("dive/") }

  if journey.dive.is_free() { return forget(reef) }

  others = if reef is :chapter(_) { [] } else { far_dives(besides: reef) }

  // Each save differs from the reef's last, so other pages can tell even if the dive is the same.
  latest = max(bookmark_at(reef)?.turn else 0, others.first()?.bookmark.turn else 0)
  turn = latest.saturating_add(1)
  if not save(key_for(reef), Bookmark.of(journey, turn).write(reef.code())) {
    // What was saved before isn't the dive as it will be left.
    return forget(reef)
  }

  for place, other in others {
    if place >= far_limit - 1 { forget(other.reef) }
  }
}

// Returns false if the browser won't. The only way to learn that there's room is to fill it.
fn save(key: Str, text: Str) -> Bool {
  Storage.set(:local, key, text + " ".repeat(room_for_stars)) and Storage.set(:local, key, text)
}

// Returns the reefs whose kept dives aren't at their start. The voyage's come first, and then the
// others, latest played first.
pub fn under_way() -> List<Destination> {
  voyage_destinations().filter(reef => bookmark_at(reef) is some(kept) and kept.is_under_way)
    + far_dives().filter(kept => kept.bookmark.is_under_way).map(kept => kept.reef)
}

data Kept { reef: Destination, bookmark: Bookmark }

// Returns the sound dives of daily and uncharted reefs, latest played first.
fn far_dives(besides: Destination? = none) -> List<Kept> {
  var found = List<Kept>()
  for key in Storage.keys(:local) {
    reef = Destination.parse(key.strip_prefix(key_prefix) else continue) else continue
    if reef is :chapter(_) or reef == besides or key != key_for(reef) { continue }
    found.push(Kept { reef, bookmark: bookmark_at(reef) else continue })
  }

  found.sorted_by(kept => kept.bookmark.turn).reversed()
}
