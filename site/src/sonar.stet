// Sonar, which says how the dive will end if the player follows the hints, and where it would
// end better.
import icons { Icon }
import ./dive { Dive }
import ./game
import ./logbook { Stars, stars_for }
import ./position { Position }
import ./sounder { Sounder }
import ./stars { StarRow }
import ./words { Word, spell }

// `changes` are those that are still to be made.
data Reading { stars: Stars, changes: Int }

// This is where Sonar offers to turn back to. This many Undos lead to this word, and to a reading
// with these stars.
data TurningPoint { undos: Int, word: Word, stars: Stars }

// The search for an offer stops this often, to let the fish swim and the page be drawn.
const time_slice = 8ms

live is_listening = game.is_sonar_on and not game.dive.is_free()

// Swimming about in a cave changes neither of these, so it costs Sonar nothing.
live position = Position.of(game.dive, game.level.caves)
live change_count = game.dive.change_count()

var sounder = Sounder()

// This is none if there's no way.
var reading: Reading? = none
live stars = @reading?.stars else 0

// This changes whenever what Undo can reach does. The count alone stays the same at Undo's limit.
live history = (
  game.visit.journey.undo_count(),
  if game.can_undo { some(game.visit.journey.dive_before(1)) } else { none },
)

var turning_point: TurningPoint? = none

task take_reading {
  restart on @is_listening, @position, @change_count

  if @is_listening { @reading = reading_at(game.dive) } else { @sounder = Sounder() }
}

fn reading_at(dive: Dive) -> Reading? {
  way = try @sounder.hinted_way(Position.of(dive, game.level.caves))
  Reading {
    stars: stars_for(way.has_pearl, dive.change_count() + way.changes, game.level.par()),
    changes: way.changes,
  }
}

task find_turning_point {
  restart on @is_listening, @stars, @history

  @turning_point = none
  if not @is_listening or @stars == 3 { return }

  var slice_start = Clock.monotonic()
  for undos in 1..=game.visit.journey.undo_count() {
    if Clock.monotonic() - slice_start >= time_slice {
      await sleep(1ms)
      slice_start = Clock.monotonic()
    }

    // A dive that's already over par can't better two stars, so it needs no search.
    dive = copy game.visit.journey.dive_before(undos)
    if stars_for(true, dive.change_count(), game.level.par()) <= @stars { continue }
    if reading_at(dive) is some(there) and there.stars > @stars {
      @turning_point = TurningPoint { undos, word: dive.fish.word, stars: there.stars }
      return
    }
  }
}

pub fn turn_back() {
  if @turning_point is some(point) { game.obey(:turn_back(point.undos)) }
}

// A screen reader only hears changes to a region that was already there, so this one always is.
pub view Sonar() {
  <section
    class="sonar"
    class.on={@is_listening}
    aria-label="Sonar's reading"
    aria-live="polite"
    aria-atomic="true"
  >
    if @is_listening {
      <p class="reading">
        if @reading is some(reading) {
          // A new row is heard, where a new label on the old one might not be.
          <StarRow key={reading.stars} stars={reading.stars}/>
          <span>"{reading.changes.with_noun("change", "changes")} to go"</span>
        } else {
          <span>"No way straight up"</span>
        }
      </p>
      if @turning_point is some(point) { <TurnBack point={point}/> }
    }
  </section>
}

// A held Enter would click again and again, and take each new offer as it came.
view TurnBack(point: TurningPoint) {
  <p class="way-back" id="way-back">
    <span>"{point.undos.with_noun("Undo", "Undos")} to {spell(point.word)} for"</span>
    <StarRow stars={point.stars}/>
  </p>
  <button
    aria-describedby="way-back"
    on.click={turn_back()}
    on.keydown.enter={if event.repeat { event.prevent_default() }}
  >
    <Icon name={icons.history}/>"Turn back"
  </button>
}
