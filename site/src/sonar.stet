// Sonar, which says how the dive will end if the player follows the hints.
import ./dive { Dive }
import ./game
import ./logbook { Stars, stars_for }
import ./position { Position }
import ./sounder { Sounder }
import ./stars { StarRow }

// `changes` are those that are still to be made.
data Reading { stars: Stars, changes: Int }

live is_listening = game.is_sonar_on and not game.dive.is_free()

// Swimming about in a cave changes neither of these, so it costs Sonar nothing.
live position = Position.of(game.dive, game.level.caves)
live change_count = game.dive.change_count()

var sounder = Sounder()

// This is none if there's no way.
var reading: Reading? = none

task take_reading {
  restart on @is_listening, @position, @change_count

  if @is_listening { @reading = reading_at(game.dive) } else { @sounder = Sounder() }
}

fn reading_at(dive: Dive) -> Reading? {
  way = try @sounder.hinted_way(Position.of(dive, game.level.caves))
  stars = stars_for(way.has_pearl, dive.change_count() + way.changes, game.level.par())
  Reading { stars, changes: way.changes }
}

// A screen reader only hears changes to a region that was already there, so this one always is.
pub view Sonar() {
  <section
    class="sonar"
    class.on={@is_listening}
    aria-label="Sonar's reading"
    aria-live="polite"
    aria-atomic="true"
  >
    if @is_listening {
      <p class="reading">
        if @reading is some(reading) {
          <StarRow stars={reading.stars}/>
          <span>"{reading.changes.with_noun("change", "changes")} to go"</span>
        } else {
          <span>"No way straight up"</span>
        }
      </p>
    }
  </section>
}
