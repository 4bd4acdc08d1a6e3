// The game that's being played.
import router
import ./dive { Dive, Move }
import ./help { mark_for }
import ./hints { Hint, hint_for }
import ./intent { Intent, for_arrow, for_tap, for_typed }
import ./journey { was_swept }
import ./layout { cave_index }
import ./logbook { Stars, stars_for }
import ./pilot
import ./reef { Direction }
import ./sound
import ./space { Point }
import ./travel
import ./visit { Visit }
import ./wording { complaint }
import ./words { Letter, Word }

const stroke_time = 85ms

// The journey has no live value of its own, which would compare all of its steps after each move.
pub var visit = Visit.open(travel.starting_point())
pub live destination = @visit.destination
pub live level = @visit.level
pub live dive = @visit.journey.dive

// This is what the page last had to say about a move. The next move clears it.
pub var remark: Text? = none

// A hint stays up while the fish swims about, until its word, its cave or its pearl changes.
pub var hint: Hint? = none

pub var is_sonar_on = false

// The fish flinches each time that this goes up.
pub var refusal_count = 0

pub live offers = if @dive.is_free() { [] } else { pilot.offers(@dive) }
pub live cave_number = cave_index(@level.caves, @dive.fish.row)
pub live cave = @level.caves[@cave_number]
pub live can_undo = @visit.journey.undo_count() > 0
pub live can_restart = @dive != @level.start or @visit.journey.is_helped()

// A dive has won no stars until the fish is out.
pub live stars: Stars = if @dive.is_free() {
  stars_for(@dive.has_pearl, @dive.change_count(), @level.par())
} else {
  0
}

pub live mark = mark_for(@visit.journey.help, @stars, travel.badges.codes.has(@destination.code()))

// Nobody sees a hint or Sonar in a dive that could still earn a badge.
tested claim if @is_sonar_on or @hint is not none { @visit.journey.is_helped() }

task follow_address {
  restart on travel.addressed

  // The address is always filled in, so that a reload or Back comes to this same reef.
  wanted = travel.addressed else {
    router.replace("?reef={@destination.code()}")
    return
  }

  if wanted == @destination { return }
  leave_dive()
  @visit = Visit.open(wanted)
}

// A page that's frozen, or in the Back cache, hears of no saves. So it also looks when it's shown.
task follow_other_pages {
  loop {
    await Window.wait_for(["storage", "pageshow", "visibilitychange"])
    _ = catch_up()
  }
}

// Returns true if the reef had been played elsewhere.
fn catch_up() -> Bool {
  was_behind = @visit.take_up_newer_dive()
  if was_behind { leave_dive() }
  was_behind
}

// An order says what the player did, and not what comes of it, since the page may be showing an
// older dive. So `make` has a word and not a change, which could make another word of a newer one.
pub type Order =
  | swim(Direction)
  | type_letter(Letter)
  | tap(Point)
  | make(Word)
  | hint
  | switch_sonar(is_on: Bool)
  | undo
  | turn_back(undos: Int)
  | restart

// Every order catches up first, or its save would erase newer play. So a new command has to be an
// Order, and a claim in app.stet refuses one that saves a dive some other way.
pub fn obey(order: Order) {
  was_behind = catch_up()
  match order {
    :swim(direction) => carry_out(for_arrow(@dive, direction))
    :type_letter(letter) => carry_out(for_typed(@dive, @cave, letter))
    :tap(point) => carry_out(for_tap(@dive, point))
    :make(word) => make(word)
    :hint => give_hint()
    :switch_sonar(is_on) => switch_sonar(is_on)
    :undo => undo()

    // The offer was for the dive that the page had.
    :turn_back(undos) => if not was_behind { turn_back(undos) }
    :restart => restart()
  }
}

fn make(word: Word) {
  offer = @offers.first_where(it => it.word == word) else return
  carry_out(Intent { moves: [:change(offer.change)] })
}

fn give_hint() {
  if @dive.is_free() { return }
  end_swim_and_message()
  take_help()
  @hint = hint_for(@dive, @level.caves)
}

// This leaves any swim to go on.
fn switch_sonar(is_on: Bool) {
  if @dive.is_free() { return }
  @is_sonar_on = is_on
  if is_on { take_help() }
}

// Asking for help counts as playing the reef, even if the dive has had some already.
fn take_help() {
  @visit.journey.take_help()
  @visit.keep()
}

fn undo() {
  end_swim_and_message()
  if @visit.journey.undo() { @visit.keep() }
}

fn turn_back(undos: Int) {
  end_swim_and_message()
  @visit.journey.turn_back(undos)
  @visit.keep()
}

fn restart() {
  leave_dive()
  if @visit.journey.restart() { @visit.keep() }
}

// Ends all that doesn't carry over from one dive to another.
fn leave_dive() {
  end_swim_and_message()
  @is_sonar_on = false
}

fn end_swim_and_message() {
  carry_out.stop()
  @remark = none
  @hint = none
}

// A new intent takes over from one that's still being carried out.
action carry_out(intent: Intent) {
  restart if running

  for i, move in intent.moves {
    if i > 0 {
      await sleep(stroke_time)

      // Another page may have played during the stroke.
      if catch_up() { return }
    }

    if not play(move) { return }
  }

  if intent.remark is not none { @remark = intent.remark }
}

// Returns false if the move is refused.
fn play(move: Move) -> Bool {
  if @dive.is_free() { return false }

  @remark = complaint(@dive, @level.caves, move)
  before = @dive
  if not @visit.journey.advance(:move(move)) {
    @refusal_count += 1
    if @remark is not none { sound.make(:bump) }
    return false
  }

  // A finished dive gives up its room in the browser before its stars are saved.
  @visit.keep()
  react(before, move)
  true
}

fn react(before: Dive, move: Move) {
  is_change = move is :change(_)
  found_pearl = @dive.has_pearl and not before.has_pearl
  is_same_cave = @level.caves.all(it => it.has_row(@dive.fish.row) == it.has_row(before.fish.row))

  if is_change or found_pearl or not is_same_cave { @hint = none }

  size = @dive.fish.word.size
  if is_change {
    sound.make(if size > before.fish.word.size { :swell(size) } else { :shrink(size) })
  }

  if found_pearl { announce("You've found the pearl!", :pearl) }
  if was_swept(before, move, @dive) { announce("Whoosh! The current swept you down.", :whoosh) }
  if @dive.is_free() {
    sound.make(:fanfare)
    travel.record(@destination, @stars, @visit.journey.help)
  }
}

fn announce(news: Str, noise: sound.Sound) {
  @remark = news
  sound.make(noise)
}
