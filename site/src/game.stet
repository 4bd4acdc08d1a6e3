// The game that's being played.
import router
import ./dive { Dive, Move }
import ./help { mark_for }
import ./hints { Hint, hint_for }
import ./intent { Intent }
import ./journey { was_swept }
import ./layout { cave_index }
import ./locker
import ./logbook { Stars, stars_for }
import ./pilot
import ./sound
import ./travel
import ./wording { complaint }
import ./words { Word }

const stroke_time = 85ms

pub var destination = travel.starting_point()
pub var level = @destination.level()
pub var journey = locker.open(@destination, @level.start)
pub live dive = @journey.dive

// This is the reef's save as this page last found or left it. Any other was played elsewhere.
var known_save = locker.bookmark_at(@destination)

// This is what the page last had to say about a move. The next move clears it.
pub var remark: Text? = none

// A hint stays up while the fish swims about, until its word, its cave or its pearl changes.
pub var hint: Hint? = none

pub var is_sonar_on = false

// The fish flinches each time that this goes up.
pub var refusal_count = 0

pub live offers = if @dive.is_free() { [] } else { pilot.offers(@dive) }
pub live cave_number = cave_index(@level.caves, @dive.fish.row)
pub live cave = @level.caves[@cave_number]
pub live can_undo = @journey.undo_count() > 0
pub live can_restart = @dive != @level.start or @journey.is_helped()

// A dive has won no stars until the fish is out.
pub live stars: Stars = if @dive.is_free() {
  stars_for(@dive.has_pearl, @dive.change_count(), @level.par())
} else {
  0
}

pub live mark = mark_for(@journey.help, @stars, travel.badges.codes.has(@destination.code()))

// Nobody sees a hint or Sonar in a dive that could still earn a badge.
tested claim if @is_sonar_on or @hint is not none { @journey.is_helped() }

task follow_address {
  restart on travel.addressed

  // The address is always filled in, so that a reload or Back comes to this same reef.
  wanted = travel.addressed else {
    router.replace("?reef={@destination.code()}")
    return
  }

  if wanted == @destination { return }
  pause()
  @is_sonar_on = false
  @destination = wanted
  @level = wanted.level()
  @journey = locker.open(wanted, @level.start)
  @known_save = locker.bookmark_at(wanted)
}

// A page that's frozen, or in the Back cache, hears of no saves. So it also looks when it's shown.
task follow_other_pages {
  loop {
    await Window.wait_for(["storage", "pageshow", "visibilitychange"])
    _ = catch_up()
  }
}

// Takes up the kept dive if the reef has been played elsewhere, and returns whether it did.
fn catch_up() -> Bool {
  kept = locker.bookmark_at(@destination) else return false
  if kept == @known_save { return false }
  @known_save = kept
  @journey = kept.resume(@level.start) else return false
  @is_sonar_on = false
  pause()
  true
}

// What a key or a tap means depends on the dive, so it's only worked out once that's up to date.
pub fn obey(intent_for: fn(Dive) -> Intent) {
  _ = catch_up()
  follow(intent_for(@dive))
}

// A new intent takes over from one that's still being carried out.
action follow(intent: Intent) {
  restart if running

  for i, move in intent.moves {
    if i > 0 {
      await sleep(stroke_time)
      if catch_up() { return }
    }

    if not play(move) { return }
  }

  if intent.remark is not none { @remark = intent.remark }
}

// An offer's change could make another word of a newer dive, so this goes by the word.
pub fn make(word: Word) {
  _ = catch_up()
  offer = @offers.first_where(it => it.word == word) else return
  follow(Intent { moves: [:change(offer.change)] })
}

// Returns false if the move is refused.
fn play(move: Move) -> Bool {
  if @dive.is_free() { return false }

  @remark = complaint(@dive, @level.caves, move)
  before = @dive
  if not @journey.advance(:move(move)) {
    @refusal_count += 1
    if @remark is not none { sound.make(:bump) }
    return false
  }

  // A finished dive gives up its room in the browser before its stars are saved.
  keep()
  react(before, move)
  true
}

fn keep() {
  locker.keep(@destination, @journey)
  @known_save = locker.bookmark_at(@destination)
}

fn react(before: Dive, move: Move) {
  is_change = move is :change(_)
  found_pearl = @dive.has_pearl and not before.has_pearl
  is_same_cave = @level.caves.all(it => it.has_row(@dive.fish.row) == it.has_row(before.fish.row))

  if is_change or found_pearl or not is_same_cave { @hint = none }

  size = @dive.fish.word.size
  if is_change {
    sound.make(if size > before.fish.word.size { :swell(size) } else { :shrink(size) })
  }

  if found_pearl { announce("You've found the pearl!", :pearl) }
  if was_swept(before, move, @dive) { announce("Whoosh! The current swept you down.", :whoosh) }
  if @dive.is_free() {
    sound.make(:fanfare)
    travel.record(@destination, @stars, @journey.help)
  }
}

fn announce(news: Str, noise: sound.Sound) {
  @remark = news
  sound.make(noise)
}

// Stops any swim that's under way, and clears what the page was saying.
fn pause() {
  follow.stop()
  @remark = none
  @hint = none
}

pub fn ask_for_hint() {
  _ = catch_up()
  if @dive.is_free() { return }
  pause()
  take_help()
  @hint = hint_for(@dive, @level.caves)
}

// This leaves any swim to go on.
pub fn toggle_sonar() {
  // Catching up switches Sonar off, which mustn't turn a press for off into one for help.
  was_on = @is_sonar_on
  _ = catch_up()
  if @dive.is_free() { return }
  @is_sonar_on = not was_on
  if @is_sonar_on { take_help() }
}

// Asking for help counts as playing the reef, even if the dive has had some already.
fn take_help() {
  @journey.take_help()
  keep()
}

pub fn take_back() {
  _ = catch_up()
  pause()
  if @journey.undo() { keep() }
}

pub fn turn_back(undos: Int) {
  // The offer was for the dive that the page had, and it goes when Sonar does.
  if catch_up() { return }
  pause()
  @journey.turn_back(undos)
  keep()
}

pub fn start_over() {
  _ = catch_up()
  pause()
  @is_sonar_on = false
  if @journey.restart() { keep() }
}
