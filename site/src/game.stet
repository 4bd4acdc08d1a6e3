// The game that's being played.
import router
import extra/undo { History }
import ./dive { Dive, Move }
import ./hints { Hint, hint_for }
import ./intent { Intent }
import ./layout { cave_index }
import ./logbook { stars_for }
import ./pilot
import ./travel
import ./wording { complaint }

const stroke_time = 85ms

pub var destination = travel.starting_point()
pub var level = @destination.level()
pub var dive = @level.start
var history = History<Dive>.new()

// This is what the page last had to say about a move. The next move clears it.
pub var remark: Text? = none

// A hint stays up while the fish swims about, until its word, its cave or its pearl changes.
pub var hint: Hint? = none

// The fish flinches each time that this goes up.
pub var refusal_count = 0

pub live offers = if @dive.is_free() { [] } else { pilot.offers(@dive) }
pub live cave_number = cave_index(@level.caves, @dive.fish.row)
pub live cave = @level.caves[@cave_number]
pub live can_undo = @history.can_undo()

task follow_address {
  restart on travel.addressed

  // The address is always filled in, so that a reload or Back comes to this same reef.
  wanted = travel.addressed else {
    router.replace("?reef={@destination.code()}")
    return
  }

  if wanted == @destination { return }
  pause()
  @destination = wanted
  @level = wanted.level()
  @dive = @level.start
  @history.clear()
}

// A new intent takes over from one that's still being carried out.
pub action follow(intent: Intent) {
  restart if running

  for i, move in intent.moves {
    if i > 0 { await sleep(stroke_time) }
    if not play(move) { return }
  }

  if intent.remark is not none { @remark = intent.remark }
}

pub fn make(offer: pilot.Offer) { follow(Intent { moves: [:change(offer.change)] }) }

fn play(move: Move) -> Bool {
  if @dive.is_free() { return false }

  @remark = complaint(@dive, @level.caves, move)
  next = @dive.after(move) else {
    @refusal_count += 1
    return false
  }

  // Undo is for what swimming can't take back: a change of word, or a ride down a current.
  was_swept = next.fish.row > @dive.fish.row + (if move == :swim(:down) { 1 } else { 0 })
  if was_swept { @remark = "Whoosh! The current swept you down." }
  if was_swept or move is :change(_) { @history.record(@dive) }
  is_same_cave = @level.caves.all(it => it.has_row(next.fish.row) == it.has_row(@dive.fish.row))
  if move is :change(_) or not is_same_cave or next.has_pearl != @dive.has_pearl { @hint = none }
  @dive = next
  if @dive.is_free() {
    travel.record(@destination, stars_for(@dive.has_pearl, @dive.change_count(), @level.par()))
  }

  true
}

// Stops any swim that's under way, and clears what the page was saying.
fn pause() {
  follow.stop()
  @remark = none
  @hint = none
}

pub fn ask_for_hint() {
  if @dive.is_free() { return }
  pause()
  @hint = hint_for(@dive, @level.caves)
}

pub fn take_back() {
  pause()
  @history.undo(edit @dive)
}

// Starting over can be undone too, in case it was a slip.
pub fn start_over() {
  pause()
  if @dive != @level.start { @history.record(@dive) }
  @dive = @level.start
}
