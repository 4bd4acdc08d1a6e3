// The keyboard. Letters and digits pick words, so the other commands use other keys.
import widgets/shortcuts { Command, Listener }
import ./game
import ./lookout
import ./reef { Direction }
import ./sonar

pub type Control =
  | swim(Direction)
  | look_up
  | look_down
  | undo
  | turn_back
  | hint
  | sonar
  | overview

pub const commands: List<Command<Control>> = [
  Command { id: :swim(:up), label: "Swim up", keys: "up" },
  Command { id: :swim(:down), label: "Swim down", keys: "down" },
  Command { id: :swim(:left), label: "Swim left", keys: "left" },
  Command { id: :swim(:right), label: "Swim right", keys: "right" },
  Command { id: :look_up, label: "Look up", keys: "pageup" },
  Command { id: :look_up, label: "Look up", keys: "shift+up" },
  Command { id: :look_down, label: "Look down", keys: "pagedown" },
  Command { id: :look_down, label: "Look down", keys: "shift+down" },
  Command { id: :undo, label: "Undo", keys: "backspace" },
  Command { id: :turn_back, label: "Turn back", keys: "shift+backspace" },
  Command { id: :hint, label: "Hint", keys: "?" },
  Command { id: :sonar, label: "Sonar", keys: "." },
  Command { id: :overview, label: "See the whole reef", keys: "/" },
]

// A held arrow repeats faster than anyone can steer, so the fish takes only some of the repeats.
const repeat_milliseconds = 90.0

var listener = Listener()
var last_stroke_time = 0.0

// If Shift is let go first, the Backspace that turned back mustn't go on to undo.
var is_turning_back = false

pub fn press(event: KeyEvent) {
  control = @listener.press(event, commands)
  if not event.repeat { @is_turning_back = control is some(:turn_back) }
  match control {
    some(:swim(direction)) => swim(direction, event)
    some(:look_up) => lookout.scroll_by_canvases(-0.5)
    some(:look_down) => lookout.scroll_by_canvases(0.5)
    some(:undo) => if not (event.repeat and @is_turning_back) { game.obey(:undo) }
    some(:turn_back) => if not event.repeat { sonar.turn_back() }
    some(:hint) => if not event.repeat { game.obey(:hint) }
    some(:sonar) => if not event.repeat { game.obey(:switch_sonar(not game.is_sonar_on)) }
    some(:overview) => if not event.repeat { lookout.toggle_overview() }
    none => if not (event.repeat or event.ctrl or event.meta or event.alt) { pick(event.key) }
  }
}

fn swim(direction: Direction, event: KeyEvent) {
  if event.repeat and event.time_stamp - @last_stroke_time < repeat_milliseconds { return }
  @last_stroke_time = event.time_stamp
  game.obey(:swim(direction))
}

fn pick(key: Str) {
  if key.size != 1 { return }
  typed = key.upper_ascii()[0]
  if typed is 'A'..='Z' { game.obey(:type_letter(typed)) }
  if typed is '1'..='9' and game.offers.get(typed - '1') is some(offer) {
    game.obey(:make(offer.word))
  }
}
