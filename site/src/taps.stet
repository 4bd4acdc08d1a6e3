// If the first half of a double tap closes a dialog or the finishing card, the second lands on
// whatever was behind it. That one is an echo, and does nothing.
import browser
import ./space { Point }

const echo_milliseconds = 500.0
const echo_pixels = 30.0

// The time is the event's own, since opening a reef can keep the next event waiting.
data Tap { point: Point, time: F64 }

var last_tap: Tap? = none

// These are the covers that were open for that tap. A cover is a dialog, or anything else that lies
// over the game and is marked `data-cover`.
var covers = List<Element>()

// This is true if the latest press came soon after that tap, and near it.
var is_repeat = false

// On a busy page a second press can overtake the first one's click, so what that closed is only
// asked when the second is about to act.
pub fn is_echo() -> Bool { @is_repeat and @covers.any(cover => not cover.is_connected) }

pub fn pointer_down(event: PointerEvent) {
  @is_repeat = @last_tap is some(last)
    and event.time_stamp - last.time <= echo_milliseconds
    and place_of(event).distance(last.point) <= echo_pixels
  if not is_echo() {
    @covers = document.query_selector_all("dialog, [data-cover]")
  }
}

pub fn pointer_up(event: PointerEvent) {
  if not is_echo() {
    @last_tap = Tap { point: place_of(event), time: event.time_stamp }
  }
}

fn place_of(event: PointerEvent) -> Point { Point { x: event.client_x, y: event.client_y } }

// These listeners come before any button's. The canvas acts without a click, so it asks for itself.
pub fn ignore_echoes(page: HTMLElement) {
  page.on_click(event => {
    // Enter and Space click too, with a count of 0.
    if event.detail == 0 or not is_echo() { return }
    event.stop_propagation()
    @is_repeat = false
  }, capture: true)

  // An echo neither moves the focus nor selects text.
  page.on_mousedown(event => if is_echo() { event.prevent_default() }, capture: true)

  // What a key goes on to close wasn't closed by the tap.
  page.on_keydown(_ => @covers.retain(cover => not cover.is_connected), capture: true)
}
