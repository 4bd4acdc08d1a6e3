// Where the player is looking. The camera follows the fish unless they've moved it or zoomed out.
import extra/gestures { Pointers }
import ./game
import ./space { Camera, surface_y }
import ./taps

pub var is_overview = false
var camera: Camera? = none
var pointers = Pointers()

// This is the depth that the player has dragged or scrolled the camera to.
var chosen_y: F64? = none

// Moves the camera on by one frame, and returns it.
pub fn track(width: F64, height: F64, share: F64) -> Camera {
  rows = game.dive.reef.rows.size
  goal = if @is_overview {
    Camera.overview(width, height, rows)
  } else if @chosen_y is some(y) {
    Camera.close_up(width, height, rows, y)
  } else {
    Camera.following(width, height, rows, game.dive.fish)
  }

  // A new reef is first seen from the surface, so that the player sees what's ahead.
  from = @camera else Camera.close_up(width, height, rows, surface_y)
  is_dragged = @pointers.count() > 0 and @chosen_y is not none
  moved = from.toward(goal, if is_dragged { 1.0 } else { share })
  @camera = moved
  moved
}

pub fn begin_at_surface() {
  @camera = none
  @chosen_y = none
}

pub fn return_to_fish() { @chosen_y = none }

pub fn toggle_overview() {
  @is_overview = not @is_overview
  @chosen_y = none
}

pub fn scroll(pixels: F64) {
  // Scrolling never changes the dive.
  claim game.dive == old game.dive

  now = @camera else return
  if @is_overview { return }
  y = (@chosen_y else now.y) + pixels / now.scale
  @chosen_y = Camera.close_up(now.width, now.height, game.dive.reef.rows.size, y).y
}

// This goes by the close-up's scale, since the camera may still be on its way in from the overview.
pub fn scroll_by_canvases(count: F64) {
  claim game.dive == old game.dive

  now = @camera else return
  close_up = Camera.close_up(now.width, now.height, game.dive.reef.rows.size, now.y)
  scroll(count * now.height * now.scale / close_up.scale)
}

pub fn pointer_down(event: PointerEvent) {
  if event.button == 0 { @pointers.press(event) }
}

pub fn pointer_move(event: PointerEvent) {
  if @pointers.move(event) is some(motion) { scroll(-motion.dy) }
}

pub fn pointer_up(event: PointerEvent) {
  if @pointers.lift(event) and not taps.is_echo() and @camera is some(now) {
    game.obey(:tap(now.to_world(event.x, event.y)))
  }
}

pub fn pointer_cancel(event: PointerEvent) { @pointers.cancel(event) }
