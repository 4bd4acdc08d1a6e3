// Paints one frame, from the back to the front.
import browser
import ./brush { Pen }
import ./dive { Dive }
import ./layout { Cave }
import ./paint_fish { paint_fish }
import ./paint_gates { paint_gate, paint_oyster, paint_rising_pearl, paint_sign }
import ./paint_letters { paint_bubbles, paint_letters }
import ./paint_rock { Scenery }
import ./paint_water { paint_water }
import ./scene { Scene }
import ./space { Camera }

pub fn paint(pen: Pen, camera: Camera, scenery: Scenery, scene: Scene, caves: [Cave], dive: Dive) {
  aim(pen, camera)
  paint_water(pen, camera, dive.reef.rows.size, scene.time)
  scenery.paint_plants(pen, camera, scene.time)
  for cave in caves { paint_gate(pen, cave, scene) }
  paint_oyster(pen, dive.oyster, scene.pearl_taken, scene.time)

  // The rock goes over the fish, so that its tail and spines tuck in behind.
  paint_fish(pen, scene, dive.is_free())
  scenery.paint_rock(pen)
  for cave in caves { paint_sign(pen, cave, dive.fish.word) }
  paint_letters(pen, scene, dive)
  paint_rising_pearl(pen, dive.oyster, scene.pearl_taken)
  paint_bubbles(pen, scene)
}

// Sizes the canvas for the screen, and sets the pen to draw in the picture's own coordinates.
fn aim(pen: Pen, camera: Camera) {
  ratio = min(window.device_pixel_ratio, 2.0)
  (width, height) = (
    (camera.width * ratio).to_int_clamped(1, 8192),
    (camera.height * ratio).to_int_clamped(1, 8192),
  )
  canvas = pen.canvas
  if canvas.width != width or canvas.height != height {
    canvas.width = width
    canvas.height = height
  }

  scale = camera.scale * ratio
  corner = camera.top_left()
  pen.set_transform(scale, 0, 0, scale, -corner.x * scale, -corner.y * scale)
  pen.line_cap = :round
  pen.line_join = :round
}
