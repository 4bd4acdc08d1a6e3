// The canvas, and the loop that paints it.
import browser
import ./brush { Pen }
import ./game
import ./paint_fish { paint_fish }
import ./paint_letters { paint_bubbles, paint_letters }
import ./scene { Scene }
import ./paint_rock { Scenery }
import ./paint_water { paint_water }
import ./space { Camera, fish_center }

pub view Stage() {
  <canvas role="img" aria-label="The reef" on.mount={await animate(element)}></canvas>
}

fn animate(canvas: HTMLCanvasElement) {
  pen = canvas.get_context("2d") else return
  scenery = Scenery.of(game.dive.reef.value)
  var scene = Scene(game.dive), last_frame = await Window.next_frame()
  loop {
    now = await Window.next_frame()

    // A hidden tab gets no frames, so the gap between two is limited.
    scene.advance(game.dive, min(now - last_frame, 100.0) / 1000.0)
    last_frame = now
    time = scene.time
    (width, height) = (F64(canvas.client_width), F64(canvas.client_height))
    if width == 0.0 or height == 0.0 { continue }
    camera = Camera.close_up(width, height, game.dive.reef.rows.size, fish_center(game.dive.fish).y)
    aim(pen, camera)
    paint_water(pen, camera, game.dive.reef.rows.size, time)
    scenery.paint_plants(pen, camera, time)
    paint_fish(pen, scene, game.dive.is_free())
    scenery.paint_rock(pen)
    paint_letters(pen, scene, game.dive)
    paint_bubbles(pen, scene)
  }
}

// Sizes the canvas for the screen, and sets the pen to draw in the picture's own coordinates.
fn aim(pen: Pen, camera: Camera) {
  ratio = min(window.device_pixel_ratio, 2.0)
  (width, height) = (
    (camera.width * ratio).to_int_clamped(1, 8192),
    (camera.height * ratio).to_int_clamped(1, 8192),
  )
  canvas = pen.canvas
  if canvas.width != width or canvas.height != height {
    canvas.width = width
    canvas.height = height
  }

  scale = camera.scale * ratio
  corner = camera.top_left()
  pen.set_transform(scale, 0, 0, scale, -corner.x * scale, -corner.y * scale)
  pen.line_cap = :round
  pen.line_join = :round
}
