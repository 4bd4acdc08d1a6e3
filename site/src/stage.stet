// The canvas, and the loop that paints it.
import browser
import ./brush { Pen }
import ./game
import ./paint_rock { Scenery }
import ./paint_water { paint_water }
import ./space { Camera, fish_center }

pub view Stage() {
  <canvas role="img" aria-label="The reef" on.mount={await animate(element)}></canvas>
}

fn animate(canvas: HTMLCanvasElement) {
  pen = canvas.get_context("2d") else return
  scenery = Scenery.of(game.dive.reef.value)
  loop {
    time = (await Window.next_frame()) / 1000.0
    (width, height) = (F64(canvas.client_width), F64(canvas.client_height))
    if width == 0.0 or height == 0.0 { continue }
    camera = Camera.close_up(width, height, game.dive.reef.rows.size, fish_center(game.dive.fish).y)
    aim(pen, camera)
    paint_water(pen, camera, game.dive.reef.rows.size, time)
    scenery.paint_plants(pen, camera, time)
    scenery.paint_rock(pen)
  }
}

// Sizes the canvas for the screen, and sets the pen to draw in the picture's own coordinates.
fn aim(pen: Pen, camera: Camera) {
  ratio = min(window.device_pixel_ratio, 2.0)
  (width, height) = (
    (camera.width * ratio).to_int_clamped(1, 8192),
    (camera.height * ratio).to_int_clamped(1, 8192),
  )
  canvas = pen.canvas
  if canvas.width != width or canvas.height != height {
    canvas.width = width
    canvas.height = height
  }

  scale = camera.scale * ratio
  corner = camera.top_left()
  pen.set_transform(scale, 0, 0, scale, -corner.x * scale, -corner.y * scale)
  pen.line_cap = :round
  pen.line_join = :round
}
