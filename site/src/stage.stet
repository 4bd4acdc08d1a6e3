// The canvas, and the loop that paints it.
import browser
import ./game
import ./paint_rock { Scenery }
import ./picture { paint }
import ./scene { Scene }
import ./space { Camera }

pub view Stage() {
  <canvas role="img" aria-label="The reef" on.mount={await animate(element)}></canvas>
}

fn animate(canvas: HTMLCanvasElement) {
  pen = canvas.get_context("2d") else return
  scenery = Scenery.of(game.dive.reef.value)
  var scene = Scene(game.dive), last_frame = await Window.next_frame()
  var refusals_seen = game.refusal_count
  loop {
    now = await Window.next_frame()

    // A hidden tab gets no frames, so the gap between two is limited.
    scene.advance(game.dive, min(now - last_frame, 100.0) / 1000.0)
    last_frame = now
    if replace(edit refusals_seen, game.refusal_count) != game.refusal_count { scene.flinch() }
    (width, height) = (F64(canvas.client_width), F64(canvas.client_height))
    if width == 0.0 or height == 0.0 { continue }
    camera = Camera.close_up(width, height, game.dive.reef.rows.size, scene.body.center.y)
    paint(pen, camera, scenery, scene, game.level.caves, game.dive)
  }
}
