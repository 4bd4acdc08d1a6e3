// The canvas, and the loop that paints it.
import browser
import ./brush { Pen }
import ./game
import ./lookout
import ./paint_rock { Scenery }
import ./picture { paint }
import ./scene { Scene }
import ./space { easing }
import ./words { spell }

pub view Stage() {
  place = if game.dive.is_free() {
    "the open sea"
  } else {
    "cave {game.cave_number + 1} of {game.level.caves.size}"
  }

  <canvas
    role="img"
    aria-label="A pufferfish that spells {spell(game.dive.fish.word)}, in {place}"
    on.mount={await animate(element)}
    on.pointerdown={lookout.pointer_down(event)}
    on.pointermove={lookout.pointer_move(event)}
    on.pointerup={lookout.pointer_up(event)}
    on.pointercancel={lookout.pointer_cancel(event)}
    on.wheel={lookout.scroll(event.dy)}
  ></canvas>
}

task follow_fish {
  restart on game.dive

  lookout.return_to_fish()
}

fn animate(canvas: HTMLCanvasElement) {
  pen = canvas.get_context("2d") else return
  loop { await show_reef(pen) }
}

// Paints frames until the player goes to another reef.
fn show_reef(pen: Pen) {
  var last_frame = await Window.next_frame()
  destination = game.destination
  scenery = Scenery.of(game.dive.reef.value)
  is_calm = Window.matches_media("(prefers-reduced-motion: reduce)")
  var scene = Scene(game.dive, is_calm), refusals_seen = game.refusal_count, age = 0.0
  lookout.begin_at_surface()

  loop {
    now = await Window.next_frame()
    if game.destination != destination { return }

    // A hidden tab gets no frames, so the gap between two is limited.
    seconds = min(now - last_frame, 250.0) / 1000.0
    last_frame = now
    age += seconds
    if refusals_seen != game.refusal_count { scene.flinch() }
    refusals_seen = game.refusal_count
    scene.advance(game.dive, seconds)

    (width, height) = (F64(pen.canvas.client_width), F64(pen.canvas.client_height))
    if width == 0.0 or height == 0.0 { continue }

    // The camera gathers speed as it first sinks to the fish.
    share = if is_calm { 1.0 } else { easing(min(3.0 * age * age, 6.0), seconds) }
    paint(pen, lookout.track(width, height, share), scenery, scene, game.level.caves, game.dive)
  }
}
