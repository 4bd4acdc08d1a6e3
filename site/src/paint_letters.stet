// Paints the letters, loose and swallowed, and the bubbles around them.
import browser
import ./brush { Pen, disc, ink, oval, ring, write }
import ./dive { Dive }
import ./paint_fish { sway }
import ./scene { Scene, Sprite }
import ./space { mix }

const tile_radius = 24.0

pub fn paint_letters(pen: Pen, scene: Scene, dive: Dive) {
  for sprite in scene.sprites {
    is_in_reach = sprite.berth.holder is :water(index) and dive.fish.reaches(dive.loose[index].cell)
    drift = 3.0 * (scene.time * 1.6 + sprite.berth.point.x).sin()
    pen.save()
    pen.translate(
      sprite.point.x + sway(scene).x * sprite.swallowed,
      sprite.point.y + mix(drift, sway(scene).y, sprite.swallowed),
    )
    pen.scale(sprite.size, sprite.size)
    paint_tile(pen, sprite, is_in_reach, scene.time)
    write(pen, "{Char(sprite.berth.letter)}", 0.0, 0.0, mix(30.0, 42.0, sprite.swallowed), ink)
    pen.restore()
  }
}

// A letter's bubble fades away as it's swallowed, and has a golden halo while it's within reach.
fn paint_tile(pen: Pen, sprite: Sprite, is_in_reach: Bool, time: F64) {
  pen.global_alpha = 1.0 - sprite.swallowed
  if is_in_reach {
    disc(pen, 0.0, 0.0, tile_radius + 8.0 + 1.5 * (time * 5.0).sin(), "rgb(255 224 102 / 0.4)")
  }

  disc(pen, 0.0, 0.0, tile_radius, if is_in_reach { "#fffbe8" } else { "#d3f3ff" })
  ring(pen, 0.0, 0.0, tile_radius, if is_in_reach { "#ffd23f" } else { "white" }, 3.0)
  oval(pen, -12.0, -13.0, 4.0, 3.0, "white")
  pen.global_alpha = 1
}

pub fn paint_bubbles(pen: Pen, scene: Scene) {
  for bubble in scene.bubbles {
    x = bubble.point.x + 3.0 * (bubble.life * 9.0).sin()
    ring(
      pen,
      x,
      bubble.point.y,
      bubble.radius,
      "rgb(255 255 255 / {min(bubble.life * 2.0, 0.7)})",
      1.8,
    )
  }
}
