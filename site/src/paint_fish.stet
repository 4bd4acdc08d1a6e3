// Paints the pufferfish, all but its letters.
import browser
import math { pi, tau }
import ./brush { Pen, add_smooth_loop, disc, ink, oval, stroke }
import ./scene { Body, Scene }
import ./space { Point }

const gold = "#ffc53d"
const amber = "#f08c2a"
const outline_color = "#8a4a1c"

// The fish and its letters sway by this much together.
pub fn sway(scene: Scene) -> Point {
  Point { x: 7.0 * scene.wince * (scene.wince * 22.0).sin(), y: 2.5 * (scene.time * 2.0).sin() }
}

pub fn paint_fish(pen: Pen, scene: Scene, is_happy: Bool) {
  jiggle = 1.0 + 0.16 * scene.wobble * (scene.wobble * 13.0).sin()
  body = Body { ..scene.body, above: scene.body.above * jiggle, below: scene.body.below * jiggle }
  pen.save()
  pen.translate(body.center.x + sway(scene).x, body.center.y + sway(scene).y)
  paint_tail(pen, body, scene.time)
  paint_spines(pen, body, scene.wobble)
  paint_skin(pen, body)
  paint_face(pen, body, scene, is_happy)
  pen.restore()
}

// The body is between an ellipse and a box, so that it has room for a letter at each end.
fn edge(body: Body, angle: F64) -> Point {
  (across, down) = (angle.cos(), angle.sin())
  height = if down < 0.0 { body.above } else { body.below }
  Point {
    x: body.half_width() * across.abs().pow(0.82).copysign(across),
    y: height * down.abs().pow(0.82).copysign(down),
  }
}

fn paint_tail(pen: Pen, body: Body, time: F64) {
  pen.save()
  pen.translate(-body.facing * (body.half_width() - 14.0), -6)
  pen.scale(-body.facing, 1)
  pen.rotate(0.25 * (time * 7.0).sin() - 0.25)
  pen.begin_path()
  pen.move_to(0, 0)
  pen.quadratic_curve_to(20, -28, 38, -22)
  pen.quadratic_curve_to(30, 0, 38, 22)
  pen.quadratic_curve_to(20, 28, 0, 0)
  pen.fill_style = "#ffab4d"
  pen.fill()
  stroke(pen, outline_color, 2.0)
  pen.restore()
}

// The longer the word, the more the spines stand out.
fn paint_spines(pen: Pen, body: Body, wobble: F64) {
  length = 3.8 * (body.letters - 0.5) + 6.0 * wobble
  count = 26
  pen.begin_path()
  for i in 0..count {
    angle = tau * (F64(i) + 0.5) / F64(count)
    (before, root, after) = (edge(body, angle - 0.02), edge(body, angle), edge(body, angle + 0.02))
    along = Point {
      x: (after.x - before.x) / before.distance(after),
      y: (after.y - before.y) / before.distance(after),
    }

    // The spines at the sides stay short, so that the fish looks no wider than its word.
    reach = length * (0.25 + 0.75 * along.x.abs())
    pen.move_to(root.x - 6.0 * along.x - 3.0 * along.y, root.y - 6.0 * along.y + 3.0 * along.x)
    pen.line_to(root.x + reach * along.y, root.y - reach * along.x)
    pen.line_to(root.x + 6.0 * along.x - 3.0 * along.y, root.y + 6.0 * along.y + 3.0 * along.x)
  }

  pen.fill_style = "#ffe7ad"
  pen.fill()
  stroke(pen, outline_color, 2.0)
}

fn paint_skin(pen: Pen, body: Body) {
  skin = Path2D()
  add_smooth_loop(skin, List.filled_by(36, i => edge(body, tau * (F64(i) + 0.5) / 36.0)))
  back = pen.create_linear_gradient(0, -body.above, 0, 4)
  back.add_color_stop(0, amber)
  back.add_color_stop(0.7, gold)
  pen.fill_style = back
  pen.fill(skin, :nonzero)

  pen.save()
  pen.clip(skin, :nonzero)
  oval(pen, 0.0, 54.0, body.half_width() * 1.6, 62.0, "#fff6dc")
  for i in -6..=6 {
    x = F64(i) * 26.0 - 12.0 * body.facing
    y = -body.above * (0.52 + 0.2 * F64(i.floor_mod(2)))
    disc(pen, x, y, 3.0 + F64(i.floor_mod(3)), "rgb(170 85 20 / 0.35)")
  }

  pen.restore()
  pen.stroke_style = outline_color
  pen.line_width = 3
  pen.stroke(skin)
}

fn paint_face(pen: Pen, body: Body, scene: Scene, is_happy: Bool) {
  x = body.facing * body.half_width() * 0.22
  y = -12.0 - 0.32 * body.above
  spread = 20.0 + 2.5 * body.letters
  is_shut = scene.time.floor_mod(4.3) > 4.17 or scene.wince > 0.3
  for side in [-1.0, 1.0] {
    oval(pen, x + side * (spread + 17.0), y + 12.0, 8.0, 4.5, "rgb(255 110 110 / 0.55)")
    if is_happy or is_shut {
      pen.begin_path()
      pen.arc(x + side * spread, y + 2.0, 9, 1.1 * pi, 1.9 * pi)
      stroke(pen, ink, 3.5)
    } else {
      paint_eye(pen, x + side * spread, y - 3.0, body.facing)
    }
  }

  if scene.wobble > 0.4 or scene.wince > 0.0 {
    oval(pen, x, y + 9.0, 5.0, 6.0, "#a8323e")
  } else {
    pen.begin_path()
    pen.arc(x, y + 4.0, 8, 0.15 * pi, 0.85 * pi)
    stroke(pen, "#a8323e", 3.5)
  }
}

fn paint_eye(pen: Pen, x: F64, y: F64, facing: F64) {
  disc(pen, x, y, 13.0, "white")
  stroke(pen, outline_color, 2.0)
  disc(pen, x + 3.5 * facing, y, 7.5, ink)
  disc(pen, x + 3.5 * facing - 2.5, y - 3.0, 2.6, "white")
}
