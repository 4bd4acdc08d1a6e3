// Paints the currents, the shells, the oyster, and the sign beside each gate.
import browser
import math { pi }
import ./brush { Pen, disc, ink, oval, ring, stroke, write }
import ./dive { Oyster }
import ./layout { Cave, columns }
import ./scene { Scene }
import ./space { cell_center, column_width, column_x, noise, row_height, row_y }
import ./wording { gate_name, gate_need }
import ./words { Letter }

pub fn paint_gate(pen: Pen, cave: Cave, scene: Scene) {
  width = column_x(cave.gate.width)
  pen.save()
  pen.translate(column_x(cave.gate_left), row_y(cave.shelf))
  match cave.gate.kind {
    :gap => paint_ruler(pen, cave.gate.width)
    :current => {
      paint_current(pen, width, scene.time)
      paint_ruler(pen, cave.gate.width)
    }
    :shell(letter) => {
      paint_ruler(pen, cave.gate.width)
      paint_shell(pen, width, letter, scene.shell_openings[cave.shelf])
    }
  }

  pen.restore()
}

// A gate has a faint ring for each letter that fits across it.
fn paint_ruler(pen: Pen, width: Int) {
  pen.set_line_dash([5.0, 7.5])
  for column in 0..width {
    ring(
      pen,
      column_x(column) + column_width / 2.0,
      row_height / 2.0,
      20.0,
      "rgb(255 255 255 / 0.5)",
      2.5,
    )
  }

  pen.set_line_dash(List<F64>())
}

fn paint_current(pen: Pen, width: F64, time: F64) {
  (top, bottom) = (-0.35 * row_height, 1.5 * row_height)
  rush = pen.create_linear_gradient(0, top, 0, bottom)
  rush.add_color_stop(0, "rgb(190 255 255 / 0)")
  rush.add_color_stop(0.25, "rgb(190 255 255 / 0.38)")
  rush.add_color_stop(0.7, "rgb(190 255 255 / 0.38)")
  rush.add_color_stop(1, "rgb(190 255 255 / 0)")
  pen.fill_style = rush
  pen.fill_rect(-6, top, width + 12.0, bottom - top)

  streaks = (width / 15.0).to_int_clamped(1, 40)
  for i in 0..streaks {
    x = width * (F64(i) + 0.5) / F64(streaks)
    fall = (time * (0.8 + 0.5 * noise(i, 1)) + noise(i, 2)).floor_mod(1.0)
    y = top + fall * (bottom - top)
    pen.begin_path()
    pen.move_to(x, y - 26.0)
    pen.line_to(x, y + 8.0)
    if i % 3 == 1 {
      pen.move_to(x - 6.0, y + 1.0)
      pen.line_to(x, y + 8.0)
      pen.line_to(x + 6.0, y + 1.0)
    }

    stroke(pen, "rgb(255 255 255 / {0.8 * (fall * pi).sin()})", 2.5)
  }
}

// The shell has two halves, hinged in the rock, which draw back as it opens.
fn paint_shell(pen: Pen, width: F64, letter: Letter, opening: F64) {
  length = width / 2.0 * (1.0 - opening) + 12.0 + 8.0 * opening
  for side in [1.0, -1.0] {
    pen.save()
    pen.translate(width / 2.0 - side * (width / 2.0 + 12.0), row_height / 2.0)
    pen.scale(side, 1)
    paint_valve(pen, length)
    pen.restore()
  }

  pen.global_alpha = 1.0 - opening
  disc(pen, width / 2.0, row_height / 2.0, 29.0, "#b8326b")
  stroke(pen, "#ffe3ec", 4.0)
  write(pen, "{Char(letter)}", width / 2.0, row_height / 2.0, 36.0, "white")
  pen.global_alpha = 1
}

fn paint_valve(pen: Pen, length: F64) {
  // The outer ribs are painted first, so that the inner ones overlap them.
  for rib in [-3, 3, -2, 2, -1, 1, 0] {
    (x, y) = (length * (1.0 - 0.035 * F64(rib * rib)), 13.0 * F64(rib))
    pen.begin_path()
    pen.move_to(0, 0.3 * y - 5.0)
    pen.quadratic_curve_to(0.4 * x, y - 9.0, x - 9.0, y - 9.0)
    pen.arc(x - 9.0, y, 9, -pi / 2.0, pi / 2.0)
    pen.quadratic_curve_to(0.4 * x, y + 9.0, 0, 0.3 * y + 5.0)
    pen.fill_style = if rib % 2 == 0 { "#ffc2d4" } else { "#ff9dbb" }
    pen.fill()
    stroke(pen, "#c2477a", 2.0)
  }
}

// The sign turns green while the fish's word would pass.
pub fn paint_sign(pen: Pen, cave: Cave, word: [Letter]) {
  right = cave.gate_left + cave.gate.width
  is_on_left = cave.gate_left > columns - right
  x = if is_on_left { column_x(cave.gate_left) - 88.0 } else { column_x(right) + 88.0 }
  y = row_y(cave.shelf) + row_height / 2.0 + 1.0
  is_passable = cave.gate.admits(word)

  pen.begin_path()
  pen.round_rect(x - 76.0, y - 29.0, 152, 58, 14)
  pen.fill_style = if is_passable { "#8ff0b8" } else { "#1d1548" }
  pen.fill()
  color = if is_passable { ink } else { "#fff6dc" }
  write(
    pen,
    "{if is_passable { "✓ " } else { "" }}{gate_name(cave.gate)}",
    x,
    y - 13.0,
    17.0,
    color,
  )
  write(pen, gate_need(cave.gate), x, y + 10.0, 23.0, color)
}

// `taken` goes from 0 to 1 as the oyster opens and its pearl floats up and away.
pub fn paint_oyster(pen: Pen, oyster: Oyster, taken: F64, time: F64) {
  center = cell_center(oyster.cell)
  lid = min(taken * 4.0, 1.0)
  pen.save()
  pen.translate(center.x, center.y + row_height / 2.0 - 16.0)
  if taken == 0.0 {
    disc(pen, 0.0, -12.0, 42.0 + 3.0 * (time * 2.5).sin(), "rgb(255 235 255 / 0.2)")
  }

  oval(pen, 0.0, 6.0, 31.0, 14.0, "#a88be0")
  stroke(pen, "#4a2f86", 2.5)
  oval(pen, 0.0, 2.0, 25.0, 7.0, "#4a2f86")
  if taken == 0.0 { disc(pen, 0.0, 0.0, 9.0, "white") }

  pen.begin_path()
  pen.ellipse(0, -5.0 - 3.0 * lid, 31, 38.0 + 6.0 * lid, 0, pi, 2.0 * pi)
  pen.close_path()
  pen.fill_style = if taken == 0.0 { "#e6d6ff" } else { "#8f74cc" }
  pen.fill()
  stroke(pen, "#4a2f86", 2.5)
  if taken == 0.0 {
    write(pen, "{Char(oyster.letter)}", 0.0, -21.0, 26.0, "#4a2f86")
  }

  pen.restore()
}

// This is painted over the fish, which would often hide it.
pub fn paint_rising_pearl(pen: Pen, oyster: Oyster, taken: F64) {
  if not 0.0 < taken < 1.0 { return }
  center = cell_center(oyster.cell)
  y = center.y + 30.0 - 150.0 * taken.sqrt()
  pen.global_alpha = min(3.0 * (1.0 - taken), 1.0)
  disc(pen, center.x, y, 20.0 + 30.0 * taken, "rgb(255 240 255 / 0.35)")
  disc(pen, center.x, y, 16.0, "#f6ecff")
  disc(pen, center.x - 5.0, y - 5.0, 5.0, "white")
  pen.global_alpha = 1
}
