// Paints the rock, and what grows on it. The shapes are worked out once for each reef.
import browser
import math { pi, tau }
import ./brush { Pen, add_smooth_loop, stroke }
import ./layout { columns }
import ./outline { is_rock, rock_loops, side_margin }
import ./reef { Cell, Reef }
import ./space { Camera, Point, cell_center, column_width, noise, row_height, row_y }

const coral_colors = ["#ff7f9c", "#ffa45c", "#b98cff", "#5fe0b7"]

pub type Scenery {
  rock: Path2D,
  strata: Path2D,
  pebbles: Path2D,

  // These two have a path for each of the coral colors.
  corals: List<Path2D>,
  encrusting: List<Path2D>,

  weed_roots: List<Point>,
  depth: F64,
}

pub fn Scenery.of(reef: Reef) -> Scenery {
  var scenery = Scenery {
    rock: Path2D(),
    strata: Path2D(),
    pebbles: Path2D(),
    corals: coral_colors.map(_ => Path2D()),
    encrusting: coral_colors.map(_ => Path2D()),
    weed_roots: [],
    depth: row_y(reef.rows.size),
  }

  for points in rock_loops(reef) { add_smooth_loop(scenery.rock, points) }
  for row in 0..reef.rows.size + 2 {
    if row % 2 == 0 { add_stratum(scenery.strata, row) }
    for column in -side_margin / 2..columns + side_margin / 2 {
      if is_rock(reef, column, row) { scenery.decorate(reef, Cell { column, row }) }
    }
  }

  scenery
}

fn Scenery.decorate(edit self, reef: Reef, cell: Cell) {
  seed = cell.column * 37 + cell.row * 101
  center = cell_center(cell)
  spot = Point {
    x: center.x + 26.0 * (noise(seed, 1) - 0.5),
    y: center.y + 30.0 * (noise(seed, 2) - 0.5),
  }

  color = (noise(seed, 3) * 4.0).to_int_clamped(0, 3)

  kind = noise(seed, 4)
  if kind < 0.25 { add_cluster(@pebbles, spot, seed, 6.0) }
  if 0.9 < kind < 0.96 { add_cluster(@encrusting[color], spot, seed, 4.5) }
  if kind > 0.96 { add_starfish(@encrusting[color], spot, seed) }

  // Only a floor that runs on to both sides has room for something to grow.
  is_floor = not is_rock(reef, cell.column, cell.row - 1)
    and is_rock(reef, cell.column - 1, cell.row)
    and is_rock(reef, cell.column + 1, cell.row)
  if not is_floor { return }
  root = Point { x: spot.x, y: center.y - row_height / 2.0 + 10.0 }
  growth = noise(seed, 5)
  if growth < 0.42 {
    add_branch(@corals[color], root, -pi / 2.0, 17.0 + 16.0 * growth, 3, seed)
  }

  if growth > 0.68 { @weed_roots.push(root) }
}

fn add_stratum(path: Path2D, row: Int) {
  count = side_margin
  edge = List.filled_by(2 * count, i => {
    step = if i < count { i } else { 2 * count - 1 - i }
    below = if i < count { 0.0 } else { 70.0 }
    x = column_width * F64(3 * step - side_margin)
    Point { x, y: row_y(row) + below + 44.0 * noise(step, row) + 30.0 * noise(i, row + 1) }
  })

  add_smooth_loop(path, edge)
}

fn add_oval(path: Path2D, at: Point, radius_x: F64, radius_y: F64) {
  path.move_to(at.x + radius_x, at.y)
  path.ellipse(at.x, at.y, radius_x, radius_y, 0, 0, tau)
}

fn add_cluster(path: Path2D, at: Point, seed: Int, size: F64) {
  for i in 0..3 {
    angle = tau * (F64(i) / 3.0 + noise(seed, 6))
    radius = size * (0.5 + 0.7 * noise(seed, 7 + i))
    add_oval(
      path,
      Point { x: at.x + 9.0 * angle.cos(), y: at.y + 9.0 * angle.sin() },
      radius,
      radius * 0.85,
    )
  }
}

fn add_starfish(path: Path2D, at: Point, seed: Int) {
  points = List.filled_by(10, i => {
    angle = tau * (F64(i) / 10.0 + noise(seed, 6))
    radius = if i % 2 == 0 { 21.0 } else { 4.0 }
    Point { x: at.x + radius * angle.cos(), y: at.y + radius * angle.sin() }
  })

  add_smooth_loop(path, points)
}

fn add_branch(path: Path2D, from: Point, angle: F64, length: F64, forks: Int, seed: Int) {
  to = Point { x: from.x + length * angle.cos(), y: from.y + length * angle.sin() }
  path.move_to(from.x, from.y)
  path.line_to(to.x, to.y)
  if forks == 1 { return }
  for side in [-1, 1] {
    turn = F64(side) * (0.35 + 0.4 * noise(seed, side))
    add_branch(
      path,
      to,
      angle + turn,
      length * (0.6 + 0.3 * noise(seed, side + 3)),
      forks - 1,
      seed + side * forks,
    )
  }
}

// The plants and the rock's shadow go behind the fish and its letters.
pub fn Scenery.paint_plants(self, pen: Pen, camera: Camera, time: F64) {
  pen.line_width = 16
  pen.stroke_style = "rgb(10 30 80 / 0.14)"
  pen.stroke(@rock)
  pen.line_width = 7
  for i, color in coral_colors {
    pen.stroke_style = color
    pen.stroke(@corals[i])
  }

  (near, far) = (camera.top_left(), camera.bottom_right())
  pen.begin_path()
  for i, root in @weed_roots {
    if near.x - column_width < root.x < far.x + column_width
        and near.y < root.y < far.y + row_height {
      add_weed(pen, root, i, time)
    }
  }

  stroke(pen, "#2fc39a", 5.0)
}

fn add_weed(pen: Pen, root: Point, seed: Int, time: F64) {
  for blade in -1..=1 {
    height = 44.0 + 40.0 * noise(seed, blade)
    x = root.x + 7.0 * F64(blade)
    sway = 9.0 * (time * 1.2 + F64(seed + blade)).sin()
    pen.move_to(x, root.y)
    pen.bezier_curve_to(
      x - sway,
      root.y - height * 0.4,
      x + sway,
      root.y - height * 0.7,
      x + sway * 0.4 + 6.0 * F64(blade),
      root.y - height,
    )
  }
}

pub fn Scenery.paint_rock(self, pen: Pen) {
  // The rock is painted in sand, and then again a little lower, which leaves sand on its tops.
  pen.fill_style = "#f3d9a4"
  pen.fill(@rock, :nonzero)
  pen.save()
  pen.clip(@rock, :nonzero)
  pen.translate(0, 11)
  stone = pen.create_linear_gradient(0, 0, 0, @depth)
  stone.add_color_stop(0, "#6a4796")
  stone.add_color_stop(1, "#2c2260")
  pen.fill_style = stone
  pen.fill(@rock, :nonzero)
  pen.clip(@rock, :nonzero)
  pen.line_width = 16
  pen.stroke_style = "rgb(190 150 255 / 0.16)"
  pen.stroke(@rock)

  pen.fill_style = "rgb(20 10 60 / 0.13)"
  pen.fill(@strata, :nonzero)
  pen.fill_style = "rgb(220 190 255 / 0.11)"
  pen.fill(@pebbles, :nonzero)
  pen.global_alpha = 0.7
  for i, color in coral_colors {
    pen.fill_style = color
    pen.fill(@encrusting[i], :nonzero)
  }

  pen.restore()
  pen.line_width = 2
  pen.stroke_style = "rgb(35 25 74 / 0.7)"
  pen.stroke(@rock)
}
