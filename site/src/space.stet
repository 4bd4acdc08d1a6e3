// The picture's own coordinates, and the camera that turns them into the screen's.
import ./layout { columns }
import ./reef { Cell, Fish }

// Rows are taller than columns are wide, which gives a fish room for a face above its word.
pub const column_width = 60.0
pub const row_height = 100.0

pub const middle_x = column_width * F64(columns) / 2.0
pub const surface_y = -0.5 * row_height
const top_y = -1.6 * row_height

pub data Point { x: F64, y: F64 }

pub fn Point.distance(self, other: Point) -> F64 { (@x - other.x).hypot(@y - other.y) }

pub fn Point.toward(self, goal: Point, share: F64) -> Point {
  Point { x: mix(@x, goal.x, share), y: mix(@y, goal.y, share) }
}

pub fn mix(from: F64, to: F64, share: F64) -> F64 { from + (to - from) * share }

// Returns the share of the remaining distance to cover in one frame, whatever the frame rate.
pub fn easing(rate: F64, seconds: F64) -> F64 { 1.0 - (-rate * seconds).exp() }

pub fn column_x(column: Int) -> F64 { F64(column) * column_width }
pub fn row_y(row: Int) -> F64 { F64(row) * row_height }

pub fn cell_center(cell: Cell) -> Point {
  Point { x: column_x(cell.column) + column_width / 2.0, y: row_y(cell.row) + row_height / 2.0 }
}

pub fn cell_at(point: Point) -> Cell {
  Cell {
    column: (point.x / column_width).floor().to_int_clamped(-1000, 1000),
    row: (point.y / row_height).floor().to_int_clamped(-1000, 1000),
  }
}

pub fn fish_center(fish: Fish) -> Point {
  Point {
    x: (column_x(fish.left) + column_x(fish.right())) / 2.0,
    y: row_y(fish.row) + row_height / 2.0,
  }
}

// Returns a number from 0 to 1 that looks random, and is always the same for the same pair.
pub fn noise(a: Int, b: Int) -> F64 {
  ((F64(a) * 12.9898 + F64(b) * 78.233 + 0.7).floor_mod(6.2831).sin() * 43758.5453).floor_mod(1.0)
}

// `width` and `height` are the canvas's size in CSS pixels, and `y` is the depth at its center.
pub data Camera { width: F64, height: F64, scale: F64, y: F64 }

// Returns the view of the reef around depth `y`. It always shows the whole width of the caves.
pub fn Camera.close_up(width: F64, height: F64, row_count: Int, y: F64) -> Camera {
  scale = close_scale(width, height)
  reach = height / scale / 2.0
  lowest = bottom_y(row_count) - reach
  Camera { width, height, scale, y: min(max(y, top_y + reach), lowest) }
}

// This looks up to a row above the fish, since that's where it's going, if the canvas has room.
pub fn Camera.following(width: F64, height: F64, row_count: Int, fish: Fish) -> Camera {
  reach = height / close_scale(width, height) / 2.0
  lead = (reach - row_height).clamp(0.0, row_height)
  Camera.close_up(width, height, row_count, fish_center(fish).y - lead)
}

pub fn Camera.overview(width: F64, height: F64, row_count: Int) -> Camera {
  scale = min(widest_scale(width), height / (bottom_y(row_count) - top_y))
  Camera { width, height, scale, y: (top_y + bottom_y(row_count)) / 2.0 }
}

fn close_scale(width: F64, height: F64) -> F64 {
  min(widest_scale(width), max(height / (8.6 * row_height), 0.5))
}

fn widest_scale(width: F64) -> F64 { width / (column_x(columns) - 1.2 * column_width) }

fn bottom_y(row_count: Int) -> F64 { row_y(row_count) - 0.3 * row_height }

pub fn Camera.toward(self, goal: Camera, share: F64) -> Camera {
  Camera { ..goal, scale: mix(@scale, goal.scale, share), y: mix(@y, goal.y, share) }
}

pub fn Camera.to_world(self, x: F64, y: F64) -> Point {
  Point { x: middle_x + (x - @width / 2.0) / @scale, y: @y + (y - @height / 2.0) / @scale }
}

pub fn Camera.to_screen(self, point: Point) -> Point {
  Point {
    x: @width / 2.0 + (point.x - middle_x) * @scale,
    y: @height / 2.0 + (point.y - @y) * @scale,
  }
}

pub fn Camera.top_left(self) -> Point { @to_world(0.0, 0.0) }
pub fn Camera.bottom_right(self) -> Point { @to_world(@width, @height) }
