test "a cell's center is in that cell, on any screen" (column: i8, row: i8, width: u8, height: u8) {
  cell = Cell { column, row }
  camera = Camera.close_up(300.0 + 8.0 * F64(width), 200.0 + 4.0 * F64(height), 15, 400.0)
  on_screen = camera.to_screen(cell_center(cell))
  expect cell_at(camera.to_world(on_screen.x, on_screen.y)) == cell
}

test "a close-up shows the caves from wall to wall, and the row that it's aimed at" {
  (width, height) = each((390.0, 520.0), (980.0, 660.0), (2200.0, 1200.0), (560.0, 240.0))
  row = each(0, 9, 19)
  camera = Camera.close_up(width, height, 21, row_y(row) + row_height / 2.0)
  expect camera.top_left().x < column_x(1) and camera.bottom_right().x > column_x(columns - 1)
  expect camera.top_left().y < row_y(row) and camera.bottom_right().y > row_y(row + 1)
}

test "the overview shows everything from the surface to the deepest floor" {
  camera = Camera.overview(each(390.0, 980.0), each(300.0, 900.0), 21)
  expect camera.top_left().y < surface_y and camera.bottom_right().y > row_y(20)
}

// A row is never drawn less than 50 pixels tall to make it fit, so a canvas needs more than that.
type Width = Int where 200 <= it <= 4000
type Height = Int where 51 <= it <= 2400
type RowCount = Int where 5 <= it <= 22

test "the camera that follows the fish shows all of its row, on any canvas" (
  width: Width,
  height: Height,
  row_count: RowCount,
) {
  for row in 0..row_count - 1 {
    fish = Fish { word: "PAN".bytes, left: 1, row }
    camera = Camera.following(F64(width), F64(height), row_count, fish)
    expect camera.top_left().x < column_x(1) and camera.bottom_right().x > column_x(columns - 1)
    expect camera.top_left().y < row_y(row) and camera.bottom_right().y > row_y(row + 1)
  }
}
