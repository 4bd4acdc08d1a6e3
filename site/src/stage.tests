import test_tabs { BrowserTab, TestColor, css, wait }
import ./layout { Cave }
import ./outings { level_at }
import ./player { open_reef, press_each, status, tally, trail }
import ./reef { Cell }
import ./space { Camera, Point, cell_center, column_x, fish_center }

with test_tabs

// With the whole reef in view, each place in it stays at one place on the canvas.
fn zoomed_out() -> BrowserTab {
  tab = open_reef()
  tab.click("Zoom")
  wait(4s)
  tab
}

fn on_canvas(tab: BrowserTab, point: Point) -> Point {
  box = tab.bounding_box(css("canvas"))
  Camera.overview(box.width, box.height, level_at("1").start.reef.rows.size).to_screen(point)
}

fn tap(tab: BrowserTab, point: Point) {
  at = on_canvas(tab, point)
  tab.point_at(css("canvas"), at.x, at.y)
  tab.pointer_down()
  tab.pointer_up()
  wait(2s)
}

fn color(tab: BrowserTab, point: Point) -> TestColor {
  at = on_canvas(tab, point)
  tab.color_at(css("canvas"), at.x, at.y)
}

fn is_cream(color: TestColor) -> Bool { color.r > 240 and color.g > 230 and 200 < color.b < 240 }
fn is_stone(color: TestColor) -> Bool { color.r > color.g and color.b > color.r }

fn gate_center(cave: Cave) -> Point {
  cell_center(Cell { column: cave.gate_left + cave.gate.width / 2, row: cave.shelf })
}

test "the first reef can be played by tapping alone" {
  set_time_limit(120s)
  tab = zoomed_out()
  level = level_at("1")
  tap(tab, gate_center(level.caves[0]))
  expect status(tab) == "PAN is too small to wedge in the current, which takes 4 letters."
  tap(tab, cell_center(level.start.oyster.cell))
  expect status(tab) == "The oyster only opens for a word with T in it."

  tap(tab, cell_center(Cell { column: 10, row: level.start.fish.row }))
  tap(tab, cell_center(level.start.loose[0].cell))
  tap(tab, cell_center(level.start.loose[1].cell))
  expect trail(tab) == "PAN PLAN PLANT" and tally(tab)[2] != "Found"
  tap(tab, cell_center(level.start.oyster.cell))
  expect tally(tab) == ["2", "4", "Found"]

  tap(tab, gate_center(level.caves[1]))
  press_each(tab, "l p")
  tap(tab, Point { x: 300.0, y: -80.0 })
  expect status(tab) == "You've reached the open sea!"
}

test "the fish is painted as wide as its word, and no wider" {
  set_time_limit(120s)
  tab = zoomed_out()
  fish = level_at("1").start.fish
  (left, y) = (fish.left, fish_center(fish).y + 8.0)
  expect is_cream(color(tab, Point { x: column_x(left) + 12.0, y }))
  expect is_cream(color(tab, Point { x: column_x(left + 3) - 12.0, y }))
  expect not is_cream(color(tab, Point { x: column_x(left + 3) + 12.0, y }))

  // Without its N, it keeps its left side and is a column narrower.
  press_each(tab, "n")
  expect is_cream(color(tab, Point { x: column_x(left + 2) - 10.0, y }))
  expect not is_cream(color(tab, Point { x: column_x(left + 3) - 4.0, y: y - 40.0 }))
  expect not is_cream(color(tab, Point { x: column_x(left + 2) + 3.0, y }))
}

test "each gate is painted just as wide as it is" {
  set_time_limit(120s)
  tab = zoomed_out()
  for cave in level_at("1").caves {
    (left, right) = (column_x(cave.gate_left), column_x(cave.gate_left + cave.gate.width))
    y = gate_center(cave).y
    expect not is_stone(color(tab, Point { x: left + 4.0, y }))
    expect not is_stone(color(tab, Point { x: right - 4.0, y }))
    expect is_stone(color(tab, Point { x: left - 9.0, y }))
    expect is_stone(color(tab, Point { x: right + 9.0, y }))
  }
}

test "a sign turns green for a word that passes, and a dropped letter is painted where it fell" {
  set_time_limit(120s)
  tab = zoomed_out()
  cave = level_at("1").caves[0]
  sign = Point { x: column_x(cave.gate_left) - 22.0, y: gate_center(cave).y - 14.0 }
  tile = cell_center(level_at("1").start.loose[0].cell)
  tile_edge = Point { x: tile.x + 17.0, y: tile.y - 6.0 }
  expect color(tab, sign).g < 60 and color(tab, tile_edge).r > 200
  press_each(tab, "l")
  expect color(tab, sign).g > 200 and color(tab, tile_edge).r < 100

  var dive = copy level_at("1").start
  dive.play(:change(:swell(dive.loose[0], 1)))
  dive.play(:change(:shrink(1)))
  dropped = cell_center(dive.loose[1].cell)
  press_each(tab, "l up up")
  expect color(tab, Point { x: dropped.x + 17.0, y: dropped.y + 4.0 }).r > 200
}

test "a press that's dragged or interrupted isn't a tap" {
  set_time_limit(120s)
  tab = zoomed_out()
  letter = on_canvas(tab, cell_center(level_at("1").start.loose[0].cell))
  tab.point_at(css("canvas"), letter.x, letter.y)
  tab.pointer_down()
  tab.point_at(css("canvas"), letter.x, letter.y + 60.0)
  tab.point_at(css("canvas"), letter.x, letter.y)
  tab.pointer_up()
  tab.finger_down(css("canvas"), letter.x, letter.y)
  tab.cancel_touch()
  wait(1s)
  expect trail(tab) == "PAN"

  tab.finger_down(css("canvas"), letter.x, letter.y)
  tab.finger_up()
  wait(1s)
  expect trail(tab) == "PAN PLAN"
}

test "scrolling looks up at the sky, and a move brings the camera back" {
  set_time_limit(120s)
  tab = open_reef()
  wait(4s)
  expect is_stone(tab.color_at(css("canvas"), 5.0, 5.0))
  tab.scroll_by(css("canvas"), 0.0, -2000.0)
  wait(2s)
  expect tab.color_at(css("canvas"), 5.0, 5.0).g > 200
  press_each(tab, "right left")
  expect is_stone(tab.color_at(css("canvas"), 5.0, 5.0))
}

test "on a small phone that's held sideways, the canvas doesn't cut off the fish's belly" {
  set_time_limit(120s)
  tab = open_reef("/?reef=3")
  tab.resize(667, 320)
  wait(4s)
  box = tab.bounding_box(css("canvas"))
  start = level_at("3").start
  camera = Camera.close_up(box.width, box.height, start.reef.rows.size, 0.0)
  x = camera.to_screen(Point { x: column_x(start.fish.left) + 20.0, y: 0.0 }).x
  colors = List.filled_by(20, i => tab.color_at(css("canvas"), x, box.height - 1.0 - 4.0 * F64(i)))
  expect colors.any(it => is_cream(it)) and not is_cream(colors[0])
}

test "dragging down looks up at the sky" {
  set_time_limit(120s)
  tab = open_reef()
  wait(4s)
  tab.finger_down(css("canvas"), 60.0, 100.0)
  tab.finger_move(css("canvas"), 60.0, 600.0)
  tab.finger_up()
  wait(2s)
  expect tab.color_at(css("canvas"), 5.0, 5.0).g > 200
}

test "Undo stops a swim that's under way" {
  set_time_limit(120s)
  tab = zoomed_out()
  press_each(tab, "l")
  far = on_canvas(tab, cell_center(level_at("1").start.loose[1].cell))
  tab.point_at(css("canvas"), far.x, far.y)
  tab.pointer_down()
  tab.pointer_up()
  tab.press("backspace")
  wait(2s)
  expect trail(tab) == "PAN" and tab.is_disabled("Restart")
}
