// Paints the sky, and the water that everything else is in.
import browser
import ./brush { Pen, disc, oval, stroke }
import ./space { Camera, middle_x, noise, row_y, surface_y }

pub fn paint_water(pen: Pen, camera: Camera, row_count: Int, time: F64) {
  (near, far) = (camera.top_left(), camera.bottom_right())
  depths = pen.create_linear_gradient(0, surface_y, 0, row_y(row_count))
  depths.add_color_stop(0, "#6fe3dc")
  depths.add_color_stop(0.2, "#2bb5cc")
  depths.add_color_stop(0.6, "#1784b5")
  depths.add_color_stop(1, "#135c9c")
  pen.fill_style = depths
  pen.fill_rect(near.x, near.y, far.x - near.x, far.y - near.y)

  paint_sunbeams(pen, row_y(row_count), time)
  paint_plankton(pen, row_y(row_count), time)
  if near.y < row_y(1) {
    paint_shoal(pen, time)
    paint_sky(pen, camera, time)
  }
}

fn paint_sunbeams(pen: Pen, depth: F64, time: F64) {
  light = pen.create_linear_gradient(0, surface_y, 0, depth)
  light.add_color_stop(0, "rgb(255 255 230 / 0.16)")
  light.add_color_stop(1, "rgb(255 255 230 / 0.02)")
  pen.fill_style = light
  pen.begin_path()
  for i in 0..7 {
    x = F64(i) * 190.0 - 20.0 + 26.0 * (time * 0.3 + F64(i) * 2.0).sin()
    width = 26.0 + 50.0 * noise(i, 1)
    pen.move_to(x, surface_y)
    pen.line_to(x + width, surface_y)
    pen.line_to(x + width * 2.0 - depth * 0.3, depth)
    pen.line_to(x - depth * 0.3, depth)
  }

  pen.fill()
}

fn paint_plankton(pen: Pen, depth: F64, time: F64) {
  for i in 0..50 {
    x = 2.0 * middle_x * noise(i, 2) + 12.0 * (time * 0.4 + F64(i)).sin()
    y = (depth * noise(i, 3) - time * (4.0 + 8.0 * noise(i, 4))).floor_mod(depth)
    disc(pen, x, y, 1.2 + 1.8 * noise(i, 5), "rgb(255 255 255 / 0.28)")
  }
}

// Small fish wait in the open sea.
fn paint_shoal(pen: Pen, time: F64) {
  color = "rgb(18 112 150 / 0.45)"
  for i in 0..26 {
    x = (2400.0 * noise(i / 5, 6) + 130.0 * noise(i, 7) + time * 24.0).floor_mod(2400.0) - 800.0
    y = surface_y + 34.0 + 70.0 * noise(i, 8) + 4.0 * (time + F64(i)).sin()
    oval(pen, x, y, 11.0, 4.5, color)
    pen.begin_path()
    pen.move_to(x - 10.0, y)
    pen.line_to(x - 18.0, y - 5.0)
    pen.line_to(x - 18.0, y + 5.0)
    pen.fill()
  }
}

fn paint_sky(pen: Pen, camera: Camera, time: F64) {
  (near, far) = (camera.top_left(), camera.bottom_right())
  top = min(near.y, surface_y) - 30.0
  sky = pen.create_linear_gradient(0, surface_y - 190.0, 0, surface_y)
  sky.add_color_stop(0, "#a9e2f7")
  sky.add_color_stop(1, "#fff3d1")

  pen.save()
  pen.begin_path()
  pen.move_to(near.x - 30.0, top)
  var x = near.x - 30.0
  while x < far.x + 50.0 {
    pen.line_to(x, surface_y + 5.0 * (x / 46.0 + time * 1.3).sin() + 3.0 * (x / 83.0 - time).sin())
    x += 14.0
  }

  pen.line_to(x, top)
  pen.fill_style = sky
  pen.fill()
  stroke(pen, "rgb(255 255 255 / 0.85)", 7.0)
  pen.clip()
  disc(pen, middle_x + 250.0, surface_y - 22.0, 74.0, "rgb(255 226 130 / 0.35)")
  disc(pen, middle_x + 250.0, surface_y - 22.0, 50.0, "#ffd966")
  for i in 0..7 {
    paint_cloud(
      pen,
      (F64(i) * 370.0 + time * 6.0).floor_mod(2590.0) - 900.0,
      surface_y - 48.0 - 36.0 * noise(i, 9),
    )
  }

  pen.restore()
}

fn paint_cloud(pen: Pen, x: F64, y: F64) {
  oval(pen, x, y, 52.0, 11.0, "white")
  disc(pen, x - 12.0, y - 9.0, 17.0, "white")
  disc(pen, x + 14.0, y - 6.0, 13.0, "white")
}
