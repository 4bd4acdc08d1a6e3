// Small shapes that all the painters use.
import browser
import math { tau }
import ./space { Point }

pub type Pen = CanvasRenderingContext2D

pub const ink = "#23194a"

fn font(size: F64) -> Text {
  "800 {size}px ui-rounded, 'Arial Rounded MT Bold', Nunito, 'Trebuchet MS', system-ui, sans-serif"
}

pub fn oval(pen: Pen, x: F64, y: F64, radius_x: F64, radius_y: F64, color: Str) {
  pen.fill_style = color
  pen.begin_path()
  pen.ellipse(x, y, radius_x, radius_y, 0, 0, tau)
  pen.fill()
}

pub fn disc(pen: Pen, x: F64, y: F64, radius: F64, color: Str) {
  oval(pen, x, y, radius, radius, color)
}

pub fn ring(pen: Pen, x: F64, y: F64, radius: F64, color: Str, width: F64) {
  pen.begin_path()
  pen.arc(x, y, radius, 0, tau)
  stroke(pen, color, width)
}

pub fn stroke(pen: Pen, color: Str, width: F64) {
  pen.stroke_style = color
  pen.line_width = width
  pen.stroke()
}

pub fn write(pen: Pen, text: Str, x: F64, y: F64, size: F64, color: Str) {
  pen.font = font(size)
  pen.text_align = :center
  pen.text_baseline = :alphabetic
  pen.fill_style = color

  // This centers capitals, which the :middle baseline leaves too high in most fonts.
  pen.fill_text(text, x, y + 0.35 * size)
}

// Adds a closed curve that rounds off each corner of a polygon.
pub fn add_smooth_loop(path: Path2D, points: [Point]) {
  last = points.last() else return
  start = last.toward(points[0], 0.5)
  path.move_to(start.x, start.y)
  for i, corner in points {
    end = corner.toward(points[(i + 1) % points.size], 0.5)
    path.quadratic_curve_to(corner.x, corner.y, end.x, end.y)
  }

  path.close_path()
}
