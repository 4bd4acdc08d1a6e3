// Traces the edge of a reef's rock, as bumpy loops that a curve can be drawn through.
import ./layout { columns }
import ./reef { Cell, Reef, sea_row }
import ./space { Point, column_x, noise, row_y }

// The rock is drawn this many cells past the grid, which is enough to fill a wide window.
pub const side_margin = 80
const bottom_margin = 10

pub fn is_rock(reef: Reef, column: Int, row: Int) -> Bool {
  -side_margin <= column < columns + side_margin
    and sea_row < row < reef.rows.size + bottom_margin
    and reef.at(column, row) == :rock
}

pub fn rock_loops(reef: Reef) -> List<List<Point>> {
  var edges = rock_edges(reef), loops = List<List<Point>>()
  while edges.pop() is some(first) {
    var points = bumpy(first), last = first
    while edges.find_last_where(edge => edge.from == last.to) is some(i) {
      last = edges.remove(i)
      points.extend(bumpy(last))
    }

    loops.push(points)
  }

  loops
}

// An edge joins the top left corners of two cells, and runs clockwise around the rock.
data Edge { from: Cell, to: Cell }

fn rock_edges(reef: Reef) -> List<Edge> {
  var edges = List<Edge>()
  for row in 0..reef.rows.size + bottom_margin {
    for column in -side_margin..columns + side_margin {
      if not is_rock(reef, column, row) { continue }
      corners =
        [(0, 0), (1, 0), (1, 1), (0, 1)].map(((x, y)) => Cell { column: column + x, row: row + y })
      for side, (x, y) in [(0, -1), (1, 0), (0, 1), (-1, 0)] {
        if not is_rock(reef, column + x, row + y) {
          edges.push(Edge { from: corners[side], to: corners[(side + 1) % 4] })
        }
      }
    }
  }

  edges
}

// The bumps only go into the rock, so that a gap never looks narrower than it is.
fn bumpy(edge: Edge) -> List<Point> {
  from = Point { x: column_x(edge.from.column), y: row_y(edge.from.row) }
  to = Point { x: column_x(edge.to.column), y: row_y(edge.to.row) }
  inward_x = F64(edge.from.row - edge.to.row)
  inward_y = F64(edge.to.column - edge.from.column)

  // Walls are smoother than floors and ceilings, since a fish has to look wedged between them.
  roughness = if inward_y == 0.0 { 5.0 } else if inward_y > 0.0 { 7.0 } else { 16.0 }
  middle = from.toward(to, 0.5)
  depth = roughness * noise(edge.from.column + edge.to.column, edge.from.row + edge.to.row)
  [from, Point { x: middle.x + inward_x * depth, y: middle.y + inward_y * depth }]
}
