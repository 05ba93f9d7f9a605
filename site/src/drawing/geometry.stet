// Where things go in the picture of the grid, whose top left corner is at (0, 0).
import /site/src/rules/grid { Cell, Digit, column_of, row_of, side }

pub const cell_size = 100
pub const grid_size = cell_size * side

// The room round the grid, for the names of the rows and columns.
pub const margin = 26
pub const picture_size = grid_size + 2 * margin

// A drag only enters a cell this near to its center, so that it can pass through a corner without
// picking up the cells on either side.
const drag_radius = 46.0

pub data Point { x: Int, y: Int }

pub fn corner(cell: Cell) -> Point {
  Point { x: column_of(cell) * cell_size, y: row_of(cell) * cell_size }
}

pub fn center(cell: Cell) -> Point { corner(cell).moved(Point { x: 1, y: 1 }, cell_size / 2) }

// Pencil marks sit in two rows of three, low enough to clear a cage's total.
pub fn mark_position(cell: Cell, digit: Digit) -> Point {
  offset = Point { x: 28 + (digit - 1) % 3 * 22, y: 43 + (digit - 1) / 3 * 24 }
  corner(cell).moved(offset, 1)
}

fn Point.moved(self, direction: Point, distance: Int) -> Point {
  Point { x: @x + direction.x * distance, y: @y + direction.y * distance }
}

fn Point.turned_left(self) -> Point { Point { x: @y, y: -@x } }
fn Point.turned_right(self) -> Point { Point { x: -@y, y: @x } }

pub fn points_text(points: [Point]) -> Text { points.map(it => "{it.x},{it.y}").join(" ") }

// The corners of a line that runs just inside the edge of some joined cells. It walks clockwise,
// with the edge on its left. Six cells are too few to surround a hole, so one lap is enough.
pub fn outline(cells: [Cell], inset: Int) -> List<Point> {
  inside = cells.map(center)
  start = (center(cells.min() else return []), Point { x: 1, y: 0 })
  reach = cell_size / 2 - inset
  var here = start.0, heading = start.1, corners = List<Point>()
  loop {
    left = heading.turned_left()
    ahead = here.moved(heading, cell_size)
    if not inside.has(ahead) {
      corners.push(here.moved(left, reach).moved(heading, reach))
      heading = heading.turned_right()
    } else if inside.has(ahead.moved(left, cell_size)) {
      corners.push(ahead.moved(left, reach).moved(heading, -reach))
      (here, heading) = (ahead.moved(left, cell_size), left)
    } else {
      here = ahead
    }

    if (here, heading) == start { return corners }
  }
}

// The cell that a drag has reached, given how far across and down the picture it is, from 0 to 1.
pub fn cell_reached(across: F64, down: F64) -> Cell? {
  x = across * F64(picture_size) - F64(margin)
  y = down * F64(picture_size) - F64(margin)
  grid.all_cells.first_where(cell => {
    (x - F64(center(cell).x)).hypot(y - F64(center(cell).y)) <= drag_radius
  })
}
