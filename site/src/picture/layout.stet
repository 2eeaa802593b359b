// Where things are in the picture, which has its own units and is scaled to fit the screen.
import ../rules/grid { Print, Spot }

pub const width = 1000.0
pub const height = 880.0

// Rows are a little closer than a true hexagon's, as if the field were seen from a hillside.
const column_gap = 106.0
const row_gap = 88.0

pub data Point { x: F64 = 0.0, y: F64 = 0.0 }
pub Point is vector

pub const center = Point { x: width / 2.0, y: 452.0 }

pub fn Point.length(self) -> F64 { (@x * @x + @y * @y).sqrt() }
pub fn Point.angle(self) -> F64 { @y.atan2(@x) }
pub fn Point.toward(self, other: Point, share: F64) -> Point { self + (other - self) * share }

pub fn Point.polar(angle: F64, length: F64) -> Point {
  Point { x: angle.cos(), y: angle.sin() } * length
}

pub fn point_of(spot: Spot) -> Point {
  offset = grid.offsets[spot]
  (column, row) = (F64(offset.column), F64(offset.row))
  center + Point { x: (column + row / 2.0) * column_gap, y: row * row_gap }
}

// The point that's a share of the way along a stride.
pub fn along(print: Print, share: F64) -> Point {
  to = print.to() else panic("prints stay on the field")
  point_of(print.from).toward(point_of(to), share)
}

// Which way a trail leans as it leaves its first spot, stride by stride, for sorting from the west.
pub fn eastness(prints: [Print]) -> List<Int> {
  prints.map(print => 2 * print.heading.columns + print.heading.rows)
}
