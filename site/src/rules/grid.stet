// The snowfield is a hexagon of spots, each with up to six neighbors.

pub const radius = 4
pub const spot_count = 61

// Spots are numbered row by row, from the north-west corner.
pub type Spot = Int where 0 <= it < spot_count

pub const middle: Spot = 30

// The headings go clockwise. Columns lean, so that south-east stays in the same one.
pub table Heading | columns: Int | rows: Int {
  east            | 1            | 0
  south_east      | 0            | 1
  south_west      | -1           | 1
  west            | -1           | 0
  north_west      | 0            | -1
  north_east      | 1            | -1
}

pub fn Heading.opposite(self) -> Heading { Heading.all[(Int(self) + 3) % 6] }

// How far a spot is from the middle of the field.
pub data Offset { column: Int, row: Int }

fn Offset.length(self) -> Int { (@column.abs() + @row.abs() + (@column + @row).abs()) / 2 }

pub const offsets: List<Offset> = list_offsets()

fn list_offsets() -> List<Offset> {
  var found = List<Offset>()
  for row in -radius..=radius {
    for column in -radius..=radius {
      offset = Offset { column, row }
      if offset.length() <= radius { found.push(offset) }
    }
  }

  found
}

pub fn spot_at(column: Int, row: Int) -> Spot? { Spot.of(try offsets.find(Offset { column, row })) }

const neighbors: List<Spot?> = offsets.flat_map(offset => Heading.all.map(heading => {
  spot_at(offset.column + heading.columns, offset.row + heading.rows)
}))

// This is none at the edge of the field.
pub fn neighbor(spot: Spot, heading: Heading) -> Spot? { neighbors[spot * 6 + Int(heading)] }

// The fewest strides between two spots.
pub fn distance(from: Spot, to: Spot) -> Int {
  (a, b) = (offsets[from], offsets[to])
  Offset { column: a.column - b.column, row: a.row - b.row }.length()
}

pub fn corner(heading: Heading) -> Spot {
  spot_at(heading.columns * radius, heading.rows * radius) else panic("a corner is on the field")
}

// The footprint of one stride, from a spot toward a neighbor. It doesn't say who made it, or when.
pub data Print { from: Spot, heading: Heading }

pub const print_count = spot_count * 6

pub fn Print.to(self) -> Spot? { neighbor(@from, @heading) }
pub fn Print.index(self) -> Int { @from * 6 + Int(@heading) }

// The stride that reaches `spot` on this heading.
pub fn print_into(spot: Spot, heading: Heading) -> Print? {
  Print { from: try neighbor(spot, heading.opposite()), heading }
}

const are_neighbors_mutual: Bool = List.filled_by(print_count, i => i).all(index => {
  to = neighbors[index] else return true
  neighbors[to * 6 + (index + 3) % 6] == Spot.of(index / 6)
})

pub proof fn a_print_is_found_from_its_end(print: Print, end: Spot) {
  require print.to() == end
  claim print_into(end, print.heading) == print

  prove are_neighbors_mutual
}
