// Traces the outline of where a field reaches a level, by marching squares.
import ./field { Field, columns, rows }
import ./plane { Spot }

// A column and a row.
type Node = (Int, Int)

// A side of a grid square that the outline crosses: its node inside, and then its node outside.
type Crossing = (Node, Node)

// Each outline is a closed loop. One that's inside another is a hole.
pub fn outlines(chances: Field, level: F64) -> List<List<Spot>> {
  require level > 0.0

  var next = Map<Crossing, Crossing>()
  for row in -1..rows {
    for column in -1..columns { link_square(chances, level, column, row, edit next) }
  }

  var loops = List<List<Spot>>()
  for start in next.keys() {
    var spots = List<Spot>(), crossing = start
    while next.swap_remove(crossing) is some(following) {
      spots.push(position(chances, level, crossing))
      crossing = following
    }

    if not spots.is_empty() { loops.push(spots) }
  }

  loops
}

// Going round a square, each side that leaves the region is joined to the next that comes back in.
fn link_square(
  chances: Field,
  level: F64,
  column: Int,
  row: Int,
  edit next: Map<Crossing, Crossing>,
) {
  corners = [(column, row), (column + 1, row), (column + 1, row + 1), (column, row + 1)]
  is_inside = corners.map(corner => value(chances, corner) >= level)
  for from in 0..4 {
    if not is_inside[from] or is_inside[(from + 1) % 4] { continue }
    var to = from + 2
    while not is_inside[to % 4] { to += 1 }
    next[(corners[from], corners[(from + 1) % 4])] = (corners[to % 4], corners[(to - 1) % 4])
  }
}

// The chance is zero beyond the grid, which closes every outline.
fn value(chances: Field, node: Node) -> F64 {
  (column, row) = node
  if 0 <= column < columns and 0 <= row < rows { chances.value(column, row) } else { 0.0 }
}

fn position(chances: Field, level: F64, crossing: Crossing) -> Spot {
  (inside, outside) = crossing
  (high, low) = (value(chances, inside), value(chances, outside))
  share = (high - level) / (high - low)
  Spot {
    x: field.coordinate(field.between(F64(inside.0), F64(outside.0), share)),
    y: field.coordinate(field.between(F64(inside.1), F64(outside.1), share)),
  }
}
