// A chance for every spot on the triangle, kept on a square grid that reaches a little past it.
import ./plane { Spot }
import ./region { Region }

pub const columns = 73
pub const rows = 64
const spacing = 1.5
const margin = 4.0

pub type Field { values: List<F64> }

pub fn Field.of(chance_at: fn(Spot) -> F64) -> Field {
  Field { values: List.filled_by(columns * rows, i => chance_at(node_at(i))) }
}

// The share of the weight that covers each spot. The weights have to add up to 1.
pub fn Field.covered_by(regions: [Region], weights: [F64]) -> Field {
  var values = List<F64>()
  for row in 0..rows {
    // Each region raises the row where it enters and lowers it where it leaves.
    var steps = List.filled(columns + 2, 0.0)
    for i, region in regions {
      (left, right) = region.span_at(coordinate(F64(row))) else continue
      add_step(edit steps, left, weights[i])
      add_step(edit steps, right, -weights[i])
    }

    var level = 0.0
    for step in steps[..columns] {
      level += step
      values.push(level.clamp(0.0, 1.0))
    }
  }

  Field { values }
}

// A step that falls between two nodes is shared by them, which keeps an outline smooth.
fn add_step(edit steps: [F64], x: F64, rise: F64) {
  (column, past) = locate(x + spacing / 2.0, columns)
  steps[column] += rise * (1.0 - past)
  steps[column + 1] += rise * past
}

// Pulls the chances around a spot toward `target`, wholly at the spot and less and less beyond it.
pub fn Field.pull(edit self, spot: Spot, target: F64, radius: F64) {
  for i, edit value in @values {
    closeness = 1.0 - node_at(i).distance_to(spot) / radius
    if closeness > 0.0 {
      value = between(value, target, closeness * closeness * (3.0 - 2.0 * closeness))
    }
  }
}

// The field that's this share of the way to another.
pub fn Field.toward(self, other: Field, share: F64) -> Field {
  Field { values: List.filled_by(@values.size, i => between(@values[i], other.values[i], share)) }
}

pub fn Field.at(self, spot: Spot) -> F64 {
  (column, across) = locate(spot.x, columns - 2)
  (row, up) = locate(spot.y, rows - 2)
  between(
    between(@value(column, row), @value(column + 1, row), across),
    between(@value(column, row + 1), @value(column + 1, row + 1), across),
    up,
  )
}

pub fn Field.value(self, column: Int, row: Int) -> F64 { @values[row * columns + column] }

// Where a column or a row lies on the plane.
pub fn coordinate(index: F64) -> F64 { index * spacing - margin }

fn node_at(i: Int) -> Spot {
  Spot { x: coordinate(F64(i % columns)), y: coordinate(F64(i / columns)) }
}

// The column or row at or before a coordinate, and how far on that is toward the next.
fn locate(position: F64, last: Int) -> (Int, F64) {
  exact = ((position + margin) / spacing).clamp(0.0, F64(last))
  (exact.to_int_clamped(0, last), exact - exact.floor())
}

pub fn between(from: F64, to: F64, share: F64) -> F64 { from + (to - from) * share }
