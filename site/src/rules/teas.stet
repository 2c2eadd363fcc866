// Places on the Teas triangle, where three solubility values that add up to 100 fix a point.
import json { Json }
import ./measures

// The rules count in whole tenths of a point, so that no comparison depends on a float's rounding.
pub const whole = 1000

pub type Tenths = Int where 0 <= it <= whole

pub data Point { dispersion: Tenths, polar: Tenths, hydrogen: Tenths }
pub Point is Json

// Published tables round each value by itself, so a row may be a point away from 100.
const rounding_allowance = 10

// Takes Teas fractions, in tenths, just as they're given. It's none unless they add up to 100.
pub fn from_fractions(dispersion: Int, polar: Int, hydrogen: Int) -> Point? {
  point = Point {
    dispersion: try Tenths.of(dispersion),
    polar: try Tenths.of(polar),
    hydrogen: try Tenths.of(hydrogen),
  }

  if point.is_on_triangle() { point } else { none }
}

// Turns Hansen parameters, in tenths, into each one's share of their total.
pub fn from_hansen(dispersion: Tenths, polar: Tenths, hydrogen: Tenths) -> Point? {
  total: Int = dispersion + polar + hydrogen
  if total == 0 { return none }
  from_fractions(
    divide_rounding(dispersion * whole, total),
    divide_rounding(polar * whole, total),
    divide_rounding(hydrogen * whole, total),
  )
}

pub fn divide_rounding(amount: Int, count: Int) -> Int {
  require amount >= 0 and count > 0
  claim result == measures.average(amount, count)
  claim 2 * (result * count - amount) <= count and 2 * (amount - result * count) <= count

  (2 * amount + count) / (2 * count)
}

pub fn Point.is_on_triangle(self) -> Bool {
  (@dispersion + @polar + @hydrogen - whole).abs() <= rounding_allowance
}

pub fn Point.in_points(self) -> (F64, F64, F64) {
  (F64(@dispersion) / 10.0, F64(@polar) / 10.0, F64(@hydrogen) / 10.0)
}

// Distances are measured on a triangle whose side is 100 points, and `tenths` is one of them.
pub fn Point.is_within(self, tenths: Tenths, other: Point) -> Bool {
  claim result == measures.are_within(tenths, measures.at(self), measures.at(other))
  claim if self == other { result }

  twice_squared_distance(self, other) <= 2 * tenths * tenths
}

// This one is in points, and is for showing.
pub fn Point.distance_to(self, other: Point) -> F64 {
  (F64(twice_squared_distance(self, other)) / 2.0).sqrt() / 10.0
}

fn twice_squared_distance(a: Point, b: Point) -> Int {
  dispersion: Int = a.dispersion - b.dispersion
  polar: Int = a.polar - b.polar
  hydrogen: Int = a.hydrogen - b.hydrogen
  dispersion * dispersion + polar * polar + hydrogen * hydrogen
}
