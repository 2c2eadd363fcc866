// The triangle as a flat drawing, whose side is 100. Pure hydrogen bonding is at the origin, pure
// dispersion is to its right, and pure polarity is at the top.
import ../rules/teas { Point }

pub const side = 100.0
pub const height = side * (0.75).sqrt()

pub data Spot { x: F64, y: F64 }

// The spot for a dispersion and a polar value, in points. Hydrogen bonding is what's left.
pub fn at(dispersion: F64, polar: F64) -> Spot {
  Spot { x: dispersion + polar / 2.0, y: polar * height / side }
}

pub fn spot_of(point: Point) -> Spot {
  scale = side / F64(point.dispersion + point.polar + point.hydrogen)
  at(F64(point.dispersion) * scale, F64(point.polar) * scale)
}

// The three values at a spot, or none if it's outside the triangle.
pub fn Spot.point(self) -> Point? {
  polar = @y * side / height
  (dispersion_tenths, polar_tenths) = (try to_tenths(@x - polar / 2.0), try to_tenths(polar))
  teas.from_fractions(
    dispersion_tenths,
    polar_tenths,
    teas.whole - dispersion_tenths - polar_tenths,
  )
}

fn to_tenths(points: F64) -> Int? { (points * 10.0).round().to_int() }

pub fn Spot.moved(self, x: F64, y: F64) -> Spot { Spot { x: @x + x, y: @y + y } }

pub fn Spot.distance_to(self, other: Spot) -> F64 { (@x - other.x).hypot(@y - other.y) }

expect spot_of(Point { dispersion: 1000, polar: 0, hydrogen: 0 }) == Spot { x: 100.0, y: 0.0 }
expect spot_of(Point { dispersion: 0, polar: 1000, hydrogen: 0 }) == Spot { x: 50.0, y: height }
expect at(47.0, 32.0).point() == Point { dispersion: 470, polar: 320, hydrogen: 210 }
expect Spot { x: 5.0, y: 40.0 }.point() is none
