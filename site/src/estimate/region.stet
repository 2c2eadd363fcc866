// One guess at where a material dissolves: an ellipse on the triangle.
import ./plane { Spot }

pub type Region {
  pub readonly center: Spot,
  pub readonly long_radius: F64,
  pub readonly short_radius: F64,
  pub readonly angle: F64,
  // At an offset of (x, y) from the center, the edge is where xx·x² + 2·xy·x·y + yy·y² is 1.
  xx: F64,
  xy: F64,
  yy: F64,
}

// The angle is that of the long axis, in radians.
pub fn Region.new(center: Spot, long_radius: F64, short_radius: F64, angle: F64) -> Region {
  (sine, cosine) = (angle.sin(), angle.cos())
  (along, across) = (1.0 / (long_radius * long_radius), 1.0 / (short_radius * short_radius))
  Region {
    center,
    long_radius,
    short_radius,
    angle,
    xx: cosine * cosine * along + sine * sine * across,
    xy: sine * cosine * (along - across),
    yy: sine * sine * along + cosine * cosine * across,
  }
}

// Roughly how many points a spot is inside the edge. It's negative outside.
pub fn Region.depth_at(self, spot: Spot) -> F64 {
  (x, y) = (spot.x - @center.x, spot.y - @center.y)
  reach = (@xx * x * x + 2.0 * @xy * x * y + @yy * y * y).sqrt()
  (1.0 - reach) * (@long_radius + @short_radius) / 2.0
}

// Where a level line enters the region and leaves it.
pub fn Region.span_at(self, height: F64) -> (F64, F64)? {
  y = height - @center.y
  discriminant = @xy * @xy * y * y - @xx * (@yy * y * y - 1.0)
  if discriminant <= 0.0 { return none }
  (middle, half) = (@center.x - @xy * y / @xx, discriminant.sqrt() / @xx)
  (middle - half, middle + half)
}

test "a tilted region's spans end on its edge" {
  region = Region(Spot { x: 60.0, y: 20.0 }, 20.0, 10.0, 0.6)
  (left, right) = region.span_at(26.0) else panic("the line misses")
  expect region.depth_at(Spot { x: left, y: 26.0 }).is_near(0.0, 1e-9)
  expect region.depth_at(Spot { x: right, y: 26.0 }).is_near(0.0, 1e-9)
  expect (left + right) / 2.0 > 60.0
  expect region.depth_at(region.center) == 15.0
  expect region.span_at(40.0) is none
}
