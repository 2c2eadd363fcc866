// Turns places on the triangle into the coordinates and paths of its drawing, where y runs down.
import ../estimate/contour
import ../estimate/field { Field }
import ../estimate/plane { Spot }
import ../rules/teas { Point }

// The drawing's view box, which leaves room round the triangle for its axes.
pub const left = -8.0
pub const top = -5.0
pub const width = 116.0
pub const height = 102.0

pub fn flip(spot: Spot) -> Spot { Spot { x: spot.x, y: plane.height - spot.y } }

pub fn drawn(place: Point) -> Spot { flip(plane.spot_of(place)) }

pub fn drawn_at(dispersion: F64, polar: F64) -> Spot { flip(plane.at(dispersion, polar)) }

// The place that's these shares of the way across and down the drawing.
pub fn place_under(across: F64, down: F64) -> Point? {
  flip(Spot { x: left + across * width, y: top + down * height }).point()
}

pub fn shares_of(place: Point) -> (F64, F64) {
  spot = drawn(place)
  ((spot.x - left) / width, (spot.y - top) / height)
}

pub fn pair(spot: Spot) -> Text { "{spot.x.to_fixed(2)} {spot.y.to_fixed(2)}" }

pub fn line(from: Spot, to: Spot) -> Text { "M{pair(from)}L{pair(to)}" }

pub fn triangle() -> Text {
  "{line(drawn_at(0.0, 0.0), drawn_at(100.0, 0.0))}L{pair(drawn_at(0.0, 100.0))}Z"
}

// A line for every ten points of each of the three values.
pub fn grid() -> Text {
  var path = ""
  for step in 1..10 {
    value = F64(step * 10)
    rest = 100.0 - value
    path += line(drawn_at(value, 0.0), drawn_at(value, rest))
    path += line(drawn_at(0.0, value), drawn_at(rest, value))
    path += line(drawn_at(rest, 0.0), drawn_at(0.0, rest))
  }

  path
}

// The numbers along the three sides, and the middle of each.
pub fn ticks() -> List<(Int, Spot)> {
  [20, 40, 60, 80].flat_map(value => {
    (share, rest) = (F64(value), F64(100 - value))
    [
      (value, drawn_at(share, 0.0).moved(0.0, 2.9)),
      (value, drawn_at(rest, share).moved(2.8, -0.7)),
      (value, drawn_at(0.0, rest).moved(-2.8, -0.7)),
    ]
  })
}

const dot_spacing = 1.5

// With round caps, each of these empty strokes is a dot.
pub fn dots(places: [Point]) -> Text {
  thinned(places.map(drawn)).map(spot => "M{pair(spot)}h0").join("")
}

// Thousands of dots would hide the regions. So each cell of a grid keeps its first one that's clear
// of those in the cells around it.
fn thinned(spots: [Spot]) -> List<Spot> {
  var kept = Map<(Int, Int), Spot>()
  for spot in spots {
    (column, row) = (cell_of(spot.x), cell_of(spot.y))
    is_crowded = kept.has((column, row)) or [-1, 0, 1].any(across => [-1, 0, 1].any(down => {
      kept.get((column + across, row + down)) is some(other)
        and other.distance_to(spot) < dot_spacing
    }))

    if not is_crowded { kept[(column, row)] = spot }
  }

  kept.values()
}

fn cell_of(coordinate: F64) -> Int { (coordinate / dot_spacing).floor().to_int_clamped() }

// Curves from the middle of each side of an outline to the middle of the next, to round it off.
pub fn outline(chances: Field, level: F64) -> Text {
  var path = ""
  for ring in contour.outlines(chances, level) {
    path += "M{pair(halfway(ring[ring.size - 1], ring[0]))}"
    for i, spot in ring {
      path += "Q{pair(flip(spot))} {pair(halfway(spot, ring[(i + 1) % ring.size]))}"
    }

    path += "Z"
  }

  path
}

fn halfway(a: Spot, b: Spot) -> Spot { flip(Spot { x: (a.x + b.x) / 2.0, y: (a.y + b.y) / 2.0 }) }

expect triangle() == "M0.00 86.60L100.00 86.60L50.00 0.00Z"
expect dots([Point { dispersion: 470, polar: 320, hydrogen: 210 }]) == "M63.00 58.89h0"
