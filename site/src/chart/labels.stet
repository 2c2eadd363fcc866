// Finds room for each solvent's name beside its dot.
import ../estimate/plane { Spot }
import ./geometry

pub const font_size = 2.3

data Box { middle: Spot, half_width: F64, half_height: F64 }

fn Box.overlaps(self, other: Box) -> Bool {
  (@middle.x - other.middle.x).abs() < @half_width + other.half_width
    and (@middle.y - other.middle.y).abs() < @half_height + other.half_height
}

// The middle of each name: on the first side of its dot where it's in sight and covers the least.
// `size` scales the dots and the names, which shrink as the chart is zoomed in.
pub fn place(dots: [(Spot, Text)], size: F64) -> List<Spot> {
  var taken = dots.map(((dot, _)) => Box { middle: dot, half_width: size, half_height: size })
  var middles = List<Spot>()
  for (dot, name) in dots {
    choices = around(dot, name, size)
    best = choices.min_by(box => (not is_in_sight(box), taken.count(other => box.overlaps(other))))
      else panic("there are always choices")
    middles.push(best.middle)
    taken.push(best)
  }

  middles
}

// Left comes first, since trials gather to the right of the strong solvents.
fn around(dot: Spot, name: Str, size: F64) -> List<Box> {
  half_width = F64(name.char_count()) * font_size * size * 0.28
  half_height = font_size * size * 0.55
  (across, down) = (half_width + 1.6 * size, half_height + 1.4 * size)
  offsets = if dot.x < 75.0 {
    [(-across, 0.0), (0.0, -down), (0.0, down), (across, 0.0), (-across, -down), (across, -down)]
  } else {
    [(0.0, down), (0.0, -down), (across, 0.0), (-across, 0.0), (-across, -down), (across, -down)]
  }

  offsets.map(((x, y)) => Box {
    middle: Spot { x: dot.x + x, y: dot.y + y },
    half_width,
    half_height,
  })
}

fn is_in_sight(box: Box) -> Bool {
  box.middle.x - box.half_width >= geometry.left
    and box.middle.x + box.half_width <= geometry.left + geometry.width
}

test "the names of two neighbors go to different sides" {
  dots: List<(Spot, Text)> = [
    (Spot { x: 50.0, y: 70.0 }, "Ethanol"),
    (Spot { x: 54.0, y: 70.0 }, "Isopropanol"),
  ]
  middles = place(dots, 1.0)
  expect middles[0].x < 50.0 and middles[0].y == 70.0
  expect middles[1].x == 54.0 and middles[1].y < 70.0
}

test "a long name in the corner stays inside the drawing" {
  expect place([(Spot { x: 100.0, y: 86.6 }, "2,2,4-Trimethylpentane")], 1.0)[0].x < 90.0
}
