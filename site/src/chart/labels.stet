// Finds room for a label for each solvent: its name beside its dot, or else its number in a key.
import math { pi }
import ../estimate/plane { Spot }
import ../rules/blend { Blend }
import ../rules/shelf { Shelf }
import ../rules/trial { Trial }
import ./geometry { drawn }

pub const font_size = 2.3

// A number counts from 1 along the shelf, so it's the same on every chart.
pub data Label { dot: Spot, name: Text, number: Int?, box: Box }

pub data Box { middle: Spot, half_width: F64, half_height: F64 }

fn square(middle: Spot, half_side: F64) -> Box {
  Box { middle, half_width: half_side, half_height: half_side }
}

fn Box.overlaps(self, other: Box) -> Bool {
  (@middle.x - other.middle.x).abs() < @half_width + other.half_width
    and (@middle.y - other.middle.y).abs() < @half_height + other.half_height
}

fn Box.nearest_to(self, spot: Spot) -> Spot {
  Spot {
    x: spot.x.clamp(@middle.x - @half_width, @middle.x + @half_width),
    y: spot.y.clamp(@middle.y - @half_height, @middle.y + @half_height),
  }
}

fn Box.distance_to(self, spot: Spot) -> F64 { @nearest_to(spot).distance_to(spot) }

// The far end of the line from its dot, which is none if the label is right beside that.
pub fn Label.line_end(self, size: F64) -> Spot? {
  if @box.distance_to(@dot) > 1.5 * size { @box.nearest_to(@dot) } else { none }
}

// `size` scales the dots, the trials' marks and the labels, which shrink as the chart is zoomed in.
pub fn place(shelf: Shelf, trials: [Trial], blend: Blend?, size: F64) -> List<Label> {
  solvents = shelf.solvents.values()
  dots = solvents.map(solvent => drawn(solvent.place))
  var marks = dots.map(dot => square(dot, size))
    + trials.map(trial => mark_of(shelf, trial, size))
    + geometry.ticks().map(((_, spot)) => square(spot, 2.1))
  if blend is some(ringed) {
    marks.push(square(drawn(shelf.place_of(ringed)), 2.75 * size))
  }

  // Every solvent gets room for a number first, so that no name can crowd another's number out.
  var labels = List<Label>(), taken = copy marks
  for i, dot in dots {
    box = room_for_number(dot, i + 1, size, taken, dots)
    labels.push(Label { dot, name: solvents[i].name, number: i + 1, box })
    taken.push(box)
  }

  for i, dot in dots {
    others = (labels[..i] + labels[i + 1..]).map(it => it.kept_from_names(size))
    box = beside(dot, solvents[i].name, size)
        .first_where(it => is_free(it, marks) and is_free(it, others) and belongs_to(it, i, dots))
      else continue
    (labels[i].number, labels[i].box) = (none, box)
  }

  labels
}

// A number right before another solvent's name would read as that one's.
fn Label.kept_from_names(self, size: F64) -> Box {
  if @number is none { @box } else { Box { ..@box, half_width: @box.half_width + 2.5 * size } }
}

fn mark_of(shelf: Shelf, trial: Trial, size: F64) -> Box {
  square(drawn(shelf.place_of(trial.blend)), size * if trial.moved_paint() { 2.3 } else { 1.75 })
}

// A number goes as far out as it has to. It keeps away from every dot, so that only its line says
// which is meant.
fn room_for_number(dot: Spot, number: Int, size: F64, taken: [Box], dots: [Spot]) -> Box {
  shape = box_round("{number}", dot, size)
  for ring in 3..100 {
    (radius, steps) = (F64(ring) * 1.3 * size, 4 * ring)
    for step in 0..steps {
      angle = 2.0 * pi * F64(step) / F64(steps)
      box = Box { ..shape, middle: dot.moved(-radius * angle.sin(), radius * angle.cos()) }
      if is_free(box, taken) and dots.all(it => box.distance_to(it) > 2.4 * size) { return box }
    }
  }

  // Only a shelf of hundreds can fill the whole drawing.
  shape
}

// Left comes first, since trials gather to the right of the strong solvents. The wider gap clears a
// mark or a ring on the dot itself.
fn beside(dot: Spot, name: Str, size: F64) -> List<Box> {
  shape = box_round(name, dot, size)
  [1.3, 2.9].flat_map(gap => {
    (across, down) = (shape.half_width + gap * size, shape.half_height + gap * size)
    offsets = if dot.x < 75.0 {
      [(-across, 0.0), (0.0, -down), (0.0, down), (across, 0.0), (-across, -down), (across, -down)]
    } else {
      [(0.0, down), (0.0, -down), (across, 0.0), (-across, 0.0), (-across, -down), (across, -down)]
    }

    offsets.map(((x, y)) => slid_into_sight(Box { ..shape, middle: dot.moved(x, y) }))
  })
}

fn slid_into_sight(box: Box) -> Box {
  center = geometry.left + geometry.width / 2.0
  slack = max(0.0, geometry.width / 2.0 - box.half_width - 0.1)
  Box {
    ..box,
    middle: Spot { ..box.middle, x: box.middle.x.clamp(center - slack, center + slack) },
  }
}

// A name is read as the nearest dot's, so every other dot has to be clearly farther from it.
fn belongs_to(box: Box, own: Int, dots: [Spot]) -> Bool {
  reach = 1.5 * box.distance_to(dots[own])
  dots.count(dot => box.distance_to(dot) < reach) == 1
}

fn is_free(box: Box, taken: [Box]) -> Bool {
  is_in_sight(box) and not taken.any(other => box.overlaps(other))
}

fn is_in_sight(box: Box) -> Bool {
  box.middle.x - box.half_width >= geometry.left
    and box.middle.x + box.half_width <= geometry.left + geometry.width
    and box.middle.y - box.half_height >= geometry.top
    and box.middle.y + box.half_height <= geometry.top + geometry.height
}

fn box_round(text: Str, middle: Spot, size: F64) -> Box {
  em = font_size * size
  Box { middle, half_width: width_of(text, size) / 2.0 + 0.15 * em, half_height: 0.7 * em }
}

// Text is drawn at just this width, so that it fits its box whatever font the browser has.
pub fn width_of(text: Str, size: F64) -> F64 {
  var ems = 0.0
  for letter in text.chars { ems += ems_of(letter) }
  ems * font_size * size
}

fn ems_of(letter: Char) -> F64 {
  match letter {
    ' ' | ',' | '-' | '.' | '(' | ')' | 'I' | 'f' | 'i' | 'j' | 'l' | 'r' | 't' => 0.32
    'M' | 'W' | 'm' | 'w' => 0.87
    'A'..='Z' => 0.7
    else => if letter < '⺀' { 0.58 } else { 1.0 }  // Chinese and Japanese letters are square.
  }
}
