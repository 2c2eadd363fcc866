import ../rules/samples { acetone, inert, isooctane, mix, solvent, three_solvents, twelve_solvents }
import ../rules/shelf { Solvent }

fn shelf_of(solvents: [Solvent]) -> Shelf {
  var shelf = Shelf {}
  for i, item in solvents { shelf.solvents[i + 1] = item }
  shelf
}

test "the names of two neighbors go to different sides" {
  shelf = shelf_of([solvent("Ethanol", 400, 200, 400), solvent("Isopropanol", 440, 200, 360)])
  [first, second] = place(shelf, [], none, 1.0) else panic("there are two")
  expect first.number is none and second.number is none
  expect first.box.middle.x < first.dot.x and first.box.middle.y == first.dot.y
  expect second.box.middle.x > second.dot.x and second.box.middle.y == second.dot.y
}

test "a long name in the corner stays inside the drawing" {
  label = place(shelf_of([solvent("2,2,4-Trimethylpentane", 1000, 0, 0)]), [], none, 1.0)[0]
  expect label.number is none and label.box.middle.x + label.box.half_width <= 108.0
}

test "the name in the corner slides along to clear the first trial, at every size" {
  first = inert(mix([(isooctane, 4), (acetone, 1)]))
  expect place(three_solvents(), [first], none, each(1.0, 1.25, 1.35)).all(it => it.number is none)
}

test "no number stands right beside another solvent's name" {
  placed = place(twelve_solvents(), [], none, each(1.0, 1.25, 1.35))
  for numbered in placed.filter(it => it.number is not none) {
    reach = Box { ..numbered.box, half_width: numbered.box.half_width + font_size }
    expect placed.all(it => it.number is not none or not it.box.overlaps(reach))
  }
}

test "two solvents in one place are numbered, since a name could be taken for either" {
  var shelf = three_solvents()
  shelf.solvents[4] = solvent("Propanone", 470, 320, 210)
  expect place(shelf, [], none, 1.0).map(it => it.number) == [none, some(2), none, some(4)]
}

test "zooming in makes room for all twelve names" {
  expect place(twelve_solvents(), [], none, 1.0).any(it => it.number is not none)
  expect place(twelve_solvents(), [], none, 0.35).all(it => it.number is none)
}
