import ../guide/assessment { assess }
import ../wording

test "following the guide clears four colors, each by its own blend, and stops at the red" {
  var canvas = untouched()
  var endings = List<Text>()
  for subject in Subject.all {
    while assess(canvas, subject.area()).advice is :test(blend) {
      expect canvas.record(subject.area(), subject.layers().swab(canvas.shelf, blend)) == :saved
    }

    endings.push(match assess(canvas, subject.area()).advice {
      :recommend(blend) => wording.recipe(canvas.shelf, blend)
      :stop(:too_close) => "too close"
      else => "something else"
    })
  }

  expect endings == [
    "2 Isooctane : 1 Ethanol",
    "3 Isooctane : 5 Acetone",
    "5 Isooctane : 2 Acetone",
    "too close",
    "1 Isooctane : 1 Ethanol",
  ]
}

test "the jug's blend fails on the red, which is why one color can't clear another" {
  shelf = untouched().shelf
  blend = shelf.recipes().first_where(it => wording.recipe(shelf, it) == "2 Isooctane : 1 Ethanol")
    else panic("that's a recipe")
  expect Subject.jug.layers().swab(shelf, blend).is_clean()
  expect not Subject.cloth.layers().swab(shelf, blend).is_clean()
}
