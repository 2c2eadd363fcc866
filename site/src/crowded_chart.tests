import colors
import json
import random { Rng }
import test_tabs { BrowserTab, css, open_tab, wait }
import ./rules/painting { Painting }
import ./rules/samples { harmful, inert, twelve_solvents }
import ./rules/shelf { Shelf }
import ./steps { answer, number, open_file }

with test_tabs

// The practice painting, with the other nine common solvents and one trial.
fn open_with_twelve() -> BrowserTab {
  tab = open_tab("/")
  tab.click("Solvents")
  for solvent in twelve_solvents().solvents.values()[3..] {
    tab.click("Add {solvent.name}")
    wait(1s)
  }

  tab.click("Testing")
  answer(tab, "Untouched", "Unchanged")
  wait(1s)
  tab
}

// What stops her from telling the solvents apart, on a screen that has one chart.
fn faults(tab: BrowserTab, shelf: Shelf) -> List<Text> {
  names = shelf.solvents.values().map(solvent => solvent.name)
  (labels, boxes) = (tab.texts(css(".solvent text")), tab.bounding_boxes(css(".solvent text")))
  expect labels.size == names.size and boxes.size == names.size

  keyed = tab.texts(css(".solvent-key li"))
  expect tab.count(css(".leader")) >= keyed.size
  others = tab.bounding_boxes(css(".solvent circle, .mark, .target .ring, .axes text:not(.title)"))
  chart = tab.bounding_box(css(".triangle"))
  var found = List<Text>()
  for i, box in boxes {
    name = names[i]
    if labels[i] != name and not keyed.has("{labels[i]} {name}") {
      found.push("{name} isn't named")
    }

    if others.any(other => box.overlaps(other)) { found.push("{name} is on a dot or a number") }
    if box.x < chart.x
        or box.y < chart.y
        or box.x + box.width > chart.x + chart.width
        or box.y + box.height > chart.y + chart.height {
      found.push("{name} is cut off")
    }

    for j in 0..i {
      if box.overlaps(boxes[j]) { found.push("{name} is on {names[j]}") }
    }
  }

  found
}

fn faults_everywhere(tab: BrowserTab, shelf: Shelf) -> List<Text> {
  var found = List<Text>()
  for screen in ["Testing", "Solvents", "Report"] {
    tab.click(screen)
    wait(1s)
    found.append(faults(tab, shelf).map(fault => "{screen}: {fault}"))
  }

  tab.set_printing(true)
  found.append(faults(tab, shelf).map(fault => "In print: {fault}"))
  tab.set_printing(false)
  found
}

test "the twelve common solvents can be told apart on every chart, on a phone and in print" {
  set_time_limit(2m)
  tab = open_with_twelve()
  for width in [1366, 360] {
    tab.resize(width, 800)
    expect faults_everywhere(tab, twelve_solvents()) == []
  }
}

test "the fine dots of twelve solvents leave the regions in sight" {
  set_time_limit(2m)
  tab = open_with_twelve()
  for screen in ["Testing", "Solvents", "Report"] {
    tab.click(screen)
    count = (tab.attribute(css(".recipes"), "d") else "").bytes.count(it => it == 'M')
    width = number(tab.attribute(css(".recipes"), "stroke-width"))

    // These solvents span some 470 square points of the triangle, and dots cover under a tenth.
    expect count > 50 and F64(count) * 0.785 * width * width < 47.0
  }
}

const odd_names: List<Text> = [
  "Ethanol",
  "MEK",
  "WWW MMM",
  "lilt",
  "1-Methoxy-2-propanol acetate, technical grade",
  "酢酸エチル",
]

// Solvents that huddle round one place, which may be on an edge, with trials among them.
fn random_painting(edit rng: Rng) -> Painting {
  var painting = Painting("Study", Shelf {})
  (dispersion, spread) = (rng.below(1001), [1, 60, 200, 600][rng.below(4)])
  polar = rng.below(1001 - dispersion)
  for i in 0..2 + rng.below(19) {
    fd = (dispersion + rng.below(spread) - spread / 2).clamp(0, 1000)
    fp = (polar + rng.below(spread) - spread / 2).clamp(0, 1000 - fd)
    name = "{odd_names[rng.below(odd_names.size)]} {i}"
    expect painting.add_solvent(samples.solvent(name, fd, fp, 1000 - fd - fp)) == :saved
  }

  area = painting.add_area("Sky", colors.rgb(136, 170, 221)) else panic("it has no other area")
  recipes = painting.shelf.recipes()
  for i in 0..1 + rng.below(15) {
    blend = recipes[rng.below(recipes.size)]
    expect painting.record(area, if i % 5 == 4 { harmful(blend) } else { inert(blend) }) == :saved
  }

  painting
}

test "any shelf's solvents can be told apart, among any trials" {
  set_time_limit(2m)
  var rng = random.new(each(0..12))
  painting = random_painting(edit rng)
  tab = open_tab("/")
  tab.resize([1366, 360][rng.below(2)], 800)
  tab.set_reduced_motion(true)
  open_file(tab, json.encode(painting))
  expect faults_everywhere(tab, painting.shelf) == []
}
