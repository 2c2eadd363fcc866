import test_tabs { BrowserTab, css, open_tab, wait }
import ./rules/samples { twelve_solvents }
import ./rules/shelf { Shelf }
import ./steps { answer }

with test_tabs

// The practice painting, with the other nine common solvents and one trial.
fn open_with_twelve() -> BrowserTab {
  tab = open_tab("/")
  tab.click("Solvents")
  for solvent in twelve_solvents().solvents.values()[3..] {
    tab.click("Add {solvent.name}")
    wait(1s)
  }

  tab.click("Testing")
  answer(tab, "Untouched", "Unchanged")
  wait(1s)
  tab
}

// What stops her from telling the solvents apart, on a screen that has one chart.
fn faults(tab: BrowserTab, shelf: Shelf) -> List<Text> {
  names = shelf.solvents.values().map(solvent => solvent.name)
  (labels, boxes) = (tab.texts(css(".solvent text")), tab.bounding_boxes(css(".solvent text")))
  expect labels.size == names.size and boxes.size == names.size

  keyed = tab.texts(css(".solvent-key li"))
  others = tab.bounding_boxes(css(".solvent circle, .mark, .axes text:not(.title)"))
  chart = tab.bounding_box(css(".triangle"))
  var found = List<Text>()
  for i, box in boxes {
    name = names[i]
    if labels[i] != name and not keyed.has("{labels[i]} {name}") {
      found.push("{name} isn't named")
    }

    if others.any(other => box.overlaps(other)) { found.push("{name} is on a dot or a number") }
    if box.x < chart.x
        or box.y < chart.y
        or box.x + box.width > chart.x + chart.width
        or box.y + box.height > chart.y + chart.height {
      found.push("{name} is cut off")
    }

    for j in 0..i {
      if box.overlaps(boxes[j]) { found.push("{name} is on {names[j]}") }
    }
  }

  found
}

fn faults_everywhere(tab: BrowserTab, shelf: Shelf) -> List<Text> {
  var found = List<Text>()
  for screen in ["Testing", "Solvents", "Report"] {
    tab.click(screen)
    wait(1s)
    found.append(faults(tab, shelf).map(fault => "{screen}: {fault}"))
  }

  tab.set_printing(true)
  found.append(faults(tab, shelf).map(fault => "In print: {fault}"))
  tab.set_printing(false)
  found
}

test "the twelve common solvents can be told apart on every chart, on a phone and in print" {
  set_time_limit(2m)
  tab = open_with_twelve()
  for width in [1366, 360] {
    tab.resize(width, 800)
    expect faults_everywhere(tab, twelve_solvents()) == []
  }
}
