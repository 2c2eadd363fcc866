// A conclusion says no more than the trials have shown, and keeps back nothing that they have.
import test_tabs { BrowserTab, css, open_tab }
import ./steps { add_area, answer, begin_painting, heading, recipe_shown, record_own, text_of }

with test_tabs

// Her only other solvent is Acetone, which won't mix with it.
fn open_after_idle_isooctane() -> BrowserTab {
  tab = open_tab("/")
  begin_painting(tab, "Harbor")
  add_area(tab, "Sky")
  for step in ["Add solvents", "Add Isooctane", "Add Acetone", "Edit Acetone"] { tab.click(step) }
  tab.type("Won't mix with", "Iso")
  for step in [css("[role=option]"), "Save solvent", "Go to testing"] { tab.click(step) }
  expect recipe_shown(tab) == "1 part Isooctane"
  answer(tab, "Untouched", "Unchanged")
  tab
}

fn card_and_report(tab: BrowserTab) -> List<Text> {
  card = text_of(tab, ".next-step")
  tab.click("Report")
  report = text_of(tab, ".findings")
  tab.click("Testing")
  [card, report]
}

test "one swab that did nothing doesn't show that the regions lie too close" {
  for words in card_and_report(open_after_idle_isooctane()) {
    expect not words.contains("too close") and not words.contains("Leave the varnish on")
    expect words.contains("Stop: the next step looks too risky")
  }
}

test "that stop says that the risk is only estimated, and another solvent opens a step" {
  tab = open_after_idle_isooctane()
  for words in card_and_report(tab) {
    expect words.contains(
      "No paint has moved here, so that risk is only estimated. Adding a solvent may open a gentler step."
    )
  }

  for step in ["Add solvents", "Add Ethanol", "Go to testing"] { tab.click(step) }
  expect heading(tab) == "Trial 2: try this blend"
}

test "the regions lie too close once paint has moved, and on that color alone, until it's struck" {
  tab = open_after_idle_isooctane()
  for step in ["Test a blend of my own", "Only Acetone"] { tab.click(step) }
  answer(tab, "Lifted", "Swelled")
  expect heading(tab) == "Stop: the regions lie too close"
  expect text_of(tab, ".why")
    == "Whatever you can mix that might lift this varnish is too likely to move the paint too. Leave the varnish on, or consider other solvents or another method."

  add_area(tab, "Sea")
  answer(tab, "Untouched", "Unchanged")
  expect heading(tab) == "Stop: the next step looks too risky"

  for step in ["Sky", "Strike trial 2", "Strike it"] { tab.click(step) }
  expect heading(tab) == "Stop: the next step looks too risky"
}

fn warning_of(trial: Int) -> Text {
  "A milder blend moved paint here, in trial {trial}. Make sure that this one is safe before cleaning with it."
}

test "a recommendation warns that a milder blend moved paint, and names the mildest" {
  tab = open_tab("/")
  record_own(tab, "Softened", 4, ethanol: 1, paint: "Swelled")
  record_own(tab, "Lifted", 1, ethanol: 1)
  expect heading(tab) == "The mildest blend that worked"
  expect recipe_shown(tab) == "1 part Isooctane | 1 part Ethanol"
  for words in card_and_report(tab) { expect words.contains(warning_of(1)) }

  record_own(tab, "Untouched", 9, ethanol: 1, paint: "Swelled")
  expect heading(tab) == "The mildest blend that worked"
  expect recipe_shown(tab) == "1 part Isooctane | 1 part Ethanol"
  for words in card_and_report(tab) { expect words.contains(warning_of(3)) }
}
