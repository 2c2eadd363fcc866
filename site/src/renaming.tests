// A solvent's new name relabels every trial that has used it, so it needs her yes.
import test_tabs { BrowserTab, css, open_tab }
import ./steps { fill_in, record_own, text_of }

with test_tabs

// Ethanol is in three trials on the jug and one on the lemons, and Acetone is in none.
fn open_after_four_trials() -> BrowserTab {
  tab = open_tab("/")
  tab.click("Lemons")
  record_own(tab, "Softened", 4, ethanol: 1)
  tab.click("White jug")
  for (varnish, parts) in [("Untouched", 5), ("Softened", 4), ("Lifted", 3)] {
    record_own(tab, varnish, parts, ethanol: 1)
  }

  tab.click("Solvents")
  tab
}

fn verdict(tab: BrowserTab) -> Text {
  tab.click("Report")
  text_of(tab, ".verdict.success")
}

test "saving Ethanol as Methanol isn't enough to recommend a blend that was never tested" {
  tab = open_after_four_trials()
  tab.click("Edit Ethanol")
  fill_in(tab, "Methanol", "36", "18", "46")
  expect verdict(open_tab("/")) == "Use 3 Isooctane : 1 Ethanol"
}
