// A solvent's new name relabels every trial that has used it, so it needs her yes.
import test_tabs { BrowserTab, css, open_tab }
import ./steps {
  answer, begin_harbor, delete_painting, fill_in, record_own, rename_solvent, saved, shelf_rows,
  strike, text_of,
}

with test_tabs

// Ethanol is in three trials on the jug and one on the lemons, and Acetone is in none.
fn open_after_four_trials() -> BrowserTab {
  tab = open_tab("/")
  tab.click("Lemons")
  record_own(tab, "Softened", 4, ethanol: 1)
  tab.click("White jug")
  for (varnish, parts) in [("Untouched", 5), ("Softened", 4), ("Lifted", 3)] {
    record_own(tab, varnish, parts, ethanol: 1)
  }

  tab.click("Solvents")
  tab
}

fn verdict(tab: BrowserTab) -> Text {
  tab.click("Report")
  text_of(tab, ".verdict.success")
}

test "saving Ethanol as Methanol isn't enough to recommend a blend that was never tested" {
  tab = open_after_four_trials()
  tab.click("Edit Ethanol")
  fill_in(tab, "Methanol", "36", "18", "46")
  expect verdict(open_tab("/")) == "Use 3 Isooctane : 1 Ethanol"
}

fn question(tab: BrowserTab) -> Text { text_of(tab, "dialog[role=alertdialog]") }

test "the question gives both names and every area's trials, and a no leaves the form as it was" {
  tab = open_after_four_trials()
  before = saved(tab)
  tab.click("Edit Ethanol")
  fill_in(tab, "Methanol", "30", "22", "48")
  expect question(tab)
    == "Rename “Ethanol” to “Methanol”? This would relabel 4 trials, over all color areas. Do it only if the name was wrong. A different solvent has to be added as a new one. Cancel Rename it"

  if each(true, false) {
    tab.click(css("[role=alertdialog] button", text: "Cancel"))
  } else {
    tab.press("escape")
  }

  expect question(tab) == "" and saved(tab) == before
  expect ["Name", "Dispersion, fd", "Polar, fp", "H-bonding, fh"].map(it => tab.value(it))
    == ["Methanol", "30", "22", "48"]
  tab.click("Cancel")
  expect shelf_rows(tab)[2] == "Ethanol 36 18 46"
  expect verdict(tab) == "Use 3 Isooctane : 1 Ethanol"
}

test "after a yes, the logs and the recommendation use the new name" {
  tab = open_after_four_trials()
  rename_solvent(tab, "Ethanol", "Ethanol, absolute")
  tab.click("Rename it")
  expect tab.count(css("dialog")) == 0
  expect verdict(tab) == "Use 3 Isooctane : 1 Ethanol, absolute"
  expect tab.texts(css(".trial-log tbody tr > :nth-child(2)"))
    == [5, 4, 3, 4].map(parts => "{parts} Isooctane : 1 Ethanol, absolute")
}

test "a yes saves the whole form" {
  tab = open_after_four_trials()
  tab.click("Edit Ethanol")
  tab.type("Won't mix with", "Ace")
  tab.click(css("[role=option]"))
  fill_in(tab, "Methanol", "30", "22", "48")
  tab.click("Rename it")
  expect shelf_rows(tab)[2] == "Methanol won't mix with Acetone 30 22 48"
}

test "nothing is asked about case, spaces, values or a solvent that no trial has used" {
  tab = open_after_four_trials()
  rename_solvent(tab, "Isooctane", "ISOOCTANE")
  rename_solvent(tab, "Acetone", "Propanone")
  tab.click("Edit Ethanol")
  fill_in(tab, " Ethanol ", "35", "19", "46")
  expect tab.count(css("dialog")) == 0
  expect shelf_rows(tab) == ["ISOOCTANE 100 0 0", "Propanone 47 32 21", "Ethanol 35 19 46"]
}

test "a yes doesn't relabel a trial that was recorded since, until she's asked about that too" {
  tab = open_after_four_trials()
  rename_solvent(tab, "Ethanol", "Methanol")
  other = open_tab("/")
  record_own(other, "Lifted", 2, ethanol: 1)
  tab.click("Rename it")
  expect text_of(tab, "dialog [role=alert]")
    == "Nothing was saved, since the trials that use it changed in another tab."
  expect shelf_rows(tab)[2] == "Ethanol 36 18 46"
  other.click("Report")
  expect other.texts(css(".trial-log tbody tr > :nth-child(2)"))
    == [5, 4, 3, 2, 4].map(parts => "{parts} Isooctane : 1 Ethanol")

  tab.click("Save solvent")
  expect question(tab).contains("relabel 5 trials,")
  tab.click("Rename it")
  expect shelf_rows(tab)[2] == "Methanol 36 18 46"
}

type Meanwhile = strike | correct | run_out | remove_solvent | delete_painting

fn make(tab: BrowserTab, change: Meanwhile) {
  if change is :strike | :remove_solvent { strike(tab, 1) }

  tab.click("Solvents")
  match change {
    :strike => {}
    :correct => {
      tab.click("Edit Isooctane")
      fill_in(tab, "Isooctane", "99", "1", "0")
    }
    :run_out => tab.click("Isooctane is on hand")
    :remove_solvent => for step in ["Edit Isooctane", "Remove solvent"] { tab.click(step) }
    :delete_painting => delete_painting(tab)
  }
}

test "whatever another tab has done to the solvent or its trials, a yes saves nothing and says so" {
  // The practice painting has the very same solvent, in as many trials.
  tab = open_tab("/")
  answer(tab, "Untouched", "Unchanged")
  begin_harbor(tab, solvents: ["Isooctane"])
  answer(tab, "Untouched", "Unchanged")
  tab.click("Solvents")
  rename_solvent(tab, "Isooctane", "Heptane")
  expect question(tab).contains("relabel 1 trial,")

  other = open_tab("/")
  change = each(Meanwhile.all)
  make(other, change)
  after = saved(other)
  tab.click("Rename it")
  expect saved(tab) == after
  expect tab.has_text(css("body"), "Nothing was saved")
}

test "a solvent that was first used while its form was open is asked about" {
  tab = open_tab("/")
  for step in ["Solvents", "Edit Ethanol"] { tab.click(step) }
  record_own(open_tab("/"), "Lifted", 3, ethanol: 1)
  fill_in(tab, "Methanol", "30", "22", "48")
  expect question(tab).contains("relabel 1 trial,")
}
