// A form holds a copy of what it edits, and another tab may change the original meanwhile.
import test_tabs { BrowserTab, css, open_tab }
import ./steps { begin_harbor, saved }

with test_tabs

table Edit          | screen: Str | form: Str      | save: Str {
  solvent_name      | "Solvents"  | "Edit Acetone" | "Save solvent"
  solvent_values    | "Solvents"  | "Edit Acetone" | "Save solvent"
  its_own_list      | "Solvents"  | "Edit Acetone" | "Save solvent"
  its_partners_list | "Solvents"  | "Edit Ethanol" | "Save solvent"
  area_name         | "Testing"   | "Edit Sky"     | "Save area"
  area_color        | "Testing"   | "Edit Sky"     | "Save area"
}

fn make(tab: BrowserTab, change: Edit) {
  match change {
    :solvent_name | :area_name => tab.type("Name", "Renamed")
    :solvent_values => tab.type("Dispersion, fd", "47.5")
    :its_own_list | :its_partners_list => {
      tab.type("Won't mix with", "e")
      tab.click(css("[role=option]"))
    }
    :area_color => tab.type("Color", "#ff8800")
  }

  tab.click(change.save)
}

test "whatever another tab has edited, a form that was opened before that can't undo it" {
  change = each(Edit.all)
  late = open_tab("/")
  begin_harbor(late, solvents: ["Acetone", "Ethanol"])
  late.click(change.screen)
  late.click(if change.screen == "Solvents" { "Edit Acetone" } else { "Edit Sky" })

  other = open_tab("/")
  before = saved(other)
  for step in [change.screen, change.form] { other.click(step) }
  make(other, change)
  after = saved(other)
  expect after != before

  late.click(change.save)
  expect saved(late) == after
  expect late.has_text(css("dialog [role=alert]"), "changed in another tab")
}
