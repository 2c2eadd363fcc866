// A new painting starts with her own solvents, and never with those from a file.
import test_tabs { BrowserTab, css, open_tab }
import ./steps {
  begin_painting, delete_painting, open_file, pick_from_menu, save_to_a_file, text_of,
}

with test_tabs

fn begin_with(tab: BrowserTab, title: Str, solvents: [Str]) {
  begin_painting(tab, title)
  tab.click("Solvents")
  for name in solvents { tab.click("Add {name}") }
}

fn colleagues_file() -> List<u8> {
  tab = open_tab("/", browser: "colleague")
  begin_with(tab, "Portrait", ["Xylene", "Isopropanol"])
  save_to_a_file(tab)
}

fn solvents_of(tab: BrowserTab) -> Text {
  tab.click("Solvents")
  text_of(tab, ".solvents tbody tr:has(input) > :first-child")
}

test "a painting that's begun after a colleague's file was opened has her own solvents" {
  tab = open_tab("/")
  begin_with(tab, "Harbor", ["White spirit", "Acetone"])
  open_file(tab, colleagues_file())
  begin_painting(tab, "Study")
  expect solvents_of(tab) == "White spirit | Acetone"
}

fn source_named(tab: BrowserTab) -> Text {
  pick_from_menu(tab, "New painting…")
  source = text_of(tab, "dialog .source")
  tab.click("Cancel")
  source
}

test "a file is passed over after a reload too, and even when no other painting is left" {
  tab = open_tab("/")
  begin_with(tab, "Harbor", ["White spirit", "Acetone"])
  open_file(tab, colleagues_file())
  tab.reload()
  expect source_named(tab) == "It starts with a copy of the solvents of “Harbor”."
  begin_painting(tab, "Study")
  expect solvents_of(tab) == "White spirit | Acetone"

  for title in ["Study", "Harbor"] {
    expect source_named(tab).contains(title)
    pick_from_menu(tab, title)
    delete_painting(tab)
  }

  expect source_named(tab) == ""
  begin_painting(tab, "Sketch")
  expect solvents_of(tab) == ""
  pick_from_menu(tab, "Portrait")
  expect solvents_of(tab) == "Xylene | Isopropanol"
}

test "an open form follows what another tab begins, and the form for renaming names no source" {
  first = open_tab("/")
  begin_with(first, "Harbor", ["Acetone"])
  pick_from_menu(first, "Rename…")
  expect first.count(css(".source")) == 0
  first.click("Cancel")

  pick_from_menu(first, "New painting…")
  begin_with(open_tab("/"), "Study", ["Ethanol"])
  expect text_of(first, ".source").contains("“Study”")
  first.type("Title", "Sketch")
  first.click("Save painting")
  expect solvents_of(first) == "Acetone | Ethanol"
}
