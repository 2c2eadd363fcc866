// A new painting starts with her own solvents, and never with those from a file.
import test_tabs { BrowserTab, css, open_tab }
import ./steps { begin_painting, open_file, text_of }

with test_tabs

fn begin_with(tab: BrowserTab, title: Str, solvents: [Str]) {
  begin_painting(tab, title)
  tab.click("Solvents")
  for name in solvents { tab.click("Add {name}") }
}

fn colleagues_file() -> List<u8> {
  tab = open_tab("/", browser: "colleague")
  begin_with(tab, "Portrait", ["Xylene", "Isopropanol"])
  for step in ["Report", "Save to a file"] { tab.click(step) }
  tab.downloads()[0].body
}

fn solvents_of(tab: BrowserTab) -> Text {
  tab.click("Solvents")
  text_of(tab, ".solvents tbody tr:has(input) > :first-child")
}

test "a painting that's begun after a colleague's file was opened has her own solvents" {
  tab = open_tab("/")
  begin_with(tab, "Harbor", ["White spirit", "Acetone"])
  open_file(tab, colleagues_file())
  begin_painting(tab, "Study")
  expect solvents_of(tab) == "White spirit | Acetone"
}
