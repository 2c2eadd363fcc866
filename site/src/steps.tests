// Steps and readings that the page tests share.
import test_tabs { BrowserTab, css, open_tab }
import ./rules/record
import ./rules/samples { Log, painting_of }

with test_tabs

pub fn answer(tab: BrowserTab, varnish: Str, paint: Str) {
  tab.click(varnish)
  tab.click(paint)
  tab.click("Record this trial")
}

// Puts a blend of her own on the card, from a shelf of Isooctane, Acetone and Ethanol.
pub fn set_out(tab: BrowserTab, isooctane: Int, ethanol: Int = 0) {
  tab.click("Test a blend of my own")
  for (name, wanted) in [("Isooctane", isooctane), ("Ethanol", ethanol), ("Acetone", 0)] {
    count = text_of(tab, "[aria-label='Parts of {name}']").to_int() else panic("it's a count")
    for _ in count..wanted { tab.click("More {name}") }
    for _ in wanted..count { tab.click("Less {name}") }
  }
}

pub fn record_own(
  tab: BrowserTab,
  varnish: Str,
  isooctane: Int,
  ethanol: Int = 0,
  paint: Str = "Unchanged",
) {
  set_out(tab, isooctane, ethanol: ethanol)
  answer(tab, varnish, paint)
}

// What the practice jug really does, which ends with 2 Isooctane : 1 Ethanol.
pub fn clear_area(tab: BrowserTab) {
  for varnish in ["Untouched", "Lifted", "Softened"] { answer(tab, varnish, "Unchanged") }
}

pub fn pick_from_menu(tab: BrowserTab, item: Str) {
  tab.click("Paintings")
  tab.click(item)
}

pub fn begin_painting(tab: BrowserTab, title: Str) {
  pick_from_menu(tab, "New painting…")
  tab.type("Title", title)
  tab.click("Save painting")
  tab.click("Testing")
}

// A painting of her own, whose one color is Sky. It has no trial yet.
pub fn begin_harbor(tab: BrowserTab, solvents: [Str] = []) {
  begin_painting(tab, "Harbor")
  add_area(tab, "Sky")
  if solvents.is_empty() { return }
  tab.click("Add solvents")
  for name in solvents { tab.click("Add {name}") }
  tab.click("Go to testing")
}

// That painting, with one trial on it.
pub fn open_harbor(solvents: [Str] = ["Isooctane"]) -> BrowserTab {
  tab = open_tab("/")
  begin_harbor(tab, solvents: solvents)
  answer(tab, "Untouched", "Unchanged")
  tab
}

pub fn delete_painting(tab: BrowserTab) {
  pick_from_menu(tab, "Delete…")
  tab.click("Delete it")
}

// It leaves the tab on the Report.
pub fn save_to_a_file(tab: BrowserTab) -> ignorable List<u8> {
  for step in ["Report", "Save to a file"] { tab.click(step) }
  tab.downloads().last()?.body else panic("it has just saved one")
}

pub fn open_file(tab: BrowserTab, contents: [u8]) {
  pick_from_menu(tab, "New painting…")
  tab.add_file("record.json", "application/json", contents)
  tab.type(css("input[type=file]"), "record.json")
}

// A painting with just these colors, and a shelf of Isooctane, Acetone and Ethanol.
pub fn open_colors(logs: [Log], settled: [Str] = []) -> BrowserTab {
  tab = open_tab("/")
  open_file(tab, record.write(painting_of(logs)))
  tab.click("Testing")
  for name in settled { settle_on(tab, name) }
  tab
}

pub fn open_report(logs: [Log], settled: [Str] = []) -> BrowserTab {
  tab = open_colors(logs, settled: settled)
  tab.click("Report")
  tab
}

pub fn settle_on(tab: BrowserTab, name: Str) {
  tab.click(name)
  tab.click(css(".settle"))
}

pub fn strike(tab: BrowserTab, number: Int) {
  tab.click("Strike trial {number}")
  tab.click("Strike it")
}

pub fn add_area(tab: BrowserTab, name: Str) {
  tab.click("Add a color area")
  tab.type("Name", name)
  tab.click("Save area")
}

// Fills in the form for a solvent, and saves it.
pub fn fill_in(tab: BrowserTab, name: Str, dispersion: Str, polar: Str, hydrogen: Str) {
  tab.type("Name", name)
  for i, value in [dispersion, polar, hydrogen] {
    tab.type(css(".three label:nth-child({i + 1}) input"), value)
  }

  tab.click("Save solvent")
}

pub fn rename_solvent(tab: BrowserTab, from: Str, to: Str) {
  tab.click("Edit {from}")
  tab.type("Name", to)
  tab.click("Save solvent")
}

pub fn keep_apart(tab: BrowserTab, solvent: Str, other: Str) {
  tab.click("Edit {solvent}")
  tab.type("Won't mix with", other.first_bytes(3))
  tab.click(css("[role=option]", text: other))
  tab.click("Save solvent")
}

pub fn give_size(tab: BrowserTab, typed: Str) {
  tab.type("Jar size", typed)
  tab.press("enter")
}

pub fn text_of(tab: BrowserTab, selector: Str) -> Text { tab.texts(css(selector)).join(" | ") }

pub fn heading(tab: BrowserTab) -> Text { text_of(tab, ".next-step h2") }

pub fn recipe_shown(tab: BrowserTab) -> Text { text_of(tab, ".next-step .recipe li") }

// The parts of each solvent in her own blend.
pub fn parts(tab: BrowserTab) -> Text { text_of(tab, ".mixer output") }

pub fn shelf_rows(tab: BrowserTab) -> List<Text> { tab.texts(css(".solvents tbody tr")) }

pub fn plan_lines(tab: BrowserTab) -> List<Text> { tab.texts(css(".plan :is(h4, p, .amounts li)")) }

pub fn amounts(tab: BrowserTab) -> Text { text_of(tab, ".amounts li") }

// The warnings at the top of every screen.
pub fn storage_warnings(tab: BrowserTab) -> Text { text_of(tab, "main > [role=alert]") }

pub fn has_no_alert(tab: BrowserTab) -> Bool { text_of(tab, "[role=alert]") == "" }

// The text that the browser holds for all of the paintings.
pub fn saved(tab: BrowserTab) -> Text? { tab.stored(:unsent, "studio") }

pub fn number(text: Text?) -> F64 { text?.to_float() else panic("that's not a number") }
