// Steps and readings that the page tests share.
import test_tabs { BrowserTab, css }

with test_tabs

pub fn answer(tab: BrowserTab, varnish: Str, paint: Str) {
  tab.click(varnish)
  tab.click(paint)
  tab.click("Record this trial")
}

// What the practice jug really does, which ends with 2 Isooctane : 1 Ethanol.
pub fn clear_area(tab: BrowserTab) {
  for varnish in ["Untouched", "Lifted", "Softened"] { answer(tab, varnish, "Unchanged") }
}

pub fn pick_from_menu(tab: BrowserTab, item: Str) {
  tab.click("Paintings")
  tab.click(item)
}

pub fn begin_painting(tab: BrowserTab, title: Str) {
  pick_from_menu(tab, "New painting…")
  tab.type("Title", title)
  tab.click("Save painting")
  tab.click("Testing")
}

pub fn open_file(tab: BrowserTab, contents: [u8]) {
  pick_from_menu(tab, "New painting…")
  tab.add_file("record.json", "application/json", contents)
  tab.type(css("input[type=file]"), "record.json")
}

pub fn add_area(tab: BrowserTab, name: Str) {
  tab.click("Add a color area")
  tab.type("Name", name)
  tab.click("Save area")
}

pub fn text_of(tab: BrowserTab, selector: Str) -> Text { tab.texts(css(selector)).join(" | ") }

pub fn heading(tab: BrowserTab) -> Text { text_of(tab, ".next-step h2") }

pub fn recipe_shown(tab: BrowserTab) -> Text { text_of(tab, ".next-step .recipe li") }

pub fn number(text: Text?) -> F64 { text?.to_float() else panic("that's not a number") }
