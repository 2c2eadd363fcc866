import test_tabs { css, open_tab }
import ./steps {
  add_area, answer, begin_harbor, begin_painting, delete_painting, heading, open_file, open_harbor,
  pick_from_menu, save_to_a_file, text_of,
}

with test_tabs

test "her own painting starts with no areas, and none of the practice solvents" {
  tab = open_tab("/")
  begin_painting(tab, " Harbor at Dusk ")
  expect text_of(tab, ".painting-menu") == "Harbor at Dusk"
  expect tab.is_visible("Begin with one color") and tab.count(css(".picture")) == 0
  add_area(tab, "Sky")
  expect heading(tab) == "No solvents on hand"
}

test "the page opens on the painting and the area where it was left" {
  tab = open_tab("/")
  begin_harbor(tab)
  add_area(tab, "Sea")
  tab.reload()
  expect text_of(tab, ".painting-menu") == "Harbor"
  expect text_of(tab, ".next-step hgroup p") == "Sea"
}

test "a painting can't take another's title, but its own can change case" {
  tab = open_tab("/")
  for title in ["Orchard", "Harbor"] { begin_painting(tab, title) }
  pick_from_menu(tab, "Rename…")
  tab.type("Title", " orchard ")
  tab.click("Save painting")
  expect text_of(tab, "dialog [role=alert]") == "“Orchard” is already on the list."
  tab.type("Title", "HARBOR")
  tab.click("Save painting")
  expect tab.count(css("dialog")) == 0 and text_of(tab, ".painting-menu") == "HARBOR"
}

test "an area needs a name of its own" {
  tab = open_tab("/")
  begin_harbor(tab)
  add_area(tab, "sky ")
  expect tab.is_visible("“Sky” is already on the list.")
  tab.type("Name", "")
  tab.click("Save area")
  expect tab.is_visible("Give it a name.")
  tab.click("Cancel")
  expect text_of(tab, ".choose .name") == "Sky"
}

test "an area can be recolored under its own name, and is removed only after a question" {
  tab = open_tab("/")
  begin_harbor(tab)
  tab.click("Edit Sky")
  tab.type("Color", "#ff8800")
  tab.click("Save area")
  expect tab.attribute(css(".dab"), "style") == "background-color: rgb(255, 136, 0);"

  tab.click("Edit Sky")
  tab.click("Remove area")
  expect tab.count(css(".choose")) == 1
  tab.click("Remove it")
  expect tab.is_visible("Begin with one color") and tab.count(css("dialog")) == 0
}

test "starting the practice over leaves her own paintings alone" {
  tab = open_tab("/")
  answer(tab, "Untouched", "Unchanged")
  begin_painting(tab, "Harbor")
  pick_from_menu(tab, "Rename…")
  tab.type("Title", "Harbor at Dawn")
  tab.click("Save painting")
  pick_from_menu(tab, "Practice painting")
  expect heading(tab) == "Trial 2: try this blend"

  pick_from_menu(tab, "Start the practice over")
  tab.click("Start over")
  expect heading(tab) == "Trial 1: try this blend"
  pick_from_menu(tab, "Harbor at Dawn")
  expect tab.is_visible("Begin with one color")
}

test "a painting that's deleted in another tab takes its half-filled form with it" {
  first = open_tab("/")
  begin_painting(first, "Harbor")
  second = open_tab("/")
  second.click("Add a color area")
  second.type("Name", "Sky")
  delete_painting(first)
  expect text_of(second, ".painting-menu") == "Practice painting"
  expect second.count(css("dialog")) == 0 and second.count(css(".choose")) == 5
}

test "records that can't be read are reported" {
  tab = open_tab("/")
  expect tab.count(css("main .alert")) == 0
  tab.store(:unsent, "studio", "not a record")
  expect tab.has_text(css("main .alert"), "couldn't be read")
}

test "a question that outlives its painting removes nothing from another" {
  first = open_tab("/")
  begin_harbor(first)
  second = open_tab("/")
  second.click("Edit Sky")
  second.click("Remove area")
  delete_painting(first)
  if second.is_visible("Remove it") { second.click("Remove it") }
  expect second.count(css(".choose")) == 5
}

test "a question about a trial that outlives its painting strikes nothing from another" {
  first = open_tab("/")
  answer(first, "Lifted", "Swelled")
  open_file(first, save_to_a_file(first))

  // The practice painting has the very same trial, in the same place.
  second = open_tab("/")
  second.click("Strike trial 1")
  delete_painting(first)
  if second.is_visible("Strike it") { second.click("Strike it") }
  expect text_of(second, ".painting-menu") == "Practice painting"
  expect second.texts(css(".mark.damage")) == ["1"]
}

test "a question that outlives its area doesn't remove the one that took its place" {
  first = open_tab("/")
  begin_harbor(first)
  second = open_tab("/")
  for tab in [second, first] {
    tab.click("Edit Sky")
    tab.click("Remove area")
  }

  first.click("Remove it")
  add_area(first, "Sea")
  if second.is_visible("Remove it") { second.click("Remove it") }
  expect text_of(first, ".choose .name") == "Sea"
}

test "a trial that was entered twice, and is struck in two tabs, stays on record once" {
  first = open_tab("/")
  answer(first, "Lifted", "Swelled")
  first.click("Test a blend of my own")
  for name in ["Isooctane", "Isooctane", "Isooctane", "Acetone"] { first.click("More {name}") }
  answer(first, "Lifted", "Swelled")

  second = open_tab("/")
  for tab in [second, first] { tab.click("Strike trial 1") }
  for tab in [first, second] { tab.click("Strike it") }
  expect text_of(first, ".trial-log tbody tr")
    == "1 4 Isooctane : 1 Acetone 89.4 6.4 4.2 Lifted Swelled"
  expect second.is_visible("Nothing was struck, since the trials changed in another tab.")
}

test "a yes to removing an area with no trials doesn't erase one that was recorded since" {
  first = open_tab("/")
  begin_harbor(first, solvents: ["Acetone"])
  second = open_tab("/")
  second.click("Edit Sky")
  second.click("Remove area")
  expect text_of(second, "dialog").contains("It has 0 trials")
  answer(first, "Lifted", "Swelled")
  second.click("Remove it")
  expect first.texts(css(".mark.damage")) == ["1"]
  expect second.is_visible("Nothing was removed, since the trials changed in another tab.")
}

test "a yes to deleting a painting doesn't erase a trial that was recorded since" {
  first = open_harbor(solvents: ["Isooctane", "Acetone"])

  second = open_tab("/")
  pick_from_menu(first, "Delete…")
  answer(second, "Lifted", "Swelled")
  first.click("Delete it")
  for tab in [first, second] {
    expect text_of(tab, ".painting-menu") == "Harbor" and tab.texts(css(".mark")) == ["1", "2"]
  }

  expect first.is_visible("Nothing was deleted, since the trials changed in another tab.")
  delete_painting(first)
  for tab in [first, second] { expect text_of(tab, ".painting-menu") == "Practice painting" }
}
