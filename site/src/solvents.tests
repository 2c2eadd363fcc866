import test_tabs { BrowserTab, css, open_tab }
import ./steps {
  answer, begin_harbor, begin_painting, clear_area, fill_in, heading, keep_apart, pick_from_menu,
  recipe_shown, shelf_rows, text_of,
}

with test_tabs

fn open_shelf() -> BrowserTab {
  tab = open_tab("/")
  tab.click("Solvents")
  tab
}

test "a first painting opens on its empty shelf, and a later one inherits that shelf" {
  tab = open_tab("/")
  pick_from_menu(tab, "New painting…")
  tab.type("Title", "Harbor")
  tab.click("Save painting")
  expect tab.is_visible("The shelf is empty. Add the solvents that you have.")
  expect tab.is_disabled("Go to testing")
  tab.click("Add White spirit")
  tab.click("Add a solvent")
  fill_in(tab, "Shellsol A", "88.5", "2", "9.5")
  expect tab.has_text(css("figcaption"), "among 33 blends")

  begin_painting(tab, "Portrait")
  tab.click("Solvents")
  expect shelf_rows(tab) == ["White spirit 90 4 6", "Shellsol A 88.5 2 9.5"]
  expect tab.count("Add White spirit") == 0 and tab.count("Add Acetone") == 1
}

test "values that don't make a place on the triangle are explained" {
  tab = open_shelf()
  tab.click("Add a solvent")
  fill_in(tab, "Toluene", "80", "7", "31")
  expect tab.is_visible("These add up to 118, and Teas fractions add up to 100.")
  for dispersion in ["", "-5", "101"] {
    fill_in(tab, "Toluene", dispersion, "7", "13")
    expect tab.is_visible("Give all three values, each from 0 to 100.")
  }

  fill_in(tab, "acetone", "47", "32", "21")
  expect tab.is_visible("“Acetone” is already on the list.")
  tab.click("Cancel")
  expect shelf_rows(tab).size == 3
}

test "Hansen parameters are turned into Teas fractions" {
  tab = open_shelf()
  tab.click("Add a solvent")
  tab.type("Its values are", "Hansen parameters, in MPa½")
  fill_in(tab, "Toluene", "18", "1.4", "2")

  // Each is divided by their total of 21.4.
  expect shelf_rows(tab)[3] == "Toluene 84.1 6.5 9.3"
}

test "a solvent that runs out leaves the proposals, and withdraws a recommendation" {
  tab = open_tab("/")
  clear_area(tab)
  expect recipe_shown(tab).contains("Ethanol")
  tab.click("Solvents")
  tab.click("Ethanol is on hand")
  tab.click("Go to testing")
  expect heading(tab) == "Trial 4: try this blend"
  expect not recipe_shown(tab).contains("Ethanol")
}

test "if the mildest blend that worked has run out, the conclusion says so" {
  tab = open_tab("/")
  clear_area(tab)
  for step in ["Solvents", "Ethanol is on hand", "Go to testing"] { tab.click(step) }
  answer(tab, "Lifted", "Unchanged")
  while tab.count(css(".answers")) > 0 { answer(tab, "Untouched", "Unchanged") }
  expect heading(tab) == "The mildest blend that worked" and recipe_shown(tab).contains("Acetone")
  expect tab.has_text(css(".why"), "2 Isooctane : 1 Ethanol worked in trial 2")
}

test "solvents that won't mix are kept apart, until that's undone from either of them" {
  tab = open_shelf()
  keep_apart(tab, "Acetone", "Isooctane")
  expect shelf_rows(tab)[0] == "Isooctane won't mix with Acetone 100 0 0"
  tab.click("Go to testing")
  expect not recipe_shown(tab).contains("Acetone")

  tab.click("Solvents")
  tab.click("Edit Isooctane")
  tab.click(css(".chip-remove"))
  tab.click("Save solvent")
  expect shelf_rows(tab)[..2] == ["Isooctane 100 0 0", "Acetone 47 32 21"]
}

test "a solvent that a trial has used can't be removed, and an unused one can" {
  tab = open_tab("/")
  answer(tab, "Lifted", "Swelled")
  tab.click("Solvents")
  tab.click("Edit Acetone")
  tab.click("Remove solvent")
  expect tab.has_text(css("dialog [role=alert]"), "it stays on record")
  tab.click("Cancel")
  tab.click("Edit Ethanol")
  tab.click("Remove solvent")
  expect shelf_rows(tab) == ["Isooctane 100 0 0", "Acetone 47 32 21"]
}

test "when her only solvent does nothing, adding another reopens the area" {
  tab = open_tab("/")
  begin_harbor(tab, solvents: ["White spirit"])
  expect recipe_shown(tab) == "1 part White spirit"
  expect tab.count("Roll a practice swab") == 0
  answer(tab, "Untouched", "Unchanged")
  expect heading(tab) == "Stop: these solvents won't do it"

  tab.click("Add solvents")
  tab.click("Add Isopropanol")
  tab.click("Go to testing")
  expect text_of(tab, ".recipe .name") == "White spirit | Isopropanol"
}

test "a shelf with nothing mild starts from its least risky blend, with a warning" {
  tab = open_shelf()
  tab.click("Isooctane is on hand")
  tab.click("Go to testing")
  expect recipe_shown(tab) == "1 part Ethanol"
  expect text_of(tab, ".chances .paint") == "Moves paint 35%"
  expect tab.has_text(css(".why"), "This is a risky start, but nothing that you can mix is safer.")
}

test "a double click on a common solvent adds only that one" {
  tab = open_shelf()
  tab.resize(1366, 800)

  // The new row pushes the first line of buttons down to where the second was.
  expect tab.bounding_box("Add Isopropanol").y > tab.bounding_box("Add White spirit").y
  tab.double_click("Add Isopropanol")
  expect shelf_rows(tab)[3..] == ["Isopropanol 41 18 41"]
}
