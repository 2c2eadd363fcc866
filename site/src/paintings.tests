// Starting, renaming and switching paintings, and adding and editing their colors.
import test_tabs { css, open_tab }
import ./steps { add_area, answer, begin_harbor, begin_painting, heading, pick_from_menu, text_of }

with test_tabs

test "her own painting starts with no areas, and none of the practice solvents" {
  tab = open_tab("/")
  begin_painting(tab, " Harbor at Dusk ")
  expect text_of(tab, ".painting-menu") == "Harbor at Dusk"
  expect tab.is_visible("Begin with one color") and tab.count(css(".picture")) == 0
  add_area(tab, "Sky")
  expect heading(tab) == "No solvents on hand"
}

test "the page opens on the painting and the area where it was left" {
  tab = open_tab("/")
  begin_harbor(tab)
  add_area(tab, "Sea")
  tab.reload()
  expect text_of(tab, ".painting-menu") == "Harbor"
  expect text_of(tab, ".next-step hgroup p") == "Sea"
}

test "a painting can't take another's title, but its own can change case" {
  tab = open_tab("/")
  for title in ["Orchard", "Harbor"] { begin_painting(tab, title) }
  pick_from_menu(tab, "Rename…")
  tab.type("Title", " orchard ")
  tab.click("Save painting")
  expect text_of(tab, "dialog [role=alert]") == "“Orchard” is already on the list."
  tab.type("Title", "HARBOR")
  tab.click("Save painting")
  expect tab.count(css("dialog")) == 0 and text_of(tab, ".painting-menu") == "HARBOR"
}

test "an area needs a name of its own" {
  tab = open_tab("/")
  begin_harbor(tab)
  add_area(tab, "sky ")
  expect tab.is_visible("“Sky” is already on the list.")
  tab.type("Name", "")
  tab.click("Save area")
  expect tab.is_visible("Give it a name.")
  tab.click("Cancel")
  expect text_of(tab, ".choose .name") == "Sky"
}

test "an area can be recolored under its own name, and is removed only after a question" {
  tab = open_tab("/")
  begin_harbor(tab)
  tab.click("Edit Sky")
  tab.type("Color", "#ff8800")
  tab.click("Save area")
  expect tab.attribute(css(".dab"), "style") == "background-color: rgb(255, 136, 0);"

  tab.click("Edit Sky")
  tab.click("Remove area")
  expect tab.count(css(".choose")) == 1
  tab.click("Remove it")
  expect tab.is_visible("Begin with one color") and tab.count(css("dialog")) == 0
}

test "starting the practice over leaves her own paintings alone" {
  tab = open_tab("/")
  answer(tab, "Untouched", "Unchanged")
  begin_painting(tab, "Harbor")
  pick_from_menu(tab, "Rename…")
  tab.type("Title", "Harbor at Dawn")
  tab.click("Save painting")
  pick_from_menu(tab, "Practice painting")
  expect heading(tab) == "Trial 2: try this blend"

  pick_from_menu(tab, "Start the practice over")
  tab.click("Start over")
  expect heading(tab) == "Trial 1: try this blend"
  pick_from_menu(tab, "Harbor at Dawn")
  expect tab.is_visible("Begin with one color")
}
