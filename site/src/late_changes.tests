// A question or a form can stay open while another tab changes what it's about. Whichever it is,
// a late yes erases none of that tab's trials, and a late save undoes none of its edits.
// Relabeling trials, settling and the jar size have rules of their own, and are tested with those.
import test_tabs { BrowserTab, css, open_tab }
import ./rules/samples { clean, color, jug, ratio }
import ./steps {
  add_area, answer, begin_harbor, begin_painting, delete_painting, keep_apart, open_colors,
  open_file, open_harbor, pick_from_menu, recipe_shown, save_to_a_file, saved, strike, text_of,
}

with test_tabs

fn says_why(tab: BrowserTab) -> Bool { tab.has_text(css("body"), "changed in another tab") }

table Question     | steps: [Str]                             | yes: Str     | refusal: Str {
  strike           | ["Strike trial 1"]                       | "Strike it"  | "Nothing was struck"
  remove_area      | ["Edit Jug", "Remove area"]              | "Remove it"  | "Nothing was removed"
  delete_painting  | ["Paintings", "Delete…"]                 | "Delete it"  | "Nothing was deleted"
  restart_practice | ["Paintings", "Start the practice over"] | "Start over" | "It wasn't started over"
}

type TrialChange = record | strike | replace | on_another_color | on_a_new_color

fn record_one(tab: BrowserTab) {
  tab.click("Test a blend of my own")
  answer(tab, "Lifted", "Swelled")
}

test "a yes erases nothing if the trials that it would erase have changed, and she can ask again" {
  set_time_limit(2m)
  (question, change) = (each(Question.all), each(TrialChange.all))
  if question is :strike | :remove_area and change is :on_another_color | :on_a_new_color { return }
  if question == :restart_practice and change == :on_a_new_color { return }

  asking =
    open_colors([color("Jug", [clean(ratio(3, 1)), clean(ratio(2, 1))]), color("Lemons", [])])
  if question == :restart_practice {
    pick_from_menu(asking, "Practice painting")
    for _ in 0..2 { record_one(asking) }
  }

  other = open_tab("/")
  for step in question.steps { asking.click(step) }
  match change {
    :strike | :replace => strike(other, 1)
    :on_another_color => other.click("Lemons")
    :on_a_new_color => add_area(other, "Sea")
    :record => {}
  }

  if change != :strike { record_one(other) }
  after = saved(other)
  asking.click(question.yes)
  expect saved(asking) == after
  expect asking.is_visible("{question.refusal}, since the trials changed in another tab.")
  expect asking.count(css("dialog")) == 0

  for step in question.steps + [question.yes] { asking.click(step) }
  expect saved(asking) != after
}

test "a yes still counts after a change that leaves its trials as they were" {
  question = each(Question.all)
  asking = open_colors([jug()])
  if question == :restart_practice { pick_from_menu(asking, "Practice painting") }
  other = open_tab("/")
  for step in question.steps { asking.click(step) }
  for step in ["Solvents", "Add Xylene"] { other.click(step) }
  after = saved(other)
  asking.click(question.yes)
  expect saved(asking) != after and not says_why(asking)
}

test "a trial that was entered twice, and is struck in two tabs, stays on record once" {
  first = open_tab("/")
  answer(first, "Lifted", "Swelled")
  first.click("Test a blend of my own")
  for name in ["Isooctane", "Isooctane", "Isooctane", "Acetone"] { first.click("More {name}") }
  answer(first, "Lifted", "Swelled")

  second = open_tab("/")
  for tab in [second, first] { tab.click("Strike trial 1") }
  for tab in [first, second] { tab.click("Strike it") }
  expect text_of(first, ".trial-log tbody tr")
    == "1 4 Isooctane : 1 Acetone 89.4 6.4 4.2 Lifted Swelled"
  expect second.is_visible("Nothing was struck, since the trials changed in another tab.")
}

test "a yes to removing an area with no trials doesn't erase one that was recorded since" {
  first = open_tab("/")
  begin_harbor(first, solvents: ["Acetone"])
  second = open_tab("/")
  second.click("Edit Sky")
  second.click("Remove area")
  expect text_of(second, "dialog").contains("It has 0 trials")
  answer(first, "Lifted", "Swelled")
  second.click("Remove it")
  expect first.texts(css(".mark.damage")) == ["1"]
  expect second.is_visible("Nothing was removed, since the trials changed in another tab.")
}

test "a yes to deleting a painting doesn't erase a trial that was recorded since" {
  first = open_harbor(solvents: ["Isooctane", "Acetone"])

  second = open_tab("/")
  pick_from_menu(first, "Delete…")
  answer(second, "Lifted", "Swelled")
  first.click("Delete it")
  for tab in [first, second] {
    expect text_of(tab, ".painting-menu") == "Harbor" and tab.texts(css(".mark")) == ["1", "2"]
  }

  expect first.is_visible("Nothing was deleted, since the trials changed in another tab.")
  delete_painting(first)
  for tab in [first, second] { expect text_of(tab, ".painting-menu") == "Practice painting" }
}

test "a question that outlives its area doesn't remove the one that took its place" {
  first = open_tab("/")
  begin_harbor(first)
  second = open_tab("/")
  for tab in [second, first] {
    tab.click("Edit Sky")
    tab.click("Remove area")
  }

  first.click("Remove it")
  add_area(first, "Sea")
  if second.is_visible("Remove it") { second.click("Remove it") }
  expect text_of(first, ".choose .name") == "Sea"
}

test "a yes to giving up unreadable records doesn't erase others that were set aside since" {
  tab = open_tab("/")
  tab.store(:unsent, "studio.unread", "earlier trials")
  tab.click("Give them up…")
  tab.store(:unsent, "studio.unread", "later trials")
  tab.click("Erase them")
  expect tab.stored(:unsent, "studio.unread") == "later trials"
  expect tab.is_visible("Nothing was erased, since those records changed in another tab.")
}

table Field    | steps: [Str]                 | label: Str {
  title        | ["Paintings", "Rename…"]     | "Title"
  area_name    | ["Edit Jug"]                 | "Name"
  solvent_name | ["Solvents", "Edit Acetone"] | "Name"
  jar_size     | ["Report"]                   | "Jar size"
}

test "whatever she was typing, a late save doesn't undo what another tab has put there" {
  field = each(Field.all)
  (late, other) = (open_colors([jug()]), open_tab("/"))
  for (tab, typed) in [(late, "40"), (other, "250")] {
    for step in field.steps { tab.click(step) }
    tab.type(field.label, typed)
  }

  before = saved(other)
  other.press("enter")
  after = saved(other)
  expect after != before
  late.press("enter")
  expect saved(late) == after
  expect says_why(late)

  if late.is_visible("Cancel") { late.click("Cancel") }
  for step in field.steps {
    late.click(if step.starts_with("Edit") { "Edit 250" } else { step })
  }

  expect late.value(field.label) == "250"
  late.type(field.label, "40")
  late.press("enter")
  expect saved(late) != after and not says_why(late)
}

// The forms for a solvent and an area have more fields than a name.
table Edit          | screen: Str | form: Str      | save: Str {
  solvent_name      | "Solvents"  | "Edit Acetone" | "Save solvent"
  solvent_values    | "Solvents"  | "Edit Acetone" | "Save solvent"
  its_own_list      | "Solvents"  | "Edit Acetone" | "Save solvent"
  its_partners_list | "Solvents"  | "Edit Ethanol" | "Save solvent"
  area_name         | "Testing"   | "Edit Sky"     | "Save area"
  area_color        | "Testing"   | "Edit Sky"     | "Save area"
}

fn make_edit(tab: BrowserTab, change: Edit) {
  match change {
    :solvent_name | :area_name => tab.type("Name", "Renamed")
    :solvent_values => tab.type("Dispersion, fd", "47.5")
    :its_own_list | :its_partners_list => {
      tab.type("Won't mix with", "e")
      tab.click(css("[role=option]"))
    }
    :area_color => tab.type("Color", "#ff8800")
  }

  tab.click(change.save)
}

test "whatever another tab has edited, a form that was opened before that can't undo it" {
  change = each(Edit.all)
  late = open_tab("/")
  begin_harbor(late, solvents: ["Acetone", "Ethanol"])
  late.click(change.screen)
  late.click(if change.screen == "Solvents" { "Edit Acetone" } else { "Edit Sky" })

  other = open_tab("/")
  before = saved(other)
  for step in [change.screen, change.form] { other.click(step) }
  make_edit(other, change)
  after = saved(other)
  expect after != before

  late.click(change.save)
  expect saved(late) == after
  expect late.has_text(css("dialog [role=alert]"), "changed in another tab")
}

test "a form that was left open doesn't undo what another tab has said won't mix" {
  (first, second) = (open_tab("/"), open_tab("/"))
  for tab in [first, second] { tab.click("Solvents") }
  first.click("Edit Isooctane")
  keep_apart(second, "Acetone", "Isooctane")
  first.type("Name", "Iso-octane")
  first.click("Save solvent")
  second.click("Go to testing")
  expect recipe_shown(second).contains("Ethanol") and not recipe_shown(second).contains("Acetone")
}

// In the rest, the other tab deletes the whole painting.

test "a painting that's deleted in another tab takes its half-filled form with it" {
  first = open_tab("/")
  begin_painting(first, "Harbor")
  second = open_tab("/")
  second.click("Add a color area")
  second.type("Name", "Sky")
  delete_painting(first)
  expect text_of(second, ".painting-menu") == "Practice painting"
  expect second.count(css("dialog")) == 0 and second.count(css(".choose")) == 5
}

test "a late rename of a painting that has been deleted is refused, and renames no other" {
  (late, other) = (open_harbor(), open_tab("/"))
  pick_from_menu(late, "Rename…")
  late.type("Title", "Harbour")
  delete_painting(other)
  late.click("Save painting")
  expect text_of(late, "dialog [role=alert]")
    == "This has been changed in another tab. Cancel, and open it again."

  for step in ["Cancel", "Report", "Paintings"] { late.click(step) }
  expect late.texts(css("[role=menuitemradio]")) == ["Practice painting"]
  expect text_of(late, ".report h2") == "Still Life with Lemons"
}

fn mentions_another_tab(tab: BrowserTab) -> Bool { tab.has_text(css("body"), "another tab") }

test "a second yes to deleting a painting counts as done, and deletes no other" {
  late = open_colors([jug()])
  pick_from_menu(late, "Rename…")
  late.type("Title", "Orchard")
  late.click("Save painting")
  begin_harbor(late, solvents: ["Isooctane"])
  answer(late, "Untouched", "Unchanged")

  other = open_tab("/")
  for tab in [late, other] { pick_from_menu(tab, "Delete…") }
  for tab in [other, late] { tab.click("Delete it") }
  expect not mentions_another_tab(late)
  pick_from_menu(late, "Orchard")
  expect late.texts(css(".mark")) == ["1", "2", "3"]
}

test "a yes to striking a trial counts as done if its painting has been deleted" {
  (late, other) = (open_harbor(), open_tab("/"))
  late.click("Strike trial 1")
  delete_painting(other)
  late.click("Strike it")
  expect text_of(late, ".painting-menu") == "Practice painting" and not mentions_another_tab(late)
}

test "a question that outlives its painting removes nothing from another" {
  first = open_tab("/")
  begin_harbor(first)
  second = open_tab("/")
  second.click("Edit Sky")
  second.click("Remove area")
  delete_painting(first)
  if second.is_visible("Remove it") { second.click("Remove it") }
  expect second.count(css(".choose")) == 5
}

test "a question about a trial that outlives its painting strikes nothing from another" {
  first = open_tab("/")
  answer(first, "Lifted", "Swelled")
  open_file(first, save_to_a_file(first))

  // The practice painting has the very same trial, in the same place.
  second = open_tab("/")
  second.click("Strike trial 1")
  delete_painting(first)
  if second.is_visible("Strike it") { second.click("Strike it") }
  expect text_of(second, ".painting-menu") == "Practice painting"
  expect second.texts(css(".mark.damage")) == ["1"]
}
