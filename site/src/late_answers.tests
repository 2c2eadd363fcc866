// A question or a form can stay open while another tab changes what it's about. Whichever it is,
// a late yes erases none of that tab's trials, and a late save undoes none of its edits.
import test_tabs { BrowserTab, css, open_tab }
import ./rules/samples { clean, color, jug, ratio }
import ./steps {
  add_area, answer, begin_harbor, delete_painting, open_colors, open_harbor, pick_from_menu, saved,
  strike, text_of,
}

with test_tabs

fn says_why(tab: BrowserTab) -> Bool { tab.has_text(css("body"), "changed in another tab") }

table Question     | steps: [Str]                             | yes: Str     | refusal: Str {
  strike           | ["Strike trial 1"]                       | "Strike it"  | "Nothing was struck"
  remove_area      | ["Edit Jug", "Remove area"]              | "Remove it"  | "Nothing was removed"
  delete_painting  | ["Paintings", "Delete…"]                 | "Delete it"  | "Nothing was deleted"
  restart_practice | ["Paintings", "Start the practice over"] | "Start over" | "It wasn't started over"
}

type TrialChange = record | strike | replace | on_another_color | on_a_new_color

fn record_one(tab: BrowserTab) {
  tab.click("Test a blend of my own")
  answer(tab, "Lifted", "Swelled")
}

test "a yes erases nothing if the trials that it would erase have changed, and she can ask again" {
  set_time_limit(2m)
  (question, change) = (each(Question.all), each(TrialChange.all))
  if question is :strike | :remove_area and change is :on_another_color | :on_a_new_color { return }
  if question == :restart_practice and change == :on_a_new_color { return }

  asking =
    open_colors([color("Jug", [clean(ratio(3, 1)), clean(ratio(2, 1))]), color("Lemons", [])])
  if question == :restart_practice {
    pick_from_menu(asking, "Practice painting")
    for _ in 0..2 { record_one(asking) }
  }

  other = open_tab("/")
  for step in question.steps { asking.click(step) }
  match change {
    :strike | :replace => strike(other, 1)
    :on_another_color => other.click("Lemons")
    :on_a_new_color => add_area(other, "Sea")
    :record => {}
  }

  if change != :strike { record_one(other) }
  after = saved(other)
  asking.click(question.yes)
  expect saved(asking) == after
  expect asking.is_visible("{question.refusal}, since the trials changed in another tab.")
  expect asking.count(css("dialog")) == 0

  for step in question.steps + [question.yes] { asking.click(step) }
  expect saved(asking) != after
}

test "a yes still counts after a change that leaves its trials as they were" {
  question = each(Question.all)
  asking = open_colors([jug()])
  if question == :restart_practice { pick_from_menu(asking, "Practice painting") }
  other = open_tab("/")
  for step in question.steps { asking.click(step) }
  for step in ["Solvents", "Add Xylene"] { other.click(step) }
  after = saved(other)
  asking.click(question.yes)
  expect saved(asking) != after and not says_why(asking)
}

test "a yes to giving up unreadable records doesn't erase others that were set aside since" {
  tab = open_tab("/")
  tab.store(:unsent, "studio.unread", "earlier trials")
  tab.click("Give them up…")
  tab.store(:unsent, "studio.unread", "later trials")
  tab.click("Erase them")
  expect tab.stored(:unsent, "studio.unread") == "later trials"
  expect tab.is_visible("Nothing was erased, since those records changed in another tab.")
}

// The forms for a solvent and an area have more fields, which open_forms.tests goes through.
table Field    | steps: [Str]                 | label: Str {
  title        | ["Paintings", "Rename…"]     | "Title"
  area_name    | ["Edit Jug"]                 | "Name"
  solvent_name | ["Solvents", "Edit Acetone"] | "Name"
  jar_size     | ["Report"]                   | "Jar size"
}

test "whatever she was typing, a late save doesn't undo what another tab has put there" {
  field = each(Field.all)
  (late, other) = (open_colors([jug()]), open_tab("/"))
  for (tab, typed) in [(late, "40"), (other, "250")] {
    for step in field.steps { tab.click(step) }
    tab.type(field.label, typed)
  }

  before = saved(other)
  other.press("enter")
  after = saved(other)
  expect after != before
  late.press("enter")
  expect saved(late) == after
  expect says_why(late)

  if late.is_visible("Cancel") { late.click("Cancel") }
  for step in field.steps {
    late.click(if step.starts_with("Edit") { "Edit 250" } else { step })
  }

  expect late.value(field.label) == "250"
  late.type(field.label, "40")
  late.press("enter")
  expect saved(late) != after and not says_why(late)
}

test "a late rename of a painting that has been deleted is refused, and renames no other" {
  (late, other) = (open_harbor(), open_tab("/"))
  pick_from_menu(late, "Rename…")
  late.type("Title", "Harbour")
  delete_painting(other)
  late.click("Save painting")
  expect text_of(late, "dialog [role=alert]")
    == "This has been changed in another tab. Cancel, and open it again."

  for step in ["Cancel", "Report", "Paintings"] { late.click(step) }
  expect late.texts(css("[role=menuitemradio]")) == ["Practice painting"]
  expect text_of(late, ".report h2") == "Still Life with Lemons"
}

fn mentions_another_tab(tab: BrowserTab) -> Bool { tab.has_text(css("body"), "another tab") }

test "a second yes to deleting a painting counts as done, and deletes no other" {
  late = open_colors([jug()])
  pick_from_menu(late, "Rename…")
  late.type("Title", "Orchard")
  late.click("Save painting")
  begin_harbor(late, solvents: ["Isooctane"])
  answer(late, "Untouched", "Unchanged")

  other = open_tab("/")
  for tab in [late, other] { pick_from_menu(tab, "Delete…") }
  for tab in [other, late] { tab.click("Delete it") }
  expect not mentions_another_tab(late)
  pick_from_menu(late, "Orchard")
  expect late.texts(css(".mark")) == ["1", "2", "3"]
}

test "a yes to striking a trial counts as done if its painting has been deleted" {
  (late, other) = (open_harbor(), open_tab("/"))
  late.click("Strike trial 1")
  delete_painting(other)
  late.click("Strike it")
  expect text_of(late, ".painting-menu") == "Practice painting" and not mentions_another_tab(late)
}
