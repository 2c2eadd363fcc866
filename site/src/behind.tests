// A tab that holds changes it couldn't save doesn't take in what other tabs save after that.
import test_tabs { BrowserTab, css, open_tab }
import ./rules/record
import ./rules/samples { color }
import ./steps { answer, heading, open_colors, recipe_shown, text_of }

with test_tabs

fn warnings(tab: BrowserTab) -> Text { text_of(tab, "main > [role=alert]") }

fn says_it_is_behind(tab: BrowserTab) -> Bool {
  warnings(tab).contains("missing another tab's changes")
}

// How many trials each color has in a file that's saved from this tab.
fn counts_in_file(tab: BrowserTab) -> List<Int> {
  for step in ["Report", "Save to a file", "Testing"] { tab.click(step) }
  file = tab.downloads().last() else panic("it has just saved one")
  record.parse(file.text()).areas.map((_, area) => area.trials.size)
}

test "a tab that couldn't save doesn't propose a blend that has since moved paint in another" {
  (behind, ahead) = (open_colors([color("Sky", []), color("Hill", [])]), open_tab("/"))
  behind.set_storage_full(true)
  behind.click("Hill")
  answer(behind, "Untouched", "Unchanged")
  behind.set_storage_full(false)
  expect recipe_shown(ahead) == "4 parts Isooctane | 1 part Acetone"
  answer(ahead, "Lifted", "Color on swab")

  behind.click("Sky")
  expect recipe_shown(behind) == ""
  expect says_it_is_behind(behind) and counts_in_file(behind) == [0, 1]

  behind.click("Test a blend of my own")
  answer(behind, "Untouched", "Unchanged")
  expect says_it_is_behind(behind) and counts_in_file(behind) == [1, 1]
  fresh = open_tab("/")
  expect text_of(fresh, ".trial-log tbody tr")
    == "1 4 Isooctane : 1 Acetone 89.4 6.4 4.2 Lifted Color on swab"

  behind.reload()
  expect warnings(behind) == "" and heading(behind) == "Trial 2: try this blend"
}

test "a tab that can't save, but has missed nothing, goes on advising and saves when it can" {
  tab = open_colors([color("Sky", [])])
  tab.set_storage_full(true)
  answer(tab, "Untouched", "Unchanged")
  expect warnings(tab).contains("couldn't be saved") and not says_it_is_behind(tab)
  expect heading(tab) == "Trial 2: try this blend"
  tab.set_storage_full(false)
  answer(tab, "Softened", "Unchanged")
  expect warnings(tab) == ""
  tab.reload()
  expect tab.texts(css(".mark")) == ["1", "2"]
}
