// If the browser loses her records or won't take them, she has to be told for as long as it
// matters.
import test_tabs { BrowserTab, css, open_tab }
import ./steps {
  add_area, answer, begin_painting, delete_painting, has_no_alert, open_harbor, pick_from_menu,
  saved, storage_warnings, strike, text_of,
}

with test_tabs

type Change = record | strike | add_area | add_solvent | run_out | begin_painting | delete_painting

fn make(tab: BrowserTab, change: Change) {
  match change {
    :record => {
      tab.click("Test a blend of my own")
      answer(tab, "Untouched", "Swelled")
    }
    :strike => strike(tab, 1)
    :add_area => add_area(tab, "Sea")
    :add_solvent => for step in ["Solvents", "Add Xylene"] { tab.click(step) }
    :run_out => for step in ["Solvents", "Isooctane is on hand"] { tab.click(step) }
    :begin_painting => begin_painting(tab, "Portrait")
    :delete_painting => delete_painting(tab)
  }
}

test "whatever wasn't saved, every screen says so until a later save has caught up" {
  tab = open_harbor()
  tab.set_storage_full(true)
  make(tab, each(Change.all))
  if tab.is_visible("Dismiss") { tab.click("Dismiss") }
  for screen in ["Solvents", "Report", "Testing"] {
    tab.click(screen)
    expect storage_warnings(tab).contains("couldn't be saved")
  }

  tab.set_storage_full(false)
  begin_painting(tab, "Study")
  expect has_no_alert(tab)
  tab.reload()
  expect tab.browser_messages().is_empty()
}

test "records that can't be read are reported" {
  tab = open_tab("/")
  expect tab.count(css("main .alert")) == 0
  tab.store(:unsent, "studio", "not a record")
  expect tab.has_text(css("main .alert"), "couldn't be read")
}

// Returns the text that the browser now holds.
fn garble(tab: BrowserTab) -> Text {
  garbled = (saved(tab) else panic("it has saved")).replace("untouched", "?")
  tab.store(:unsent, "studio", garbled)
  tab.reload()
  garbled
}

test "the warning about unreadable records is still there once she has begun the painting again" {
  tab = open_harbor()
  _ = garble(tab)
  begin_painting(tab, "Harbor")
  expect storage_warnings(tab).contains("couldn't be read")
}

type Step = practice | begin_again | reload

test "whatever follows, unreadable records are warned of and can be had, until she gives them up" {
  tab = open_harbor()
  garbled = garble(tab)
  for i, step in [each(Step.all), each(Step.all)] {
    match step {
      :practice => {
        pick_from_menu(tab, "Practice painting")
        answer(tab, "Untouched", "Unchanged")
      }
      :begin_again => begin_painting(tab, "Harbor {i}")
      :reload => tab.reload()
    }

    expect storage_warnings(tab).contains("couldn't be read")
    tab.click("Save them to a file")
    expect tab.downloads().last()?.body == garbled.bytes.list()
  }

  begin_painting(tab, "Study")
  for step in ["Give them up…", "Cancel"] { tab.click(step) }
  expect storage_warnings(tab).contains("couldn't be read")
  for step in ["Give them up…", "Erase them"] { tab.click(step) }
  tab.reload()
  expect has_no_alert(tab) and text_of(tab, ".painting-menu") == "Study"
}

test "a trial that couldn't be saved is warned of, even if an earlier warning was dismissed" {
  tab = open_tab("/")
  tab.set_storage_full(true)
  answer(tab, "Untouched", "Unchanged")
  if tab.is_visible("Dismiss") { tab.click("Dismiss") }
  answer(tab, "Lifted", "Swelled")
  expect storage_warnings(tab).contains("couldn't be saved")
  tab.reload()
  expect tab.browser_messages() == ["Leave site?"]
}
