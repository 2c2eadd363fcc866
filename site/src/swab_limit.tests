import test_tabs { BrowserTab, css, open_tab }
import ./steps { heading, recipe_shown, record_own, strike, text_of }

with test_tabs

const enough = "Stop: this color has had enough swabs"

fn open_after_idle_swabs(count: Int) -> BrowserTab {
  tab = open_tab("/")
  for _ in 0..count { record_own(tab, "Untouched", 1) }
  tab
}

test "the fifteenth swab is the last, whatever she adds to the shelf, unless she strikes one" {
  set_time_limit(2m)
  tab = open_after_idle_swabs(14)
  expect heading(tab) == "Trial 15: try this blend"
  record_own(tab, "Untouched", 1)
  expect heading(tab) == enough
  expect text_of(tab, ".why")
    == "It has had 15 trials, and there's no blend to recommend. Every swab leaves a spot, so consider another method."
  expect tab.count(css(".target")) == 0 and tab.count("Add solvents") == 0

  tab.click("Solvents")
  tab.click("Add Xylene")
  tab.click("Go to testing")
  expect heading(tab) == enough

  strike(tab, 3)
  expect heading(tab) == "Trial 15: try this blend"
}

test "the list and the report agree that one color has had enough, and the others go on" {
  set_time_limit(2m)
  tab = open_after_idle_swabs(16)
  expect text_of(tab, ".choose small") == "Stop | Untested | Untested | Untested | Untested"
  tab.click("Go on to Blue curtain")
  expect heading(tab) == "Trial 1: try this blend"

  tab.click("Report")
  expect tab.texts(css(".stats dd")) == ["16", "0", "1", "4"]
  expect tab.texts(css(".verdict.stopped")) == [enough]
  expect tab.has_text(css("[aria-label='White jug']"), "It has had 16 trials,")
}

test "past the limit, the conclusion follows her own blends" {
  set_time_limit(2m)
  tab = open_after_idle_swabs(15)
  record_own(tab, "Lifted", 2, ethanol: 1)
  expect heading(tab) == "The mildest blend that worked"
  expect recipe_shown(tab) == "2 parts Isooctane | 1 part Ethanol"

  record_own(tab, "Lifted", 5, ethanol: 2)
  expect heading(tab) == "The mildest blend that worked"
  expect recipe_shown(tab) == "5 parts Isooctane | 2 parts Ethanol"
}
