// The Report's counts and verdicts. Its plan is in cleaning_plan.tests and pouring.tests.
import test_tabs { css, open_tab }
import ./steps { answer, begin_painting, clear_area, strike, text_of }

with test_tabs

test "the report gives each color its own verdict and trials" {
  tab = open_tab("/")
  clear_area(tab)
  for name in ["Red cloth", "Umber wall"] {
    tab.click(name)
    answer(tab, "Untouched", "Unchanged")
    answer(tab, "Softened", "Color on swab")
  }

  tab.click("Lemons")
  answer(tab, "Lifted", "Unchanged")
  strike(tab, 1)
  answer(tab, "Softened", "Unchanged")
  tab.click("Report")
  expect tab.texts(css(".stats dd")) == ["8", "1", "2", "2"]
  expect tab.texts(css(".verdict")) == [
    "Use 2 Isooctane : 1 Ethanol",
    "No blend is recommended for this color yet.",
    "No blend is recommended for this color yet.",
    "Stop: the regions lie too close",
    "Stop: the regions lie too close",
  ]

  expect text_of(tab, "[aria-label=Lemons] tbody tr")
    == "1 4 Isooctane : 1 Acetone 89.4 6.4 4.2 Softened Unchanged"
  expect tab.texts(css("[aria-label='Red cloth'] .mark.damage")) == ["2"]
  expect tab.count(css(".triangle")) == 4 and tab.count(css(".target")) == 1
  expect tab.is_visible("Acetone fd 47 · fp 32 · fh 21")
}

test "a painting with nothing in it has an empty report" {
  tab = open_tab("/")
  begin_painting(tab, "Harbor")
  tab.click("Report")
  expect tab.texts(css(".stats dd")) == ["0", "0", "0", "0"]
}
