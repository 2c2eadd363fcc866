import test_tabs { BrowserTab, css, open_tab, wait }
import ./rules/samples { clean, color, ratio, swelled }
import ./steps {
  answer, begin_harbor, clear_area, heading, open_colors, parts, pick_from_menu, recipe_shown,
  set_out, text_of,
}

with test_tabs

test "her own blend starts from the proposal, and is recorded as she mixed it" {
  tab = open_tab("/")
  tab.click("Test a blend of my own")
  expect parts(tab) == "4 | 1 | 0" and tab.is_disabled("Less Ethanol")
  tab.click("Lifted")
  tab.click("Less Isooctane")
  tab.click("More Ethanol")

  // (3 × 100 + 47 + 36) / 5, (32 + 18) / 5 and (21 + 46) / 5.
  expect text_of(tab, ".values") == "fd 76.6 · fp 10 · fh 13.4"
  expect not tab.is_checked("Lifted")
  answer(tab, "Softened", "Unchanged")
  expect tab.has_text(css(".trial-log"), "3 Isooctane : 1 Acetone : 1 Ethanol")
  expect heading(tab) == "Trial 2: try this blend"
}

test "she's warned off a blend that moved paint, even in doubled parts" {
  tab = open_tab("/")
  answer(tab, "Lifted", "Swelled")
  tab.click("Test a blend of my own")
  expect parts(tab) == "1 | 0 | 0" and tab.is_disabled("Less Isooctane")
  expect tab.count(css(".next-step .alert")) == 0
  for _ in 0..2 { tab.click("More Acetone") }
  expect tab.has_text(css(".next-step .alert"), "The guide wouldn't try it.")
  for _ in 0..7 { tab.click("More Isooctane") }
  expect text_of(tab, ".next-step .alert")
    == "This blend moved paint here in trial 1. Don't use it again."
}

test "her own blend warns of another color where it moved paint, until she changes its parts" {
  tab = open_tab("/")
  answer(tab, "Lifted", "Swelled")
  for step in ["Lemons", "Test a blend of my own"] { tab.click(step) }
  expect text_of(tab, ".next-step .alert")
    == "Keep it off “White jug”. It moved paint there, in trial 1."
  tab.click("More Ethanol")
  expect tab.count(css(".next-step .alert")) == 0
}

test "a blend that moved paint here has this color's warning once, and then the others'" {
  tab = open_colors([
    color("Sky", [swelled(clean(ratio(3, 1)))]),
    color("Cloth", [swelled(clean(ratio(5, 2)))]),
  ])

  set_out(tab, 3, ethanol: 1)
  expect tab.texts(css(".next-step .alert")) == [
    "This blend moved paint here in trial 1. Don't use it again.",
    "Keep it off “Cloth”. It's 2.0 points from trial 1, which moved paint there.",
  ]
}

test "a recommendation is withdrawn if a second test of it moves paint" {
  tab = open_tab("/")
  clear_area(tab)
  tab.click("Test a blend of my own")
  expect parts(tab) == "2 | 0 | 1"
  answer(tab, "Lifted", "Color on swab")
  expect tab.count(css(".found")) == 0 and tab.count(css(".cleared")) == 0
  expect recipe_shown(tab) != "2 parts Isooctane | 1 part Ethanol"
}

test "damage right beside the mildest success turns it into a stop, with the distance" {
  tab = open_tab("/")
  clear_area(tab)
  tab.click("Test a blend of my own")
  for name in ["Isooctane", "Isooctane", "Isooctane", "Ethanol", "Ethanol"] {
    tab.click("More {name}")
  }

  answer(tab, "Lifted", "Swelled")

  // 5 : 3 is (76, 6.8, 17.3), and 2 : 1 is (78.7, 6, 15.3): the root of (7.29 + 0.64 + 4) / 2.
  expect heading(tab) == "Stop: the regions lie too close"
  expect tab.has_text(css(".why"), "2 Isooctane : 1 Ethanol, is only 2.4 points from trial 4,")
}

test "her own blend stays with its area" {
  tab = open_tab("/")
  tab.click("Test a blend of my own")
  tab.click("Lemons")
  expect heading(tab) == "Trial 1: try this blend"
  tab.click("White jug")
  expect heading(tab) == "Trial 1: your own blend"
  tab.click("Back to the guide's advice")
  expect recipe_shown(tab) == "4 parts Isooctane | 1 part Acetone"
}

test "her own blend is still on the card after a look at the solvents, and after a reload" {
  tab = open_tab("/")
  for step in ["Test a blend of my own", "More Ethanol", "Solvents", "Testing"] { tab.click(step) }
  expect parts(tab) == "4 | 1 | 1"
  tab.reload()
  answer(tab, "Lifted", "Swelled")
  expect tab.has_text(css(".trial-log"), "4 Isooctane : 1 Acetone : 1 Ethanol")
}

test "her own blend goes with neither a fresh start of the practice nor another painting" {
  tab = open_tab("/")
  tab.click("Test a blend of my own")
  begin_harbor(tab, solvents: ["Xylene", "Acetone"])
  expect heading(tab) == "Trial 1: try this blend"
  pick_from_menu(tab, "Practice painting")
  expect heading(tab) == "Trial 1: your own blend"
  pick_from_menu(tab, "Start the practice over")
  tab.click("Start over")
  expect heading(tab) == "Trial 1: try this blend"
}

test "a click on the chart picks the nearest blend, but only while she's mixing" {
  tab = open_tab("/")
  tab.resize(1366, 800)
  ethanol = css(".solvent[data-name=Ethanol] circle")
  tab.click(ethanol)
  wait(500ms)
  expect heading(tab) == "Trial 1: try this blend"
  tab.click("Test a blend of my own")
  tab.click(ethanol)
  wait(500ms)
  expect parts(tab) == "0 | 0 | 1"
}

test "a conclusion leads on to the next color that needs testing" {
  tab = open_tab("/")
  clear_area(tab)
  tab.click("Go on to Blue curtain")
  expect text_of(tab, ".next-step hgroup p") == "Blue curtain"
  expect tab.is_focused(css(".next-step"))
}

test "a solvent that's removed in another tab isn't replaced in her blend by the next one added" {
  (first, second) = (open_tab("/"), open_tab("/"))
  first.click("Test a blend of my own")
  first.click("More Ethanol")
  for step in ["Solvents", "Edit Ethanol", "Remove solvent", "Add Xylene"] { second.click(step) }
  expect heading(first) == "Trial 1: try this blend"
}
