import test_tabs { css, open_tab, wait }
import ./steps {
  amounts, answer, clear_area, give_size, heading, number, recipe_shown, strike, text_of,
}

with test_tabs

test "README's example takes the white jug from its first swab to a jar" {
  tab = open_tab("/")
  expect text_of(tab, ".next-step hgroup p") == "White jug"
  for _ in 0..3 {
    tab.click("Roll a practice swab")
    wait(1s)
    tab.click("Record this trial")
  }

  expect tab.texts(css(".trial-log tbody tr")) == [
    "1 4 Isooctane : 1 Acetone 89.4 6.4 4.2 Untouched Unchanged",
    "2 2 Isooctane : 1 Ethanol 78.7 6.0 15.3 Lifted Unchanged",
    "3 5 Isooctane : 2 Ethanol 81.7 5.1 13.1 Softened Unchanged",
  ]

  expect heading(tab) == "The mildest blend that worked"
  expect recipe_shown(tab) == "2 parts Isooctane | 1 part Ethanol"
  tab.click("Report")
  give_size(tab, "100")
  expect amounts(tab) == "66 ml of Isooctane | 33 ml of Ethanol | 99 ml in all"
  expect text_of(tab, ".jar .muted").starts_with("That leaves 1 ml empty.")
  expect text_of(tab, ".not-cleared")
    == "Not cleared: “Blue curtain”, “Lemons”, “Red cloth” and “Umber wall”"
}

test "each solvent is drawn where its three values put it" {
  tab = open_tab("/")
  expect tab.texts(css(".solvent text")) == ["Isooctane", "Acetone", "Ethanol"]

  // Acetone is 47, 32 and 21: across by 47 + 32 / 2, and up by 32% of the height of 86.6.
  dot = css(".solvent[data-name=Acetone] circle")
  expect number(tab.attribute(dot, "cx")).is_near(63.0, 0.01)
  expect number(tab.attribute(dot, "cy")).is_near(86.6 * 0.68, 0.01)
}

test "the first trial is a mild blend, with its place and its chances" {
  tab = open_tab("/")
  expect heading(tab) == "Trial 1: try this blend"
  expect recipe_shown(tab) == "4 parts Isooctane | 1 part Acetone"

  // Four fifths of (100, 0, 0) and one fifth of (47, 32, 21).
  expect text_of(tab, ".values") == "fd 89.4 · fp 6.4 · fh 4.2"
  expect tab.attribute(css(".target"), "transform") == "translate(92.60 81.06) scale(1)"
  expect text_of(tab, ".chances div") == "Lifts varnish 10% | Moves paint 5%"
}

test "a trial can't be recorded until both questions are answered, or recorded twice" {
  tab = open_tab("/")
  tab.click("Untouched")
  expect tab.is_disabled("Record this trial")
  tab.click("Unchanged")
  tab.click("Record this trial")
  expect heading(tab) == "Trial 2: try this blend"
  expect tab.is_disabled("Record this trial") and not tab.is_checked("Untouched")
  expect tab.texts(css(".mark")) == ["1"]
}

test "it concludes with the mildest blend that worked, and remembers after a reload" {
  tab = open_tab("/")
  answer(tab, "Untouched", "Unchanged")
  expect recipe_shown(tab) == "2 parts Isooctane | 1 part Ethanol"
  answer(tab, "Lifted", "Unchanged")

  // The next is 5 : 2, whose fd is 81.7 against 78.7.
  expect text_of(tab, ".why")
    == "2 Isooctane : 1 Ethanol works. This is 3 points milder, and might work too."
  answer(tab, "Softened", "Unchanged")
  tab.reload()
  expect heading(tab) == "The mildest blend that worked"
  expect recipe_shown(tab) == "2 parts Isooctane | 1 part Ethanol"
  expect tab.has_text(css(".why"), "left the paint in trial 2,")
  expect tab.has_text(css(".why"), "No trial here moved paint")
}

test "after three softenings, it no longer says that the edge is near" {
  tab = open_tab("/")
  for _ in 0..2 { answer(tab, "Softened", "Unchanged") }
  expect tab.has_text(css(".why"), "the edge of its region is near")
  answer(tab, "Softened", "Unchanged")
  expect text_of(tab, ".why")
    == "Several trials have only softened the varnish, so this one moves on from them."
}

test "if paint moves wherever the varnish does, it advises stopping" {
  tab = open_tab("/")
  answer(tab, "Untouched", "Unchanged")
  answer(tab, "Softened", "Color on swab")
  expect heading(tab) == "Stop: the regions lie too close"
  expect tab.count(css(".recipe")) == 0 and tab.count(css(".target")) == 0
  expect tab.texts(css(".mark.damage")) == ["2"]
}

test "success on one color clears no other" {
  tab = open_tab("/")
  clear_area(tab)
  expect text_of(tab, ".choose small") == "Blend found | Untested | Untested | Untested | Untested"
  expect tab.count(css(".cleared")) == 1 and tab.count(css(".jug.cleared")) == 1

  tab.click("Red cloth")
  expect heading(tab) == "Trial 1: try this blend"
  expect tab.count(css(".mark")) == 0
  answer(tab, "Untouched", "Unchanged")
  expect text_of(tab, ".choose small") == "Blend found | Untested | Untested | 1 trial | Untested"
  expect tab.count(css(".cloth .spot")) == 1 and tab.count(css(".jug .spot")) == 3
}

test "answers that were begun on one color aren't carried to the next" {
  tab = open_tab("/")
  tab.click("Lifted")
  tab.click("Unchanged")
  tab.click(css(".passage.curtain"))
  expect text_of(tab, ".next-step hgroup p") == "Blue curtain"
  expect not tab.is_checked("Lifted") and tab.is_disabled("Record this trial")
}

test "a practice swab fills in what the hidden painting does" {
  tab = open_tab("/")
  tab.click("Lemons")
  tab.click("Roll a practice swab")
  wait(1s)
  expect text_of(tab, ".signs")
    == "The varnish turns tacky or cloudy, but stays. The paint is firm."
  expect tab.is_checked("Softened") and tab.is_checked("Unchanged")
  tab.press("enter")
  expect tab.count(css(".mark.softened")) == 1
}

test "a swab that's still rolling doesn't answer for another color" {
  tab = open_tab("/")
  tab.click("Roll a practice swab")
  tab.click("Lemons")
  wait(1s)
  expect tab.is_disabled("Record this trial") and tab.is_visible("Roll a practice swab")
}

test "the log has each trial's blend, place and results" {
  tab = open_tab("/")
  expect tab.count(css(".trial-log")) == 0
  answer(tab, "Untouched", "Unchanged")
  answer(tab, "Lifted", "Swelled")
  expect tab.texts(css(".trial-log tbody tr")) == [
    "1 4 Isooctane : 1 Acetone 89.4 6.4 4.2 Untouched Unchanged",
    "2 2 Isooctane : 1 Ethanol 78.7 6.0 15.3 Lifted Swelled",
  ]
}

test "striking a trial that moved paint asks first, and says what may follow" {
  tab = open_tab("/")
  answer(tab, "Untouched", "Unchanged")
  answer(tab, "Lifted", "Swelled")
  tab.click("Strike trial 2")
  expect tab.has_text(css("dialog"), "the guide may propose that blend here again")
  tab.click("Cancel")
  expect tab.count(css(".mark")) == 2

  strike(tab, 2)
  expect tab.texts(css(".mark")) == ["1"]
  expect recipe_shown(tab) == "2 parts Isooctane | 1 part Ethanol"
}

test "two tabs add to one record, and each follows the other" {
  (first, second) = (open_tab("/"), open_tab("/"))
  second.click("Lifted")
  second.click("Unchanged")
  answer(first, "Untouched", "Unchanged")

  // The answers that were waiting were about the first blend, and not this one.
  expect heading(second) == "Trial 2: try this blend"
  expect second.is_disabled("Record this trial")
  answer(second, "Lifted", "Unchanged")
  expect first.texts(css(".mark")) == ["1", "2"]
}

test "the help opens and closes" {
  tab = open_tab("/")
  tab.click("How it works")
  expect tab.is_visible("Success on one color never clears another.")
  expect tab.has_text(css("dialog"), "nothing more on a color that has had 15 trials")
  tab.press("escape")
  expect tab.count(css("dialog")) == 0
}

test "every screen fits a phone" {
  tab = open_tab("/")
  tab.resize(360, 740)
  clear_area(tab)
  for screen in ["Testing", "Solvents", "Report"] {
    tab.click(screen)
    expect not tab.overflows_horizontally(css("html"))
  }
}

test "random clicking never panics" {
  set_time_limit(2m)
  open_tab("/").run_random_steps(120)
}
