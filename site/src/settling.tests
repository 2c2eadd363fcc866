// She can settle for a success, where the guide would go on looking for a milder one.
import test_tabs { BrowserTab, css, open_tab }
import ./rules/samples { clean, color, jug, ratio, softened, swelled }
import ./steps {
  heading, open_colors, open_file, recipe_shown, record_own, saved, settle_on, strike, text_of,
}

with test_tabs

const settled = "The blend that you settled for"
const three_to_one = "3 parts Isooctane | 1 part Ethanol"
const nine_to_one = "9 parts Isooctane | 1 part Ethanol"

fn open_settled_sky() -> BrowserTab {
  tab = open_colors([color("Sky", [clean(ratio(3, 1))])])
  settle_on(tab, "Sky")
  tab
}

fn is_settled_on(tab: BrowserTab, recipe: Str) -> Bool {
  heading(tab) == settled and recipe_shown(tab) == recipe
}

test "the card and the report say that she settled, until she keeps looking" {
  tab = open_colors([color("Sky", [clean(ratio(3, 1))])])
  expect recipe_shown(tab) == nine_to_one and not tab.is_visible("Keep looking")
  tab.click("Settle for 3 Isooctane : 1 Ethanol")
  expect is_settled_on(tab, three_to_one) and tab.is_focused(css(".next-step"))
  expect text_of(tab, ".areas small") == "Blend found" and tab.count(css("[role=alert]")) == 0

  why = "It lifted the varnish and left the paint in trial 1, and you settled for it, so a milder blend may exist. No trial here moved paint, so its margin is only estimated."
  expect text_of(tab, ".why") == why
  tab.click("Report")
  expect tab.texts(css(".stats dd")) == ["1", "1", "0", "0"]
  expect text_of(tab, ".verdict") == "Use 3 Isooctane : 1 Ethanol" and tab.is_visible(why)

  for step in ["Testing", "Keep looking"] { tab.click(step) }
  expect heading(tab) == "Trial 2: try this blend" and recipe_shown(tab) == nine_to_one
}

test "there's nothing to settle for before a success, beside damage, or after a conclusion" {
  tab = open_colors([
    color("Sky", []),
    color("Wall", [clean(ratio(1, 1)), swelled(clean(ratio(5, 6)))]),
    jug(),
  ])

  for (name, title) in [
    ("Sky", "Trial 1: try this blend"),
    ("Wall", "Trial 3: try this blend"),
    ("Jug", "The mildest blend that worked"),
  ] {
    tab.click(name)
    expect heading(tab) == title
    expect tab.count(css(".settle")) == 0 and not tab.is_visible("Keep looking")
  }
}

test "settling counts only while she could still settle for that blend" {
  tab = open_settled_sky()
  record_own(tab, "Lifted", 6, ethanol: 2, paint: "Swelled")
  expect tab.count(css(".found")) == 0 and tab.count(css(".settle")) == 0
  strike(tab, 2)
  expect is_settled_on(tab, three_to_one)

  for step in ["Solvents", "Ethanol is on hand", "Testing"] { tab.click(step) }
  expect tab.count(css(".found")) == 0 and tab.count(css(".settle")) == 0
  for step in ["Solvents", "Ethanol is on hand", "Testing"] { tab.click(step) }
  expect is_settled_on(tab, three_to_one)

  record_own(tab, "Lifted", 4, ethanol: 1)
  expect heading(tab) == "Trial 3: try this blend"
  tab.click("Settle for 4 Isooctane : 1 Ethanol")
  expect is_settled_on(tab, "4 parts Isooctane | 1 part Ethanol")
  strike(tab, 2)
  expect is_settled_on(tab, three_to_one)
}

test "a multiple is the same blend, and the guide's own conclusion isn't called settling" {
  tab = open_settled_sky()
  record_own(tab, "Lifted", 6, ethanol: 2)
  strike(tab, 1)
  expect is_settled_on(tab, "6 parts Isooctane | 2 parts Ethanol")
  record_own(tab, "Untouched", 5, ethanol: 1)
  record_own(tab, "Softened", 4, ethanol: 1)
  expect heading(tab) == "The mildest blend that worked" and not tab.is_visible("Keep looking")
}

test "a blend that she settled for has the usual warning" {
  tab = open_colors([color("Sky", [swelled(softened(ratio(20, 1))), clean(ratio(2, 1))])])
  settle_on(tab, "Sky")
  expect heading(tab) == settled
  expect tab.has_text(css(".next-step .alert"), "A milder blend moved paint here, in trial 1.")
}

// As the page saved it before she could settle.
const older_file = `
  {"title":"Harbor","shelf":{"solvents":[
  [1,{"name":"Isooctane","place":{"dispersion":1000,"polar":0,"hydrogen":0},"is_on_hand":true,"wont_mix_with":[]}],
  [2,{"name":"Acetone","place":{"dispersion":470,"polar":320,"hydrogen":210},"is_on_hand":true,"wont_mix_with":[]}],
  [3,{"name":"Ethanol","place":{"dispersion":360,"polar":180,"hydrogen":460},"is_on_hand":true,"wont_mix_with":[]}]]},
  "areas":[[1,{"name":"Sky","color":"#88aadd","trials":[{"blend":{"portions":[{"solvent":1,"parts":3},{"solvent":3,"parts":1}]},"varnish":"lifted","paint":"sound"}]}]],
  "highest_removed":0}
  `

// Another tab records 4 : 1, and may settle for it. This one hasn't heard when she settles in it.
fn settle_late(has_other_settled: Bool) -> BrowserTab {
  (late, other) = (open_tab("/"), open_tab("/", browser: "twin"))
  for tab in [late, other] {
    open_file(tab, older_file)
    tab.click("Testing")
    expect heading(tab) == "Trial 2: try this blend" and recipe_shown(tab) == nine_to_one
  }

  record_own(other, "Lifted", 4, ethanol: 1)
  if has_other_settled { settle_on(other, "Sky") }
  late.store(:unsent, "studio", saved(other), is_heard: false)
  late.click("Settle for 3 Isooctane : 1 Ethanol")
  expect late.is_visible("You can't settle for that now, after a change in another tab.")
  late.reload()
  expect late.texts(css(".trial-log tbody tr > :nth-child(2)"))
    == ["3 Isooctane : 1 Ethanol", "4 Isooctane : 1 Ethanol"]
  late
}

test "settling in a tab that hasn't heard yet settles on neither blend, and loses no trial" {
  tab = settle_late(false)
  expect heading(tab) == "Trial 3: try this blend"
  expect text_of(tab, ".settle") == "Settle for 4 Isooctane : 1 Ethanol"
}

test "nor does it undo what she settled for in the other tab" {
  expect is_settled_on(settle_late(true), "4 parts Isooctane | 1 part Ethanol")
}

test "a record that the browser held before she could settle opens with nothing settled" {
  tab = open_colors([color("Sky", [clean(ratio(3, 1))])])
  stored = saved(tab) else panic("it has saved")
  expect stored.contains(`,"settled_for":[]`)
  tab.store(:unsent, "studio", stored.replace(`,"settled_for":[]`, ""))
  tab.reload()
  expect heading(tab) == "Trial 2: try this blend" and recipe_shown(tab) == nine_to_one
}
