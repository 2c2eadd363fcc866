// The card offers a blend that's recommended on another color.
import random
import test_tabs { BrowserTab, css, open_tab }
import ./rules/blend { Blend }
import ./rules/samples {
  Log, acetone, clean, color, ethanol, harmful, inert, isooctane, jug, mix, ratio, swelled,
}
import ./steps {
  answer, heading, open_colors, parts, recipe_shown, record_own, settle_on, strike, text_of,
}

with test_tabs

fn offered(tab: BrowserTab) -> Text { text_of(tab, ".offer b") }

fn has_proposal_alone(tab: BrowserTab) -> Bool {
  heading(tab).ends_with("try this blend") and tab.count(css(".offer")) == 0
}

test "an untested color keeps its proposal, and one click puts the offer on its card" {
  tab = open_colors([jug(), color("Sky", [])])
  expect tab.count(css(".offer")) == 0
  tab.click("Sky")
  expect recipe_shown(tab) == "4 parts Isooctane | 1 part Acetone"
  expect text_of(tab, ".offer p")
    == "3 Isooctane : 1 Ethanol is recommended on “Jug”. That doesn't clear “Sky”, which needs its own trial."

  tab.click("Try 3 Isooctane : 1 Ethanol first")
  expect heading(tab) == "Trial 1: your own blend" and parts(tab) == "3 | 0 | 1"
  answer(tab, "Lifted", "Unchanged")
  expect has_proposal_alone(tab) and recipe_shown(tab) == "9 parts Isooctane | 1 part Ethanol"
}

test "the offer moves on to a stronger blend once a milder one has failed, until none is left" {
  tab = open_colors([jug(), color("Wall", [clean(ratio(2, 1))]), color("Sky", [])])
  settle_on(tab, "Wall")
  tab.click("Sky")
  tab.click("Try 3 Isooctane : 1 Ethanol first")
  answer(tab, "Softened", "Unchanged")
  expect tab.has_text(css(".offer"), "2 Isooctane : 1 Ethanol is recommended on “Wall”.")
  strike(tab, 1)
  record_own(tab, "Untouched", 2, ethanol: 1)
  expect has_proposal_alone(tab)
}

test "a first trial isn't offered a blend with a 45% chance of moving paint" {
  tab = open_colors([color("Wall", [clean(Blend.neat(acetone))]), color("Sky", [])])
  settle_on(tab, "Wall")
  tab.click("Sky")
  expect has_proposal_alone(tab)
  for step in ["Test a blend of my own", "Only Acetone"] { tab.click(step) }
  expect text_of(tab, ".chances .paint dd") == "45%"
}

test "an offer warns of a color with damage nearby, also once it's taken, and isn't made there" {
  tab = open_colors([
    color("Wall", [clean(Blend.neat(acetone))]),
    color("Sky", []),
    jug(),
    color("Cloth", [swelled(clean(ratio(5, 2)))]),
  ])

  settle_on(tab, "Wall")
  tab.click("Cloth")
  expect has_proposal_alone(tab)
  tab.click("Sky")
  warning = "Keep it off “Cloth”. It's 2.0 points from trial 1, which moved paint there."
  expect offered(tab) == "3 Isooctane : 1 Ethanol" and text_of(tab, ".offer .alert") == warning

  tab.click(css(".offer button"))
  expect text_of(tab, ".offer .alert") == warning and tab.count(css(".offer button")) == 0
  tab.click("More Acetone")
  expect tab.count(css(".offer")) == 0
}

test "an offer that's the proposal itself names its colors and warns, with no button" {
  (proposal, doubled) = (mix([(isooctane, 4), (acetone, 1)]), mix([(acetone, 2), (isooctane, 8)]))
  tab = open_colors([
    color("Wall", [clean(doubled)]),
    color("Hill", [clean(proposal)]),
    color("Cloth", [inert(ratio(20, 1)), harmful(proposal)]),
    color("Sky", []),
  ])

  for name in ["Wall", "Hill"] { settle_on(tab, name) }
  tab.click("Sky")
  expect recipe_shown(tab) == "4 parts Isooctane | 1 part Acetone"
  expect tab.has_text(css(".offer"), "is recommended on “Wall” and “Hill”.")
  expect text_of(tab, ".offer .alert") == "Keep it off “Cloth”. It moved paint there, in trial 2."
  expect tab.count(css(".offer button")) == 0
}

test "a success that isn't yet recommended isn't offered, and a color that has stopped gets none" {
  tab = open_colors([
    color("Wall", [clean(ratio(3, 1))]),
    color("Sky", []),
    color("Hill", [inert(Blend.neat(isooctane))].repeat(15)),
  ])

  tab.click("Sky")
  expect has_proposal_alone(tab)
  settle_on(tab, "Wall")
  tab.click("Sky")
  expect offered(tab) == "3 Isooctane : 1 Ethanol"
  tab.click("Hill")
  expect heading(tab) == "Stop: this color has had enough swabs" and offered(tab) == ""
}

test "of two that are as mild, the offer is that of the color that's earlier in the painting" {
  // Both have an fd of 84, and the later color is settled first.
  (pair, triple) = (ratio(3, 1), mix([(isooctane, 16), (acetone, 3), (ethanol, 3)]))
  (earlier, later) = each((pair, triple), (triple, pair))
  tab = open_colors([
    color("Wall", [clean(earlier)]),
    color("Sky", []),
    color("Hill", [clean(later)]),
  ])
  for name in ["Hill", "Wall"] { settle_on(tab, name) }
  tab.click("Sky")
  expect tab.has_text(css(".offer"), "is recommended on “Wall”.")
}

fn kept_off(tab: BrowserTab) -> List<Text> { tab.texts(css(".next-step .border")) }

const off_cloth = "Keep it off “Cloth”. It's 2.0 points from trial 1, which moved paint there."

fn four_colors() -> List<Log> {
  [
    jug(),
    color("Sky", []),
    color("Cloth", [swelled(clean(ratio(5, 2)))]),
    color("Wall", [clean(ratio(4, 1))]),
  ]
}

fn take_offer_on_sky() -> BrowserTab {
  tab = open_colors(four_colors())
  for step in ["Sky", "Try 3 Isooctane : 1 Ethanol first"] { tab.click(step) }
  tab
}

test "a taken offer warns while the logs call for it, though a milder blend is now on offer" {
  tab = take_offer_on_sky()
  settle_on(tab, "Wall")
  tab.click("Sky")
  expect parts(tab) == "3 | 0 | 1" and kept_off(tab) == [off_cloth]
  tab.reload()
  expect parts(tab) == "3 | 0 | 1" and kept_off(tab) == [off_cloth]
  tab.click("Cloth")
  strike(tab, 1)
  tab.click("Sky")
  expect parts(tab) == "3 | 0 | 1" and kept_off(tab).is_empty()
}

test "a taken offer warns of the color that recommended it, once it has moved paint there" {
  tab = take_offer_on_sky()
  expect tab.has_text(css(".next-step"), "is recommended on “Jug”")
  for step in ["Jug", "Test a blend of my own"] { tab.click(step) }
  answer(tab, "Lifted", "Color on swab")
  tab.click("Sky")
  expect kept_off(tab) == ["Keep it off “Jug”. It moved paint there, in trial 4.", off_cloth]
  expect not tab.has_text(css(".next-step"), "is recommended on")
}

// These are within 4 points of 3 : 1, or else over 4.5 from it.
table Swab     | isooctane: Int | ethanol: Int | is_near: Bool {
  same         | 3              | 1            | true
  doubled      | 6              | 2            | true
  milder       | 4              | 1            | true
  stronger     | 5              | 2            | true
  far_milder   | 6              | 1            | false
  far_stronger | 2              | 1            | false
}

test "whatever happens on the other colors, what a taken offer says of them is true and complete" {
  set_time_limit(2m)
  var rng = random.new(each(0..4))
  (tab, other) = (take_offer_on_sky(), open_tab("/"))

  // Whether each trial of each color moved paint near 3 : 1.
  var logs: List<(Text, List<Bool>)> = [
    ("Jug", [false, false, false]),
    ("Cloth", [true]),
    ("Wall", [false]),
  ]

  for _ in 0..12 {
    edit log = logs[rng.below(logs.size)]
    other.click(log.0)
    match rng.below(6) {
      0..=1 => {
        (swab, is_harmful) = (Swab.all[rng.below(Swab.all.size)], rng.below(2) == 0)
        paint = if is_harmful { "Swelled" } else { "Unchanged" }
        record_own(other, "Lifted", swab.isooctane, ethanol: swab.ethanol, paint: paint)
        log.1.push(is_harmful and swab.is_near)
      }
      2 => if log.1.pop() is not none { strike(other, log.1.size + 1) }
      3..=4 => if other.count(css(".settle")) == 1 {
        other.click(css(".settle"))
      } else if other.is_visible("Keep looking") {
        other.click("Keep looking")
      }
      else => {
        tab.reload()
        tab.click("Sky")
      }
    }

    expect parts(tab) == "3 | 0 | 1"
    for (name, near_damage) in logs {
      expect tab.has_text(css(".next-step"), "Keep it off “{name}”") == near_damage.has(true)
      if text_of(tab, ".offer > p:first-child").contains("“{name}”") {
        other.click(name)
        expect other.count(css(".next-step .found")) == 1
        expect text_of(other, ".next-step .values") == "fd 84 · fp 4.5 · fh 11.5"
      }
    }
  }
}
