// A conclusion says no more than the trials have shown, and keeps back nothing that they have.
import json
import random { Rng }
import test_tabs { BrowserTab, css, open_tab }
import ./collection { Collection, practice_id }
import ./practice/still_life { Subject }
import ./rules/samples { clean, ethanol, harmful, inert, isooctane, mix }
import ./rules/trial { Trial }
import ./steps {
  add_area, answer, begin_harbor, heading, keep_apart, recipe_shown, record_own, strike, text_of,
}

with test_tabs

// Her only other solvent is Acetone, which won't mix with it.
fn open_after_idle_isooctane() -> BrowserTab {
  tab = open_tab("/")
  begin_harbor(tab)
  for step in ["Add solvents", "Add Isooctane", "Add Acetone"] { tab.click(step) }
  keep_apart(tab, "Acetone", "Isooctane")
  tab.click("Go to testing")
  expect recipe_shown(tab) == "1 part Isooctane"
  answer(tab, "Untouched", "Unchanged")
  tab
}

fn card_and_report(tab: BrowserTab) -> List<Text> {
  card = text_of(tab, ".next-step")
  tab.click("Report")
  report = text_of(tab, ".findings")
  tab.click("Testing")
  [card, report]
}

test "one swab that did nothing doesn't show that the regions lie too close" {
  for words in card_and_report(open_after_idle_isooctane()) {
    expect not words.contains("too close") and not words.contains("Leave the varnish on")
    expect words.contains("Stop: the next step looks too risky")
  }
}

test "that stop says that the risk is only estimated, and another solvent opens a step" {
  tab = open_after_idle_isooctane()
  for words in card_and_report(tab) {
    expect words.contains(
      "No paint has moved here, so that risk is only estimated. Adding a solvent may open a gentler step."
    )
  }

  for step in ["Add solvents", "Add Ethanol", "Go to testing"] { tab.click(step) }
  expect heading(tab) == "Trial 2: try this blend"
}

test "the regions lie too close once paint has moved, and on that color alone, until it's struck" {
  tab = open_after_idle_isooctane()
  for step in ["Test a blend of my own", "Only Acetone"] { tab.click(step) }
  answer(tab, "Lifted", "Swelled")
  expect heading(tab) == "Stop: the regions lie too close"
  expect text_of(tab, ".why")
    == "Whatever you can mix that might lift this varnish is too likely to move the paint too. Leave the varnish on, or consider other solvents or another method."

  add_area(tab, "Sea")
  answer(tab, "Untouched", "Unchanged")
  expect heading(tab) == "Stop: the next step looks too risky"

  tab.click("Sky")
  strike(tab, 2)
  expect heading(tab) == "Stop: the next step looks too risky"
}

fn warning_of(trial: Int) -> Text {
  "A milder blend moved paint here, in trial {trial}. Make sure that this one is safe before cleaning with it."
}

test "a recommendation warns that a milder blend moved paint, and names the mildest" {
  tab = open_tab("/")
  record_own(tab, "Softened", 4, ethanol: 1, paint: "Swelled")
  record_own(tab, "Lifted", 1, ethanol: 1)
  expect heading(tab) == "The mildest blend that worked"
  expect recipe_shown(tab) == "1 part Isooctane | 1 part Ethanol"
  for words in card_and_report(tab) { expect words.contains(warning_of(1)) }

  record_own(tab, "Untouched", 9, ethanol: 1, paint: "Swelled")
  expect heading(tab) == "The mildest blend that worked"
  expect recipe_shown(tab) == "1 part Isooctane | 1 part Ethanol"
  for words in card_and_report(tab) { expect words.contains(warning_of(3)) }
}

test "damage by a stronger blend, or on another color, brings no such warning" {
  tab = open_tab("/")
  tab.click("Lemons")
  record_own(tab, "Untouched", 9, ethanol: 1, paint: "Swelled")
  tab.click("White jug")
  for (varnish, parts) in [("Untouched", 5), ("Softened", 4), ("Lifted", 3)] {
    record_own(tab, varnish, parts, ethanol: 1)
  }

  record_own(tab, "Lifted", 1, ethanol: 1, paint: "Swelled")
  expect heading(tab) == "The mildest blend that worked"
  expect recipe_shown(tab) == "3 parts Isooctane | 1 part Ethanol"
  for words in card_and_report(tab) { expect not words.contains("milder blend moved paint") }
}

// Parts of Ethanol in ten, so more is stronger, and each step is over 4 points.
fn strength(trial: Trial) -> Int { trial.blend.parts_of(ethanol) }

// One success, and up to four trials that moved paint on either side of it. Idle swabs make up the
// 15, so that the guide concludes.
fn random_log(edit rng: Rng) -> List<Trial> {
  var blends = [1, 3, 5, 7, 9].map(parts => mix([(isooctane, 10 - parts), (ethanol, parts)]))
  var trials: List<Trial> = [clean(blends.remove(rng.below(5)))]
  for _ in 0..rng.below(5) {
    trials.push(Trial {
      ..harmful(blends[rng.below(4)]),
      paint: if rng.below(2) == 0 { :swelled } else { :on_swab },
    })
  }

  while trials.size < 15 { trials.push(inert(mix([(isooctane, 1)]))) }
  rng.shuffle(edit trials)
  trials
}

fn expected_warning(trials: [Trial]) -> Text {
  success = trials.first_where(it => it.is_clean()) else panic("every log has one")
  for milder in 0..strength(success) {
    for i, trial in trials {
      if trial.paint != :sound and strength(trial) == milder { return warning_of(i + 1) }
    }
  }

  ""
}

test "whatever has moved paint, the card, the report and its printout warn of just what's milder" {
  set_time_limit(2m)
  var rng = random.new(each(0..4))
  logs = Subject.all.map(_ => random_log(edit rng))
  var records = Collection()
  for i, subject in Subject.all {
    for trial in logs[i] {
      _ = records.change(practice_id, it => it.record(subject.area(), trial))
    }
  }

  tab = open_tab("/")
  tab.store(:unsent, "studio", json.encode(records))
  for i, subject in Subject.all {
    tab.click(subject.label)
    expect heading(tab) == "The mildest blend that worked"
    expect text_of(tab, ".next-step .alert") == expected_warning(logs[i])
  }

  tab.click("Report")
  for is_printing in [false, true] {
    tab.set_printing(is_printing)
    expect Subject.all.map(it => text_of(tab, "[aria-label='{it.label}'] .alert"))
      == logs.map(log => expected_warning(log))
  }
}
