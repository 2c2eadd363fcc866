// The Report's plan, read back as she'd see it.
import test_tabs { BrowserTab, css, open_tab }
import ./rules/blend { Blend }
import ./rules/samples { Log, acetone, clean, color, jug, ratio, softened, swelled }
import ./steps {
  answer, open_colors, open_file, open_report, plan_lines, recipe_shown, record_own, save_to_a_file,
  settle_on, text_of,
}

with test_tabs

fn plan_shown(tab: BrowserTab) -> List<Text> {
  tab.click("Report")
  lines = plan_lines(tab)
  tab.click("Testing")
  lines
}

const no_jar = "There's no jar to mix, since no color has a recommended blend."

test "a color joins a jar once she has settled there, also after a reload and in the file" {
  tab = open_colors([jug(), color("Sky", [])])
  jug_alone: List<Text> = [
    "A jar of 3 Isooctane : 1 Ethanol",
    "Jug: Worked in trial 3.",
    "Not cleared: “Sky”",
  ]
  expect plan_shown(tab) == jug_alone
  for step in ["Sky", "Try 3 Isooctane : 1 Ethanol first"] { tab.click(step) }
  answer(tab, "Lifted", "Unchanged")
  expect plan_shown(tab) == jug_alone

  tab.click("Settle for 3 Isooctane : 1 Ethanol")
  both: List<Text> = [
    "A jar of 3 Isooctane : 1 Ethanol",
    "Jug: Worked in trial 3.",
    "Sky: Worked in trial 1.",
  ]
  expect plan_shown(tab) == both
  tab.reload()
  expect plan_shown(tab) == both

  laptop = open_tab("/", browser: "laptop")
  open_file(laptop, save_to_a_file(tab))
  tab.click("Testing")
  expect plan_shown(laptop) == both

  tab.click("Keep looking")
  expect recipe_shown(tab) == "9 parts Isooctane | 1 part Ethanol" and plan_shown(tab) == jug_alone
}

test "with no jar, the plan says so" {
  expect plan_shown(open_colors([])) == [no_jar]
  tab = open_colors([color("Sky", [clean(ratio(3, 1))])], settled: ["Sky"])
  expect plan_shown(tab) == ["A jar of 3 Isooctane : 1 Ethanol", "Sky: Worked in trial 1."]
  record_own(tab, "Lifted", 6, ethanol: 2, paint: "Swelled")
  expect plan_shown(tab) == [no_jar, "Not cleared: “Sky”"]
}

test "a jar warns of a color that isn't cleared" {
  tab = open_colors(
    [
      color("Wall", [clean(Blend.neat(acetone))]),
      color("Sky", []),
      jug(),
      color("Cloth", [swelled(clean(ratio(5, 2)))]),
    ],
    settled: ["Wall"],
  )

  expect plan_shown(tab) == [
    "A jar of 3 Isooctane : 1 Ethanol",
    "Jug: Worked in trial 3.",
    "Keep it off “Cloth”. It's 2.0 points from trial 1, which moved paint there.",
    "A jar of Acetone, neat",
    "Wall: Worked in trial 1.",
    "Not cleared: “Sky” and “Cloth”",
  ]
}

test "two colors share a stronger jar in lowest terms, until damage comes near it on one" {
  wall = color("Wall", [softened(ratio(3, 1)), clean(ratio(10, 4))])
  tab = open_report([jug(later: [clean(ratio(5, 2))]), wall], settled: ["Wall"])
  expect plan_lines(tab) == [
    "A jar of 5 Isooctane : 2 Ethanol",
    "Jug: Worked in trial 4. It's 2.3 points of fd stronger than this color's recommendation.",
    "Wall: Worked in trial 2.",
  ]

  expect text_of(tab, "[aria-label=Jug] .verdict") == "Use 3 Isooctane : 1 Ethanol"
  for step in ["Testing", "Jug"] { tab.click(step) }
  record_own(tab, "Lifted", 2, ethanol: 1, paint: "Swelled")
  expect plan_shown(tab) == [
    "A jar of 3 Isooctane : 1 Ethanol",
    "Jug: Worked in trial 3.",
    "A jar of 5 Isooctane : 2 Ethanol",
    "Wall: Worked in trial 2.",
    "Keep it off “Jug”. It's 2.7 points from trial 5, which moved paint there.",
  ]
}

fn jug_and_wall() -> List<Log> {
  [jug(later: [clean(ratio(2, 1))]), color("Wall", [clean(ratio(2, 1))])]
}

test "a blend that's over 5 points stronger than a color needs isn't shared with it" {
  expect plan_shown(open_colors(jug_and_wall(), settled: ["Wall"])) == [
    "A jar of 3 Isooctane : 1 Ethanol",
    "Jug: Worked in trial 3.",
    "A jar of 2 Isooctane : 1 Ethanol",
    "Wall: Worked in trial 1.",
  ]
}

test "the plan comes before the colors, with both kinds of warning, in print too" {
  cloth = color("Cloth", [swelled(softened(ratio(4, 1))), clean(ratio(1, 1))])
  tab = open_report(jug_and_wall() + [cloth], settled: ["Wall"])
  for is_printing in [false, true] {
    tab.set_printing(is_printing)
    expect tab.texts(css(".report h3")) == ["Cleaning plan", "Jug", "Wall", "Cloth", "Solvents"]
    expect plan_lines(tab) == [
      "A jar of 3 Isooctane : 1 Ethanol",
      "Jug: Worked in trial 3.",
      "Keep it off “Cloth”. It's 2.9 points from trial 1, which moved paint there.",
      "A jar of 2 Isooctane : 1 Ethanol",
      "Wall: Worked in trial 1.",
      "A jar of 1 Isooctane : 1 Ethanol",
      "Cloth: Worked in trial 2.",
      "A milder blend moved paint here, in trial 1. Make sure that this one is safe before cleaning with it.",
    ]
  }
}

test "a color takes the mildest jar that can serve it, though another was picked for it" {
  tab = open_colors(
    [
      jug(later: [clean(ratio(5, 2))]),
      color("Sky", [clean(ratio(3, 1))]),
      color("Wall", [clean(ratio(5, 2))]),
      color("Hill", [clean(ratio(5, 2))]),
    ],
    settled: ["Sky", "Wall", "Hill"],
  )

  expect plan_shown(tab) == [
    "A jar of 3 Isooctane : 1 Ethanol",
    "Jug: Worked in trial 3.",
    "Sky: Worked in trial 1.",
    "A jar of 5 Isooctane : 2 Ethanol",
    "Wall: Worked in trial 1.",
    "Hill: Worked in trial 1.",
  ]
}

test "the warning about a milder blend is judged for the jar, and not for the verdict" {
  // Its fd of 82.3 is between those of 3 : 1 and 5 : 2, and it's over 4 points from both.
  between = swelled(clean(samples.mix([(samples.isooctane, 2), (acetone, 1)])))
  wall = color("Wall", [clean(ratio(5, 2))])
  tab = open_report([jug(later: [clean(ratio(5, 2)), between]), wall], settled: ["Wall"])
  expect text_of(tab, ".plan h4") == "A jar of 5 Isooctane : 2 Ethanol"
  expect text_of(tab, ".plan li:first-child .alert")
    .starts_with("A milder blend moved paint here, in trial 5.")
  expect tab.count(css(".report .alert")) == 1
}

test "two tabs share what's settled, and an open plan follows the other tab's changes" {
  bench = open_colors([jug(), color("Sky", [clean(ratio(2, 1))])])
  report = open_tab("/")
  report.click("Report")
  settle_on(bench, "Sky")
  expect report.count(css(".jar")) == 2
  for step in ["Edit Sky", "Remove area", "Remove it"] { bench.click(step) }
  expect plan_lines(report) == ["A jar of 3 Isooctane : 1 Ethanol", "Jug: Worked in trial 3."]
}
