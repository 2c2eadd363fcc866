// The jar size and the amounts in the Report's plan, read back as she'd see them.
import test_tabs { BrowserTab, css, open_tab }
import ./rules/blend { Blend }
import ./rules/record
import ./rules/samples { Log, acetone, clean, color, ethanol, isooctane, jug, mix, ratio, swelled }
import ./steps {
  amounts, begin_painting, give_size, open_colors, open_file, open_report, pick_from_menu,
  plan_lines, save_to_a_file, saved, text_of,
}

with test_tabs

const jug_in_40 = "30 ml of Isooctane | 10 ml of Ethanol | 40 ml in all"

test "a jar has amounts just while there's a size" {
  tab = open_report([jug()])
  without: List<Text> = ["A jar of 3 Isooctane : 1 Ethanol", "Jug: Worked in trial 3."]
  expect tab.value("Jar size") == "" and plan_lines(tab) == without
  give_size(tab, "100")
  expect plan_lines(tab) == [
    "A jar of 3 Isooctane : 1 Ethanol",
    "75 ml of Isooctane",
    "25 ml of Ethanol",
    "100 ml in all",
    "Jug: Worked in trial 3.",
  ]

  give_size(tab, " 20 ")
  expect amounts(tab) == "15 ml of Isooctane | 5 ml of Ethanol | 20 ml in all"
  give_size(tab, each("", "  "))
  expect tab.value("Jar size") == "" and plan_lines(tab) == without
}

test "one size is for all of the jars" {
  tab = open_report([jug(), color("Wall", [clean(ratio(10, 4))])], settled: ["Wall"])
  give_size(tab, "140")
  expect plan_lines(tab) == [
    "A jar of 3 Isooctane : 1 Ethanol",
    "105 ml of Isooctane",
    "35 ml of Ethanol",
    "140 ml in all",
    "Jug: Worked in trial 3.",
    "A jar of 5 Isooctane : 2 Ethanol",
    "100 ml of Isooctane",
    "40 ml of Ethanol",
    "140 ml in all",
    "Wall: Worked in trial 1.",
  ]
}

test "three solvents share a jar, and a neat one fills it" {
  hill = color("Hill", [clean(mix([(isooctane, 3), (acetone, 2), (ethanol, 1)]))])
  tab = open_report([hill, color("Wall", [clean(Blend.neat(acetone))])], settled: ["Hill", "Wall"])
  give_size(tab, "60")
  expect plan_lines(tab) == [
    "A jar of 3 Isooctane : 2 Acetone : 1 Ethanol",
    "30 ml of Isooctane",
    "20 ml of Acetone",
    "10 ml of Ethanol",
    "60 ml in all",
    "Hill: Worked in trial 1.",
    "A jar of Acetone, neat",
    "60 ml of Acetone",
    "60 ml in all",
    "Wall: Worked in trial 1.",
  ]
}

test "anything but a whole number from 5 to 1000 is refused, and the size stays" {
  tab = open_report([color("Sky", [clean(ratio(4, 1))])], settled: ["Sky"])
  give_size(tab, "5")
  expect amounts(tab) == "4 ml of Isooctane | 1 ml of Ethanol | 5 ml in all"
  give_size(tab, "1000")
  full = "800 ml of Isooctane | 200 ml of Ethanol | 1000 ml in all"
  expect amounts(tab) == full and tab.count(css(".plan [role=alert]")) == 0
  for typed in ["4", "1001", "0", "-20", "12.5", "12,5", "1e2", "large", "99999999999999999999"] {
    give_size(tab, typed)
    expect text_of(tab, ".plan [role=alert]")
      == "The size wasn't changed, since it has to be a whole number from 5 to 1000 ml."
    expect amounts(tab) == full and tab.value("Jar size") == "1000"
  }

  give_size(tab, "50")
  expect tab.count(css(".plan [role=alert]")) == 0
}

test "a size isn't taken while it's half typed, but is once she leaves the field" {
  tab = open_report([jug()])
  tab.type("Jar size", "100")
  expect amounts(tab) == ""
  tab.type("Jar size", "40")
  for screen in ["Testing", "Report"] { tab.click(screen) }
  expect amounts(tab) == jug_in_40
}

test "the size survives a reload and goes into the file, where a bad one is refused" {
  tab = open_report([jug()])
  give_size(tab, "40")
  tab.reload()
  tab.click("Report")
  expect tab.value("Jar size") == "40" and amounts(tab) == jug_in_40

  file = save_to_a_file(tab)
  laptop = open_tab("/", browser: "laptop")
  open_file(laptop, file.replace(`"jar_size":40`, `"jar_size":0`))
  expect laptop.is_visible("That file isn't a record that this page saved, or it's damaged.")
  laptop.click("Cancel")
  open_file(laptop, file)
  laptop.click("Report")
  expect laptop.value("Jar size") == "40" and amounts(laptop) == jug_in_40
}

test "the printout has the size and the amounts, but not the field or its refusal" {
  tab = open_report([jug()])
  tab.set_printing(true)
  expect not tab.screen().contains("Jar size")
  tab.set_printing(false)
  for typed in ["40", "4"] { give_size(tab, typed) }
  expect tab.is_visible(css(".plan input"))
  tab.set_printing(true)
  expect not tab.is_visible(css(".plan input"))
  expect plan_lines(tab) == [
    "Jar size: 40 ml",
    "A jar of 3 Isooctane : 1 Ethanol",
    "30 ml of Isooctane",
    "10 ml of Ethanol",
    "40 ml in all",
    "Jug: Worked in trial 3.",
  ]
}

test "a new painting has no size, and leaves the last one's alone" {
  tab = open_tab("/")
  begin_painting(tab, "Harbor")
  tab.click("Report")
  give_size(tab, "40")
  begin_painting(tab, "Orchard")
  tab.click("Report")
  expect tab.value("Jar size") == ""
  give_size(tab, "60")
  pick_from_menu(tab, "Harbor")
  tab.click("Report")
  expect tab.value("Jar size") == "40"
}

test "a record that the browser held before there were sizes has none" {
  tab = open_report([jug()])
  give_size(tab, "40")
  stored = saved(tab) else panic("it has saved")
  older = stored.replace(`,"jar_size":40`, "").replace(`,"jar_size":null`, "")
  expect not older.contains("jar_size")
  tab.store(:unsent, "studio", older)
  tab.reload()
  tab.click("Report")
  expect tab.value("Jar size") == ""
  expect plan_lines(tab) == ["A jar of 3 Isooctane : 1 Ethanol", "Jug: Worked in trial 3."]
}

test "a jar keeps its warnings, and its amounts go and come back with its solvents" {
  tab = open_report([jug(), color("Cloth", [swelled(clean(ratio(5, 2)))])])
  give_size(tab, "60")
  with_jar: List<Text> = [
    "A jar of 3 Isooctane : 1 Ethanol",
    "45 ml of Isooctane",
    "15 ml of Ethanol",
    "60 ml in all",
    "Jug: Worked in trial 3.",
    "Keep it off “Cloth”. It's 2.0 points from trial 1, which moved paint there.",
    "Not cleared: “Cloth”",
  ]
  expect plan_lines(tab) == with_jar

  for step in ["Solvents", "Ethanol is on hand", "Report"] { tab.click(step) }
  expect plan_lines(tab) == [
    "There's no jar to mix, since no color has a recommended blend.",
    "Not cleared: “Jug” and “Cloth”",
  ]

  for step in ["Solvents", "Ethanol is on hand", "Report"] { tab.click(step) }
  expect plan_lines(tab) == with_jar
}

// In 6 ml, 4.5 and 1.5 would round to 4 : 2, which swelled the paint, or 5 : 1, which did nothing.
test "a jar is left short of its size, and never filled with a blend that failed" {
  tab = open_report([jug(later: [swelled(clean(ratio(2, 1)))])])
  give_size(tab, "6")
  expect plan_lines(tab) == [
    "A jar of 3 Isooctane : 1 Ethanol",
    "3 ml of Isooctane",
    "1 ml of Ethanol",
    "4 ml in all",
    "That leaves 2 ml empty. Don't top it up, since that would change the blend that was tested.",
    "Jug: Worked in trial 3.",
  ]
}

test "a jar that's too small for its blend stays in the plan, and says what it needs" {
  wall = color("Wall", [clean(ratio(10, 4))])
  tab = open_report([wall, color("Cloth", [swelled(clean(ratio(3, 1)))])], settled: ["Wall"])
  give_size(tab, "6")
  expect plan_lines(tab) == [
    "A jar of 5 Isooctane : 2 Ethanol",
    "The jar is too small to measure this blend in whole ml. It needs at least 7 ml.",
    "Wall: Worked in trial 1.",
    "Keep it off “Cloth”. It's 2.0 points from trial 1, which moved paint there.",
    "Not cleared: “Cloth”",
  ]

  give_size(tab, "7")
  expect amounts(tab) == "5 ml of Isooctane | 2 ml of Ethanol | 7 ml in all"
}

test "the Testing card stays in parts" {
  tab = open_colors([jug()])
  before = text_of(tab, ".next-step")
  tab.click("Report")
  give_size(tab, "40")
  tab.click("Testing")
  expect text_of(tab, ".next-step") == before and before.contains("3 parts")
}

test "two tabs share the size, and one that hasn't heard yet loses no trial by giving it" {
  (late, other) = (open_report([jug()]), open_tab("/", browser: "twin"))
  open_file(other, record.write(samples.painting_of([jug(later: [clean(ratio(7, 1))])])))
  watching = open_tab("/")
  watching.click("Report")
  late.store(:unsent, "studio", saved(other), is_heard: false)
  give_size(late, "40")
  for tab in [late, watching] {
    expect tab.value("Jar size") == "40" and tab.count(css(".trial-log tbody tr")) == 4
  }
}

test "a size that's refused gives way to the one that another tab gave, and the next is taken" {
  (late, other) = (open_report([jug()]), open_tab("/"))
  other.click("Report")
  late.type("Jar size", "4")
  give_size(other, "200")
  late.press("enter")
  expect text_of(late, ".plan [role=alert]")
    == "The size wasn't changed, since it has to be a whole number from 5 to 1000 ml."
  expect late.value("Jar size") == "200"
  expect amounts(late) == "150 ml of Isooctane | 50 ml of Ethanol | 200 ml in all"

  give_size(late, "40")
  expect late.count(css(".plan [role=alert]")) == 0 and amounts(other) == jug_in_40
}

test "a size that's half typed doesn't pass to another painting when its own is deleted" {
  tab = open_report([jug()])
  tab.type("Jar size", "40")
  tab.store(:unsent, "studio", "\{}")
  expect text_of(tab, ".report h2") == "Still Life with Lemons"
  tab.press("enter")
  expect tab.value("Jar size") == ""
}
