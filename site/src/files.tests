// Saving a painting to a file, and opening one.
import test_tabs { css, open_tab }
import ./rules/record
import ./rules/samples { jug }
import ./steps {
  answer, begin_harbor, heading, open_colors, open_file, rename_solvent, save_to_a_file, saved,
  text_of,
}

with test_tabs

test "a saved file opens in another browser, and beside the painting that it came from" {
  tab = open_tab("/")
  begin_harbor(tab, solvents: ["Acetone"])
  answer(tab, "Lifted", "Color on swab")
  save_to_a_file(tab)
  file = tab.downloads()[0]
  expect file.name == "Harbor.cleaning-tests.json"

  laptop = open_tab("/", browser: "laptop")
  open_file(laptop, file.body)
  expect text_of(laptop, ".painting-menu") == "Harbor" and laptop.count(css("dialog")) == 0
  expect heading(laptop) == "Stop: the regions lie too close"

  open_file(tab, file.body)
  expect text_of(tab, ".painting-menu") == "Harbor (from a file)"
}

test "a damaged or ambiguous file is refused with its reason, and adds no painting" {
  tab = open_tab("/")
  answer(tab, "Lifted", "Color on swab")
  file = save_to_a_file(tab)
  for (from, to, reason) in [
    (`"trials":[{`, `"trails":[{`, "it's damaged"),
    (`"on_swab"}]`, `"on_swab"}],"trials":[]`, "it's damaged"),
    (`[2,{"name":"Blue`, `[1,{"name":"Blue`, "it's damaged"),
    ("Ethanol", "acetone", "with the same name"),
    (`"solvent":1`, `"solvent":2`, "lists one solvent twice"),
  ] {
    open_file(tab, file.replace(from, to))
    expect tab.has_text(css("dialog [role=alert]"), reason)
    tab.click("Cancel")
  }

  expect text_of(tab, ".painting-menu") == "Practice painting"
  open_file(tab, file)
  expect text_of(tab, ".painting-menu") == "Still Life with Lemons"
}

test "she's told as she saves a file that it won't open, if the browser's record is ambiguous" {
  tab = open_tab("/")
  answer(tab, "Lifted", "Color on swab")
  stored = saved(tab) else panic("it has saved")
  tab.store(:unsent, "studio", stored.replace("Ethanol", "acetone"))
  save_to_a_file(tab)
  expect text_of(tab, "body").contains("won't open")
}

test "whatever the browser holds, its file opens unless she was told why it wouldn't" {
  (from, to) = each(
    ("Ethanol", "Spirit of wine"),
    ("Ethanol", "ACETONE "),
    ("Red cloth", "lemons"),
    (`"solvent":1`, `"solvent":2`),
    (`,"is_on_hand":true`, ""),
  )

  tab = open_tab("/")
  answer(tab, "Lifted", "Color on swab")
  stored = saved(tab) else panic("it has saved")
  tab.store(:unsent, "studio", stored.replace(from, to))

  laptop = open_tab("/", browser: "laptop")
  open_file(laptop, save_to_a_file(tab))
  refusal = laptop.texts(css("dialog [role=alert]")).first()
  expect tab.texts(css(".report .alert")).first()
    == refusal.map(it => "It was saved, but won't open until this is put right. {it}")
}

test "a file that isn't a record is refused" {
  tab = open_tab("/")
  open_file(tab, `{"title": "Harbor"}`)
  expect tab.has_text(css("dialog [role=alert]"), "isn't a record")
  tab.click("Cancel")
  expect text_of(tab, ".painting-menu") == "Practice painting"
}

test "names that run from right to left are saved just as she typed them" {
  (mild, strong) = each(("איזואוקטן", "אתנול"), ("إيزوأوكتان", "إيثانول"))
  tab = open_colors([jug()])
  tab.click("Solvents")
  for (was, name) in [("Isooctane", mild), ("Ethanol", strong)] {
    rename_solvent(tab, was, name)
    tab.click("Rename it")
  }

  save_to_a_file(tab)
  opened = record.parse(tab.downloads()[0].text())
  expect opened.shelf.solvents.map((_, it) => it.name) == [mild, "Acetone", strong]
}
