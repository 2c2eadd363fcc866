// A tab that holds changes it couldn't save doesn't take in what other tabs save after that.
import random
import test_tabs { BrowserTab, css, open_tab, wait }
import ./rules/record
import ./rules/samples { clean, color, jug, ratio }
import ./steps {
  answer, has_no_alert, heading, open_colors, parts, pick_from_menu, recipe_shown, save_to_a_file,
  saved, storage_warnings, strike, text_of,
}

with test_tabs

fn says_it_is_behind(tab: BrowserTab) -> Bool {
  storage_warnings(tab).contains("missing another tab's changes")
}

// How many trials each color has in a file that's saved from this tab.
fn counts_in_file(tab: BrowserTab) -> List<Int> {
  text = save_to_a_file(tab).utf8() else panic("a record is text")
  tab.click("Testing")
  record.parse(text).areas.map((_, area) => area.trials.size)
}

// There's room again afterward.
fn record_while_full(tab: BrowserTab) {
  tab.set_storage_full(true)
  answer(tab, "Untouched", "Unchanged")
  tab.set_storage_full(false)
}

// It's on Sky, and has a trial on Hill that it couldn't save. There's room again.
fn open_unsaved() -> BrowserTab {
  tab = open_colors([color("Sky", []), color("Hill", [])])
  tab.click("Hill")
  record_while_full(tab)
  tab.click("Sky")
  tab
}

test "a tab that couldn't save doesn't propose a blend that has since moved paint in another" {
  (behind, ahead) = (open_unsaved(), open_tab("/"))
  expect recipe_shown(ahead) == "4 parts Isooctane | 1 part Acetone"
  answer(ahead, "Lifted", "Color on swab")

  expect recipe_shown(behind) == ""
  expect says_it_is_behind(behind) and counts_in_file(behind) == [0, 1]

  behind.click("Test a blend of my own")
  answer(behind, "Untouched", "Unchanged")
  expect says_it_is_behind(behind) and counts_in_file(behind) == [1, 1]
  fresh = open_tab("/")
  expect text_of(fresh, ".trial-log tbody tr")
    == "1 4 Isooctane : 1 Acetone 89.4 6.4 4.2 Lifted Color on swab"

  behind.reload()
  expect has_no_alert(behind) and heading(behind) == "Stop: the regions lie too close"
}

test "a tab that's behind gives no advice in its Report, or on any other painting" {
  (behind, ahead) = (open_colors([jug(), color("Sky", [])]), open_tab("/"))
  behind.click("Sky")
  record_while_full(behind)
  for step in ["Solvents", "Add Xylene"] { ahead.click(step) }

  behind.click("Report")
  withheld = "There's no advice until this tab has caught up."
  expect behind.texts(css(".verdict")) == [withheld, withheld]
  expect behind.texts(css(".stats dd")) == ["4", "0", "0", "2"] and behind.count(css(".jar")) == 0
  pick_from_menu(behind, "Practice painting")
  behind.click("Testing")
  expect heading(behind) == "No advice until this tab has caught up" and recipe_shown(behind) == ""
}

test "a tab that can't save, but has missed nothing, goes on advising and saves when it can" {
  tab = open_colors([color("Sky", [])])
  tab.set_storage_full(true)
  answer(tab, "Untouched", "Unchanged")
  expect storage_warnings(tab).contains("couldn't be saved") and not says_it_is_behind(tab)
  expect heading(tab) == "Trial 2: try this blend"
  tab.set_storage_full(false)
  answer(tab, "Softened", "Unchanged")
  expect has_no_alert(tab)
  tab.reload()
  expect tab.texts(css(".mark")) == ["1", "2"]
}

test "her own blend stays in a tab that's behind, which says what it can't know, and picks none" {
  behind = open_unsaved()
  behind.click("Test a blend of my own")
  answer(open_tab("/"), "Lifted", "Color on swab")
  expect text_of(behind, ".next-step .alert")
    == "This blend may have moved paint in a trial that this tab is missing."
  behind.click(css(".zoomable-frame"))
  wait(1s)
  expect parts(behind) == "4 | 1 | 0"
}

test "a tab is no longer behind once the other has undone its change, and it then saves" {
  (behind, ahead) = (open_unsaved(), open_tab("/"))
  answer(ahead, "Lifted", "Color on swab")
  expect heading(behind) == "No advice until this tab has caught up"
  strike(ahead, 1)
  expect not says_it_is_behind(behind)
  answer(behind, "Untouched", "Unchanged")
  expect has_no_alert(behind) and counts_in_file(ahead) == [1, 1]
}

test "a tab that has undone its own unsaved change catches up by itself" {
  (behind, ahead) = (open_unsaved(), open_tab("/"))
  answer(ahead, "Lifted", "Color on swab")
  behind.click("Hill")
  strike(behind, 1)
  behind.click("Sky")
  expect has_no_alert(behind) and heading(behind) == "Stop: the regions lie too close"
  expect counts_in_file(ahead) == [1, 0]
}

test "a save that a tab didn't hear of counts as missed only if it came after its own failed" {
  ahead = open_colors([color("Sky", []), color("Hill", [])])
  before = saved(ahead)
  answer(ahead, "Lifted", "Color on swab")
  after = saved(ahead)
  ahead.close()

  tab = open_tab("/")
  tab.store(:unsent, "studio", before)
  tab.click("Hill")
  unheard_before = each(0, 1)
  for trial in 0..2 {
    if trial == unheard_before { tab.store(:unsent, "studio", after, is_heard: false) }
    record_while_full(tab)
  }

  expect says_it_is_behind(tab) == (unheard_before == 1)
  expect counts_in_file(tab) == [1 - unheard_before, 2] and saved(tab) == after
}

// Whether each place that can put a blend forward does so, while Sky is untested.
fn advice_shown(tab: BrowserTab) -> List<Bool> {
  tab.click("Sky")
  at_bench = [".next-step .recipe", ".offer", ".chart .target", ".choose .found"].map(
    it => tab.count(css(it)) > 0
  )
  tab.click("Wall")
  can_settle = tab.count(css(".settle")) > 0
  tab.click("Report")
  in_report = [".jar", ".verdict.success", ".target"].map(it => tab.count(css(it)) > 0)
  tab.click("Testing")
  at_bench + [can_settle] + in_report
}

fn hill_log(tab: BrowserTab) -> List<Text> {
  tab.click("Hill")
  tab.texts(css(".trial-log tbody tr > :nth-child(6)"))
}

// What a tab should hold for Hill, and how that stands to what's saved.
data Held { log: List<Text> = [], is_unsaved: Bool = false, has_missed: Bool = false }

test "whenever storage is full, a tab advises just while it has all that's saved, and erases none" {
  set_time_limit(4m)
  var rng = random.new(each(0..4))
  logs = [jug(), color("Sky", []), color("Wall", [clean(ratio(2, 1))]), color("Hill", [])]
  tabs = [open_colors(logs), open_tab("/")]
  for tab in tabs { tab.set_frame_rate(5) }
  var on_record = List<Text>(), held = [Held {}, Held {}]
  for _ in 0..8 {
    at = rng.below(2)
    (tab, is_full) = (tabs[at], rng.below(3) == 0)
    if rng.below(6) == 0 {
      tab.reload()
      held[at] = Held { log: on_record }
    } else {
      varnish = ["Untouched", "Softened"][rng.below(2)]
      for step in ["Hill", "Test a blend of my own"] { tab.click(step) }
      tab.set_storage_full(is_full)
      answer(tab, varnish, "Unchanged")
      tab.set_storage_full(false)
      held[at].log.push(varnish)
      held[at].is_unsaved = is_full or held[at].has_missed
      if not held[at].is_unsaved {
        on_record = held[at].log
        edit other = held[1 - at]
        if other.is_unsaved { other.has_missed = true } else { other.log = on_record }
      }
    }

    for i, expected in held {
      expect advice_shown(tabs[i]) == List.filled(8, not expected.has_missed)
      expect says_it_is_behind(tabs[i]) == expected.has_missed
      expect hill_log(tabs[i]) == expected.log
    }
  }

  expect hill_log(open_tab("/")) == on_record
}
