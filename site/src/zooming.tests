// Only looking at the chart never changes which blend a trial is logged for.
import test_tabs { BrowserTab, css, wait }
import ./rules/samples { color, jug }
import ./steps { open_colors, text_of }

with test_tabs

fn chart() -> Text { css(".zoomable-frame") }

fn parts(tab: BrowserTab) -> Text { text_of(tab, ".mixer output") }

fn is_zoomed(tab: BrowserTab) -> Bool { tab.count(css(".key.zoomed")) == 1 }

// Sky has Jug's 3 : 1 on its card, with both answers chosen.
fn open_offer(is_phone: Bool = false) -> BrowserTab {
  tab = open_colors([jug(), color("Sky", [])])
  if is_phone { tab.resize(390, 800) }
  for step in ["Sky", "Try 3 Isooctane : 1 Ethanol first", "Lifted", "Unchanged"] {
    tab.click(step)
  }

  tab
}

fn is_as_she_left_it(tab: BrowserTab) -> Bool {
  parts(tab) == "3 | 0 | 1" and tab.is_checked("Lifted") and tab.is_checked("Unchanged")
}

// These are pixels from the middle of the chart.
fn point_at(tab: BrowserTab, right: F64, down: F64) {
  frame = tab.bounding_box(chart())
  tab.point_at(chart(), frame.width / 2.0 + right, frame.height / 2.0 + down)
}

test "a double click or a double tap zooms in, and the trial is logged for the blend that she took" {
  is_phone = each(false, true)
  tab = open_offer(is_phone: is_phone)
  if is_phone {
    for _ in 0..2 { tab.tap(chart()) }
  } else {
    point_at(tab, 0.0, 0.0)
    tab.double_click(chart())
  }

  wait(1s)
  expect is_zoomed(tab)
  expect is_as_she_left_it(tab)
  tab.click("Record this trial")
  expect text_of(tab, ".trial-log tbody tr")
    == "1 3 Isooctane : 1 Ethanol 84.0 4.5 11.5 Lifted Unchanged"
}

test "a single click picks a blend, which a double click elsewhere leaves, however soon it comes" {
  tab = open_offer()
  point_at(tab, 0.0, 0.0)
  tab.click(chart())
  wait(each(0ms, 1s))
  point_at(tab, 100.0, 100.0)
  tab.double_click(chart())
  wait(1s)
  expect is_zoomed(tab)
  expect parts(tab) == "0 | 1 | 1"
}
