// Only looking at the chart never changes which blend a trial is logged for.
import random { Rng }
import test_tabs { BrowserTab, css, wait }
import ./rules/samples { color, jug }
import ./steps { open_colors, parts, text_of }

with test_tabs

fn chart() -> Text { css(".zoomable-frame") }

fn is_zoomed(tab: BrowserTab) -> Bool { tab.count(css(".key.zoomed")) == 1 }

// Sky has Jug's 3 : 1 on its card, with both answers chosen.
fn open_offer(is_phone: Bool = false) -> BrowserTab {
  tab = open_colors([jug(), color("Sky", [])])
  tab.set_frame_rate(5)
  if is_phone { tab.resize(390, 800) }
  for step in ["Sky", "Try 3 Isooctane : 1 Ethanol first", "Lifted", "Unchanged"] {
    tab.click(step)
  }

  tab
}

fn is_as_she_left_it(tab: BrowserTab) -> Bool {
  parts(tab) == "3 | 0 | 1" and tab.is_checked("Lifted") and tab.is_checked("Unchanged")
}

// These are pixels from the middle of the chart.
fn point_at(tab: BrowserTab, right: F64, down: F64) {
  frame = tab.bounding_box(chart())
  tab.point_at(chart(), frame.width / 2.0 + right, frame.height / 2.0 + down)
}

test "a double click or a double tap zooms in, and the trial is logged for the blend that she took" {
  is_phone = each(false, true)
  tab = open_offer(is_phone: is_phone)
  if is_phone {
    for _ in 0..2 { tab.tap(chart()) }
  } else {
    tab.double_click(chart())
  }

  wait(1s)
  expect is_zoomed(tab)
  expect is_as_she_left_it(tab)
  tab.click("Record this trial")
  expect text_of(tab, ".trial-log tbody tr")
    == "1 3 Isooctane : 1 Ethanol 84.0 4.5 11.5 Lifted Unchanged"
}

test "a single click picks a blend, which a double click elsewhere leaves, however soon it comes" {
  tab = open_offer()
  tab.click(chart())
  wait(each(0ms, 1s))
  point_at(tab, 100.0, 100.0)
  tab.double_click(chart())
  wait(1s)
  expect is_zoomed(tab)
  expect parts(tab) == "0 | 7 | 1"
}

test "of two quick clicks that are far apart, the later one's blend stays" {
  tab = open_offer()
  point_at(tab, 100.0, 100.0)
  tab.pointer_down()
  tab.pointer_up()
  tab.click(chart())
  wait(500ms)
  expect parts(tab) == "0 | 7 | 1" and not is_zoomed(tab)
}

test "a single tap picks a blend, zoomed in or not" {
  tab = open_offer(is_phone: true)
  if each(false, true) { tab.click("Zoom in") }
  tab.tap(chart())
  wait(500ms)
  expect parts(tab) != "3 | 0 | 1" and not tab.is_checked("Lifted")
}

test "a click that she follows at once with another step leaves the next card alone" {
  set_time_limit(2m)
  tab = open_offer()
  for step in ["Jug", "Test a blend of my own", "Sky"] { tab.click(step) }
  for step in ["Lifted", "Unchanged"] { tab.click(step) }
  tab.click(chart())
  tab.click(each("Jug", "Record this trial", "Back to the guide's advice", "More Acetone"))
  before = parts(tab)
  wait(1s)
  expect parts(tab) == before
}

type Gesture =
  | clicks
  | taps
  | drag
  | drag_and_back
  | slide
  | tap_and_slide
  | pinch
  | wheel
  | buttons
  | keys

// Makes the gesture at a random place that's on the triangle, and at a random pace.
fn look(tab: BrowserTab, gesture: Gesture, edit rng: Rng) {
  frame = tab.bounding_box(chart())
  x = frame.width * (0.42 + 0.16 * rng.float())
  y = frame.height * (0.45 + 0.25 * rng.float())
  reach = 15.0 + 60.0 * rng.float()
  pause = Duration.from_ms(rng.below(170))
  match gesture {
    :clicks => for i in 0..2 + rng.below(3) {
      tab.point_at(chart(), x + F64(i % 2 * rng.below(22)), y)
      tab.pointer_down()
      wait(pause)
      tab.pointer_up()
      wait(pause)
    }
    :taps => for i in 0..2 + rng.below(3) {
      tab.finger_down(chart(), x, y + F64(i % 2 * rng.below(22)))
      tab.finger_up()
      wait(pause * 2)
    }
    :drag | :drag_and_back => {
      tab.point_at(chart(), x, y)
      tab.pointer_down()
      tab.point_at(chart(), x + reach, y)
      if gesture == :drag_and_back { tab.point_at(chart(), x, y) }
      tab.pointer_up()
    }
    :slide | :tap_and_slide => {
      if gesture == :tap_and_slide {
        tab.finger_down(chart(), x, y)
        tab.finger_up()
        wait(pause)
      }

      tab.finger_down(chart(), x, y)
      tab.finger_move(chart(), x - reach, y)
      tab.finger_up()
    }
    :pinch => {
      tab.finger_down(chart(), x, y)
      tab.finger_down(chart(), x + 50.0, y, finger: 2)
      tab.finger_move(chart(), x + 50.0 + reach, y, finger: 2)
      for finger in [2, 1] { tab.finger_up(finger: finger) }
    }
    :wheel => tab.scroll_by(chart(), 0.0, -reach)

    // She may go on pressing one once it has nothing more to do.
    :buttons => for label in ["Zoom in", "Zoom in", "Zoom in", "Zoom out"] {
      (button, panel) = (tab.bounding_box(label), tab.bounding_box(css(".chart-panel")))
      tab.point_at(css(".chart-panel"), button.x - panel.x + 9.0, button.y - panel.y + 9.0)
      tab.pointer_down()
      tab.pointer_up()
      wait(pause * 6)
    }
    :keys => for key in ["+", "left", "down", "enter", "space", "-"] { tab.press_in(chart(), key) }
  }

  wait(1s)
}

test "no way of zooming or moving the chart changes her blend or her answers" {
  set_time_limit(4m)
  seed = each(0..4)
  var rng = random.new(seed), gestures = Gesture.all.list()
  rng.shuffle(edit gestures)
  tab = open_offer(is_phone: seed % 2 == 1)
  for gesture in gestures {
    // Half of the runs make each gesture on the whole chart, and the others go on from the last.
    if seed < 2 { tab.press_in(chart(), "0") }
    look(tab, gesture, edit rng)
    expect (gesture, is_as_she_left_it(tab)) == (gesture, true)
  }
}
