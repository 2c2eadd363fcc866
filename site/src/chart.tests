import test_tabs { BrowserTab, css, open_tab, wait }
import ./chart/geometry
import ./estimate/forecast { Forecast }
import ./practice/still_life
import ./rules/samples { acetone, ethanol, harmful, inert, isooctane, mix }
import ./steps { answer, clear_area, number, text_of }
import ./wording

with test_tabs

fn outline_shown(tab: BrowserTab, layer: Str) -> Text? {
  tab.attribute(css(".region.{layer} [data-percent='50']"), "d")
}

test "each answer reshapes both regions, for that area alone" {
  tab = open_tab("/")
  before = (outline_shown(tab, "varnish"), outline_shown(tab, "paint"))
  answer(tab, "Untouched", "Unchanged")
  answer(tab, "Lifted", "Color on swab")
  wait(1s)

  trials = [
    inert(mix([(isooctane, 4), (acetone, 1)])),
    harmful(mix([(isooctane, 2), (ethanol, 1)])),
  ]
  expected = Forecast(still_life.untouched().shelf, trials)
  expect outline_shown(tab, "varnish") == geometry.outline(expected.varnish, 0.5)
  expect outline_shown(tab, "paint") == geometry.outline(expected.paint, 0.5)
  expect outline_shown(tab, "varnish") != before.0 and outline_shown(tab, "paint") != before.1

  tab.click("Report")
  expect outline_shown(tab, "paint") == geometry.outline(expected.paint, 0.5)

  tab.click("Testing")
  tab.click("Lemons")
  wait(1s)
  expect (outline_shown(tab, "varnish"), outline_shown(tab, "paint")) == before
}

test "a trial is marked where its blend lies" {
  tab = open_tab("/")
  answer(tab, "Softened", "Unchanged")

  // Across by 89.4 + 6.4 / 2, and up by 6.4% of the height.
  expect tab.attribute(css(".mark.softened"), "transform") == "translate(92.60 81.06) scale(1)"
}

test "the practice painting's true edges show only once an area is concluded" {
  tab = open_tab("/")
  expect tab.count(css(".true-edge")) == 0
  clear_area(tab)
  expect tab.count(css(".true-edge")) == 2 and tab.is_visible("The true edges")
  expect number(tab.attribute(css(".paint > .true-edge"), "rx")) == 13.0

  // The jug's paint is centered on fd 38 and fp 42.
  expect (tab.attribute(css("g.paint:has(> .true-edge)"), "transform") else "").starts_with(
    "translate(59.00 50.23)"
  )
}

fn point_at_acetone(tab: BrowserTab) {
  dot = tab.bounding_box(css(".solvent[data-name=Acetone] circle"))
  page = tab.bounding_box(css("body"))
  tab.point_at(css("body"), dot.x + dot.width / 2.0 - page.x, dot.y + dot.height / 2.0 - page.y)
}

fn reads_acetone(tab: BrowserTab) -> Bool {
  words = text_of(tab, ".readout li:first-child").words().list()
  values = words.filter_map(word => word.to_float())
  values.size == 3 and values[0].is_near(47.0, 0.3) and values[1].is_near(32.0, 0.3)
}

test "pointing at the chart reads its values, zoomed in or not" {
  tab = open_tab("/")
  tab.resize(1366, 800)
  expect tab.bounding_box(css(".triangle")).width > 600.0
  point_at_acetone(tab)
  expect reads_acetone(tab)
  shelf = still_life.untouched().shelf
  odds = Forecast(shelf, []).odds_at(shelf.solvent(acetone).place)
  expect tab.texts(css(".readout b")) == [wording.chance(odds.lift), wording.chance(odds.harm)]
  tab.click("Zoom in")
  wait(1s)
  (frame, target) =
    (tab.bounding_box(css(".zoomable-frame")), tab.bounding_box(css(".target .ring")))
  expect target.x < frame.x + frame.width and target.y < frame.y + frame.height
  point_at_acetone(tab)
  expect reads_acetone(tab)
  tab.hover(css("h1"))
  expect tab.count(css(".readout")) == 0
}

test "the picture has a window in its varnish for each trial that lifted it" {
  tab = open_tab("/")
  answer(tab, "Untouched", "Unchanged")
  answer(tab, "Lifted", "Swelled")
  varnish = tab.attribute(css(".jug .varnish"), "d") else ""
  expect varnish.ends_with("ZM166 128a4 4 0 0 0 8 0a4 4 0 0 0 -8 0Z")
    and not varnish.contains("M156 128")
  expect tab.attribute(css(".jug .spot.damage"), "cx") == "170"
}
