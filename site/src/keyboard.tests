// What a mouse can do on the chart has to be possible without one.
import test_tabs { BrowserTab, css, open_tab }
import ./estimate/forecast { Forecast }
import ./rules/blend { Blend }
import ./rules/painting { Painting }
import ./rules/record
import ./rules/samples { acetone, ethanol, isooctane, three_solvents }
import ./rules/shelf { Shelf }
import ./rules/teas
import ./rules/trial { Trial }
import ./steps { add_area, answer, open_file, parts, text_of }
import ./wording

with test_tabs

fn open_mixer(shelf: Shelf) -> BrowserTab {
  tab = open_tab("/")
  open_file(tab, record.write(Painting("Harbor", shelf)))
  add_area(tab, "Sky")
  tab.click("Test a blend of my own")
  tab
}

fn press_if_offered(tab: BrowserTab, button: Str) {
  if tab.count(button) > 0 and not tab.is_disabled(button) { tab.press_in(button, "enter") }
}

// Tries each of the mixer's buttons that could lead toward a blend.
fn work_toward(tab: BrowserTab, shelf: Shelf, blend: Blend) {
  press_if_offered(tab, "Only {shelf.solvent(blend.portions[0].solvent).name}")
  for _ in 0..20 {
    for id, solvent in shelf.solvents {
      count =
        text_of(tab, "[aria-label='Parts of {solvent.name}']").to_int() else panic("no number")
      if count < blend.parts_of(id) { press_if_offered(tab, "More {solvent.name}") }
      if count > blend.parts_of(id) { press_if_offered(tab, "Less {solvent.name}") }
    }

    if is_set_out(tab, shelf, blend) { return }
  }
}

fn is_set_out(tab: BrowserTab, shelf: Shelf, blend: Blend) -> Bool {
  tab.attribute(css(".answers"), "aria-label") == "{wording.recipe(shelf, blend)} on Sky"
}

fn look_up(tab: BrowserTab, dispersion: Str, polar: Str) -> Text {
  if not tab.is_visible("fd to look up") { tab.press_in("Look up a place", "enter") }
  tab.type("fd to look up", dispersion)
  tab.type("fp to look up", polar)
  text_of(tab, ".lookup li")
}

test "the chances at a place that she can't mix can be read without a pointer" {
  tab = open_tab("/")
  expect look_up(tab, "18", "28").starts_with("fd 18 · fp 28 · fh 54 | Lifts varnish ")
}

test "anywhere on the triangle, a place that's typed reads as the area's estimate has it" {
  tab = open_tab("/")
  answer(tab, "Lifted", "Swelled")
  shelf = three_solvents()
  swab = Trial {
    blend: samples.mix([(isooctane, 4), (acetone, 1)]),
    varnish: :lifted,
    paint: :swelled,
  }

  estimate = Forecast(shelf, [swab])
  for dispersion in 0..=1000 by 250 {
    for polar in 0..=1000 by 250 {
      reading = look_up(tab, wording.points(dispersion), wording.points(polar))
      place = teas.from_fractions(dispersion, polar, 1000 - dispersion - polar) else {
        expect reading == "" and tab.has_text(css(".lookup"), "add up to 100 at most")
        continue
      }

      odds = estimate.odds_at(place)
      expect reading
        == "{wording.values(place)} | Lifts varnish {wording.chance(odds.lift)} | Moves paint {wording.chance(odds.harm)}"
    }
  }
}

fn mark_as_separating(edit shelf: Shelf, id: Int, other: Int) {
  if edit shelf.solvents.get(id) is some(solvent) { solvent.wont_mix_with.push(other) }
}

test "a solvent that mixes with none of the others can be tested neat" {
  var shelf = three_solvents()
  for other in [isooctane, acetone] { mark_as_separating(edit shelf, ethanol, other) }
  tab = open_mixer(shelf)
  expect parts(tab) == "4 | 1 | 0"
  work_toward(tab, shelf, Blend.neat(ethanol))
  expect is_set_out(tab, shelf, Blend.neat(ethanol))
}

test "whichever solvents won't mix, the keyboard can set out a blend of any that do" {
  var shelf = three_solvents()
  for (id, other) in [(isooctane, acetone), (isooctane, ethanol), (acetone, ethanol)] {
    if each(false, true) { mark_as_separating(edit shelf, id, other) }
  }

  tab = open_mixer(shelf)
  for ids in [[3].list(), [1, 2], [2], [2, 3], [1], [1, 3], [1, 2, 3]] {
    blend = samples.mix(ids.map(id => (id, 2)))
    if not shelf.can_mix(blend) { continue }
    work_toward(tab, shelf, blend)
    expect is_set_out(tab, shelf, blend)
  }
}
