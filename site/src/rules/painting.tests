import colors
import ./blend { Blend }
import ./samples { acetone, clean, ethanol, harmful, isooctane, three_solvents }

const sky = 1
const cloak = 2

fn two_colors() -> Painting {
  var painting = Painting("Study", three_solvents())
  _ = painting.add_area("Sky", colors.rgb(136, 170, 221))
  _ = painting.add_area("Cloak", colors.rgb(170, 34, 34))
  painting
}

test "a trial is recorded on its own area alone" {
  var painting = two_colors()
  expect painting.record(sky, clean(Blend.neat(acetone))) == :saved
  expect painting.trials_on(sky) == [clean(Blend.neat(acetone))]
  expect painting.trials_on(cloak).is_empty()
}

test "a trial needs an area and solvents that exist" {
  var painting = two_colors()
  expect painting.record(9, clean(Blend.neat(acetone))) == :outdated
  expect painting.record(sky, clean(Blend.neat(9))) == :outdated
  expect painting == two_colors()
}

test "striking the same trial twice doesn't take out the next one" {
  var painting = two_colors()
  (mistake, damage) = (clean(Blend.neat(acetone)), harmful(Blend.neat(ethanol)))
  expect painting.record(sky, mistake) == :saved and painting.record(sky, damage) == :saved
  expect painting.strike(sky, 0, [mistake, damage]) == :saved
  expect painting.strike(sky, 0, [mistake, damage]) == :outdated
  expect painting.trials_on(sky) == [damage]
}

test "striking one of several trials that are alike takes out just that one" {
  var painting = two_colors()
  (repeated, damage) = (clean(Blend.neat(acetone)), harmful(Blend.neat(ethanol)))
  for trial in [repeated, damage, repeated] { expect painting.record(sky, trial) == :saved }
  expect painting.strike(sky, 2, [repeated, damage, repeated]) == :saved
  expect painting.trials_on(sky) == [repeated, damage]
}

test "a blend is settled for once, on its own area alone, until she keeps looking there" {
  var painting = two_colors()
  (one, other) = (Blend.neat(acetone), Blend.neat(ethanol))
  for blend in [one, other, one] { painting.settle(sky, blend) }
  painting.settle(9, one)
  painting.keep_looking(cloak)
  expect painting.settled_on(sky) == [one, other] and painting.settled_on(cloak).is_empty()
  painting.keep_looking(sky)
  expect painting == two_colors()
}

test "a solvent can be removed only while no trial has used it" {
  var painting = two_colors()
  expect painting.record(cloak, harmful(Blend.neat(acetone))) == :saved
  expect painting.remove_solvent(acetone) == :in_use
  expect painting.remove_solvent(isooctane) == :saved
  expect painting.shelf.on_hand() == [acetone, ethanol]
}

fn correct(edit painting: Painting, id: SolventId, solvent: Solvent) -> Outcome {
  painting.correct_solvent(id, painting.shelf.entry(id) else panic("it's listed"), solvent)
}

fn relabel(edit painting: Painting, id: AreaId, name: Str) -> Outcome {
  shown = copy painting.areas.get(id) else panic("it's listed")
  painting.relabel_area(id, shown, name, shown.color)
}

test "a name that's taken is refused, but a solvent or an area can keep its own" {
  var painting = two_colors()
  (twin, gray) = (samples.solvent(" acetone", 480, 310, 210), colors.rgb(128, 128, 128))
  expect painting.add_solvent(twin) == :name_taken
    and correct(edit painting, ethanol, twin) == :name_taken
  expect painting.add_area("SKY", gray) is none
    and relabel(edit painting, cloak, "SKY") == :name_taken
  expect painting == two_colors()
  expect correct(edit painting, acetone, twin) == :saved
    and relabel(edit painting, sky, "SKY") == :saved
  expect painting.shelf.solvent(acetone) == twin and painting.areas.get(sky)?.name == "SKY"
}

test "a new solvent doesn't inherit what was said about a removed one" {
  var painting = two_colors()
  fussy = Solvent { ..painting.shelf.solvent(isooctane), wont_mix_with: [ethanol] }
  expect correct(edit painting, isooctane, fussy) == :saved
  expect painting.shelf.would_separate(isooctane, ethanol)
  expect painting.remove_solvent(ethanol) == :saved
  expect painting.add_solvent(samples.solvent("Xylene", 830, 50, 120)) == :saved
  xylene = ethanol + 1
  expect painting.shelf.solvent(xylene).name == "Xylene"
    and not painting.shelf.solvents.has(ethanol)
  expect painting.shelf.separating_from(isooctane).is_empty()
}

test "a saved record is refused if a trial names a solvent that isn't listed" {
  var painting = two_colors()
  expect painting.record(sky, clean(Blend.neat(acetone))) == :saved
  saved = json.encode(painting)
  expect json.try_decode<Painting>(saved) == painting
  expect json.try_decode<Painting>(saved.replace(`"solvent":2`, `"solvent":9`)) is none
  expect json.try_decode<Painting>(saved.replace(`"parts":1`, `"parts":1.5`)) is none
}
