import colors
import random { Rng }
import ../estimate/plane
import ../estimate/region { Region }
import ../practice/layers { Layers }
import ../rules/blend { Blend }
import ../rules/samples { acetone, clean, three_solvents, twelve_solvents }
import ../rules/shelf { Shelf }
import ../rules/trial { PaintResult, Trial, VarnishResult }
import ./reasons

fn add_area(edit painting: Painting, name: Str) -> AreaId {
  painting.add_area(name, colors.rgb(136, 170, 221)) else panic("the name is taken")
}

test "a success on one color changes neither the estimate nor the advice for another" {
  var painting = Painting("Study", three_solvents())
  (sky, cloak) = (add_area(edit painting, "Sky"), add_area(edit painting, "Cloak"))
  before = assess(painting, cloak)
  expect painting.record(sky, clean(Blend.neat(acetone))) == :saved
  expect assess(painting, cloak) == before
  expect assess(painting, sky) != before
}

fn random_region(edit rng: Rng, dispersion: F64, polar: F64, least_radius: F64) -> Region {
  center = plane.at(dispersion + 9.0 * rng.normal(), polar + 7.0 * rng.normal())
  radius = least_radius + (28.0 - least_radius) * rng.float()
  Region(center, radius * 1.2, radius / 1.2, 3.0 * rng.float())
}

// Does as the guide says until it concludes.
fn follow_advice(shelf: Shelf, swab: fn(Blend) -> Trial) -> (Advice, List<Trial>) {
  var painting = Painting("Study", shelf)
  area = add_area(edit painting, "Sky")
  loop {
    latest = assess(painting, area).advice
    :test(blend) = latest else return (latest, painting.trials_on(area).list())
    expect painting.record(area, swab(blend)) == :saved
  }
}

// The dispersion of the mildest recipe that really works, found by trying every one.
fn truly_mildest(layers: Layers) -> Int? {
  shelf = three_solvents()
  working = shelf.recipes().filter(recipe => layers.swab(shelf, recipe).is_clean())
  working.map(recipe => Int(shelf.place_of(recipe).dispersion)).max()
}

test "on a hundred hidden paintings, it finds nearly the mildest blend in a few swabs" {
  set_time_limit(2m)
  shelf = three_solvents()
  var rng = random.new(7)
  var swabs = 0, damage = 0, solvable = 0, solved = 0, tenths_short = 0
  for _ in 0..100 {
    varnish = random_region(edit rng, 50.0, 24.0, 14.0)
    layers = Layers { varnish, paint: random_region(edit rng, 44.0, 27.0, 8.0) }
    (conclusion, trials) = follow_advice(shelf, blend => layers.swab(shelf, blend))
    swabs += trials.size
    damage += trials.count(trial => trial.moved_paint())

    best = truly_mildest(layers) else {
      expect conclusion is :stop(_)
      continue
    }

    solvable += 1
    :recommend(blend) = conclusion else continue
    solved += 1
    tenths_short += best - shelf.place_of(blend).dispersion
  }

  expect swabs < 600 and damage < 50
  expect solvable < 100 and solved * 100 >= solvable * 85
  expect tenths_short < solved * 15
}

// A varnish over tough paint, which softens at one fd or less, and lifts at another or less.
fn follow_on_stubborn(shelf: Shelf, softens_at: Int, lifts_at: Int?) -> (Advice, List<Trial>) {
  follow_advice(shelf, blend => {
    tenths = shelf.place_of(blend).dispersion
    varnish: VarnishResult = if lifts_at is some(fd) and tenths <= fd * 10 {
      :lifted
    } else if tenths <= softens_at * 10 {
      :softened
    } else {
      :untouched
    }

    Trial { blend, varnish, paint: :sound }
  })
}

test "on a varnish that only softens, it reaches fd 50 and stops within 15 swabs" {
  shelf = each(three_solvents(), twelve_solvents())
  (conclusion, trials) = follow_on_stubborn(shelf, 75, none)
  expect conclusion is :stop(_) and trials.size <= 15
  expect trials.any(trial => shelf.place_of(trial.blend).dispersion <= 500)
}

test "a varnish that softens at fd 75 and lifts at 50 gets its blend within 15 swabs" {
  shelf = three_solvents()
  (conclusion, trials) = follow_on_stubborn(shelf, 75, 50)
  expect trials.size <= 15
  expect conclusion is :recommend(blend)
    and trials.has(clean(blend))
    and shelf.place_of(blend).dispersion <= 500
}

type SoftensAt = Int where 60 <= it <= 100
type LiftsAt = Int where 45 <= it <= 60

test "however widely a varnish softens first, the swabs reach a blend that lifts it" (
  softens_at: SoftensAt,
  lifts_at: LiftsAt,
  has_twelve: Bool,
) {
  set_time_limit(2m)
  shelf = if has_twelve { twelve_solvents() } else { three_solvents() }
  expect follow_on_stubborn(shelf, softens_at, lifts_at).0 is :recommend(_)
}

// Answers needn't agree with any real painting, or with each other.
test "whatever the answers, the advice can be put into words" (
  answers: List<(VarnishResult, PaintResult)>,
) {
  set_time_limit(2m)
  var painting = Painting("Study", three_solvents())
  area = add_area(edit painting, "Sky")
  for (varnish, paint) in answers {
    (shelf, trials) = (copy painting.shelf, painting.trials_on(area).list())
    latest = assess(painting, area)
    match latest.advice {
      :test(blend) => {
        odds = latest.forecast.odds_at(shelf.place_of(blend))
        expect odds.harm <= 0.3
        expect not reasons.for_trial(shelf, trials, blend, odds).is_empty()
        expect painting.record(area, Trial { blend, varnish, paint }) == :saved
      }
      :recommend(blend) => return expect_sentence(reasons.for_recommendation(shelf, trials, blend))
      :stop(reason) => return expect_sentence(reasons.for_stopping(shelf, trials, reason))
      :add_solvents => panic("there are three")
      :withheld => panic("only a tab withholds it")
    }
  }
}

fn expect_sentence(text: Str) { expect text.ends_with(".") }
