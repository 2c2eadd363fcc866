import random { Rng }
import ../rules/samples {
  Log, acetone, clean, color, ethanol, inert, isooctane, mix, painting_of, ratio, softened, swelled,
  three_solvents,
}
import ../rules/shelf { Shelf }
import ../rules/trial { Trial, mildest_success }

// As if she had settled wherever she could.
fn mildest_successes(painting: Painting) -> Map<AreaId, Blend> {
  var found = Map<AreaId, Blend>()
  for id, area in painting.areas {
    blend = mildest_success(painting.shelf, area.trials) else continue
    if not is_near_damage(painting.shelf, area.trials, painting.shelf.place_of(blend)) {
      found[id] = blend
    }
  }

  found
}

// Each color has a success with each of its blends.
fn jars_for(successes: [List<Blend>], shelf: Shelf = three_solvents()) -> List<Jar> {
  logs = List.filled_by(successes.size, i => color("Color {i}", successes[i].map(clean)))
  painting = painting_of(logs, shelf: shelf)
  plan_for(painting, mildest_successes(painting)).jars
}

// Neat solvents with these values of fd, in tenths, whose ids count from 1.
fn shelf_at(values: [Int]) -> Shelf {
  var shelf = Shelf {}
  for i, fd in values {
    shelf.solvents[i + 1] = samples.solvent("S{i}", fd, 1000 - fd, 0)
  }

  shelf
}

fn neat(ids: [Int]) -> List<Blend> { ids.map(id => Blend.neat(id)) }

fn jar(id: Int, colors: [AreaId]) -> Jar { Jar { blend: Blend.neat(id), colors } }

test "a jar may be just 5 points stronger than a color's recommendation, and no more" {
  logs = [neat([1, 2]), neat([2])]
  expect jars_for(logs, shelf: shelf_at([800, 750])) == [jar(2, [1, 2])]
  expect jars_for(logs, shelf: shelf_at([800, 749])) == [jar(1, [1]), jar(2, [2])]
}

test "a jar that's picked first is dropped if all of its colors take milder ones" {
  logs = [neat([1, 3]), neat([1, 3]), neat([2, 3]), neat([2, 3]), neat([1]), neat([2])]
  expect jars_for(logs, shelf: shelf_at([800, 790, 780])) == [jar(1, [1, 2, 5]), jar(2, [3, 4, 6])]
}

test "it isn't always the fewest jars" {
  logs = [neat([1, 2]), neat([1, 2]), neat([1, 3]), neat([1, 3]), neat([2]), neat([3])]
  expect jars_for(logs, shelf: shelf_at([800, 790, 780]))
    == [jar(1, [1, 2, 3, 4]), jar(2, [5]), jar(3, [6])]
}

test "of two that are as mild, a color takes the one that was picked earlier" {
  logs = [neat([1]), neat([1, 2]), neat([2]), neat([2])]
  expect jars_for(logs, shelf: shelf_at([800, 800])) == [jar(2, [2, 3, 4]), jar(1, [1])]
}

test "a tie goes to the first in the logs, even if it failed there" {
  painting = painting_of(
    [color("Sky", [inert(Blend.neat(2))]), color("Sea", neat([1, 2]).map(clean))],
    shelf: shelf_at([800, 800]),
  )

  expect plan_for(painting, mildest_successes(painting))
    == Plan { jars: [jar(2, [2])], not_cleared: [1] }
}

// The model works from the ticket's words. It writes a blend as its parts of Isooctane, Acetone and
// Ethanol, in lowest terms.
type Amounts = List<Int>

fn amounts_of(blend: Blend) -> Amounts {
  parts = [isooctane, acetone, ethanol].map(id => blend.parts_of(id))
  parts.map(it => it / parts[0].gcd(parts[1]).gcd(parts[2]))
}

fn values_of(amounts: Amounts) -> List<Int> {
  [[1000, 470, 360], [0, 320, 180], [0, 210, 460]].map(row => {
    sum = amounts[0] * row[0] + amounts[1] * row[1] + amounts[2] * row[2]
    (F64(sum) / F64(amounts.sum())).round().to_int_clamped()
  })
}

fn model_serves(trials: [Trial], own: Blend?, amounts: Amounts, has_acetone: Bool) -> Bool {
  recommendation = own else return false
  here = values_of(amounts)
  same = trials.filter(it => amounts_of(it.blend) == amounts)
  is_clear = trials.filter(it => it.paint != :sound).all(it => {
    there = values_of(amounts_of(it.blend))
    [0, 1, 2].sum(i => (here[i] - there[i]).pow(2)) > 2 * 40 * 40
  })

  not same.is_empty()
    and same.all(it => it.varnish == :lifted and it.paint == :sound)
    and (has_acetone or amounts[1] == 0)
    and is_clear
    and values_of(amounts_of(recommendation))[0] - here[0] <= 50
}

fn model_jars(
  logs: [Log],
  recommended: Map<AreaId, Blend>,
  has_acetone: Bool,
) -> List<(Amounts, List<AreaId>)> {
  ids = List.filled_by(logs.size, i => i + 1)
  var served = Map<Amounts, List<AreaId>>()
  for log in logs {
    for trial in log.trials {
      amounts = amounts_of(trial.blend)
      served[amounts] = ids.filter(
        id => model_serves(logs[id - 1].trials, copy recommended.get(id), amounts, has_acetone)
      )
    }
  }

  var picked = Map<Amounts, List<AreaId>>()
  for _ in ids {
    var best: Amounts? = none, most = (0, Int.max_value())
    for amounts, colors in served {
      rank = (colors.count(id => not picked.any((_, it) => it.has(id))), values_of(amounts)[0])
      if rank > most { (best, most) = (some(copy amounts), rank) }
    }

    if best is some(amounts) { picked[amounts] = served.get(amounts) else [] }
  }

  var jars = picked.map((amounts, _) => (copy amounts, List<AreaId>()))
  for id in ids {
    var taken: Int? = none
    for i, colors in picked.values() {
      if not colors.has(id) { continue }
      if taken is some(other) and values_of(jars[other].0)[0] >= values_of(jars[i].0)[0] {
        continue
      }

      taken = i
    }

    if taken is some(i) { jars[i].1.push(id) }
  }

  jars.filter(it => not it.1.is_empty()).sorted_by(it => -values_of(it.0)[0])
}

// These lie close together, from fd 87.2 to 78.7, and 3 : 1 is as mild as the two after it.
fn random_trial(edit rng: Rng) -> Trial {
  blends = [
    ratio(4, 1),
    ratio(3, 1),
    mix([(ethanol, 2), (isooctane, 6)]),
    mix([(isooctane, 16), (acetone, 3), (ethanol, 3)]),
    mix([(isooctane, 7), (acetone, 3)]),
    ratio(5, 2),
    ratio(10, 4),
    ratio(2, 1),
  ]

  blend = blends[rng.below(blends.size)]
  match rng.below(10) {
    0 => swelled(clean(blend))
    1 => softened(blend)
    else => clean(blend)
  }
}

test "whatever the logs, the plan is the model's, and clears just the colors with a recommendation" (
  seed: u32,
  has_acetone: Bool,
) {
  var rng = random.new(seed)
  logs = List.filled_by(rng.below(9), i => {
    color("Color {i}", List.filled_by(rng.below(6), _ => random_trial(edit rng)))
  })

  var painting = painting_of(logs)
  painting.set_on_hand(acetone, has_acetone)
  var recommended = mildest_successes(painting)
  _ = recommended.swap_remove(rng.below(9))

  plan = plan_for(painting, recommended)
  expect plan.jars.map(
    it => ([isooctane, acetone, ethanol].map(id => it.blend.parts_of(id)), copy it.colors)
  ) == model_jars(logs, recommended, has_acetone)
  expect plan.not_cleared == painting.areas.keys().filter(id => not recommended.has(id))
}
