// The estimate and the advice for one color area of a painting. The page gets both from here alone.
import ../estimate/forecast { Forecast }
import ../rules/blend { Blend }
import ../rules/jar { JarSize }
import ../rules/measures { is_same_liquid }
import ../rules/painting { AreaId, Painting }
import ../rules/promises
import ../rules/trial { Trial }
import ./advice { Advice }
import ./risk

// If she has settled, the advice is a recommendation where the guide would have gone on.
pub data Assessment { forecast: Forecast, advice: Advice, is_settled: Bool = false }

// Each area gets its own assessment, and not a neighbor's.
pub fn assess_all(painting: Painting, is_behind: Bool) -> Map<AreaId, Assessment> {
  claim every id: AreaId { result.has(id) == painting.areas.has(id) }
  claim if not is_behind {
    every id, assessment in result { identical(assessment, assess(painting, id)) }
  }

  // With saved trials missing, any blend may be one that has moved paint.
  claim if is_behind {
    every _, assessment in result { assessment.advice is :withheld }
  }

  Map.of(painting.areas.keys(), id => {
    (id, if is_behind { estimate_only(painting, id) } else { assess(painting, id) })
  })
}

fn estimate_only(painting: Painting, area: AreaId) -> Assessment {
  Assessment { forecast: Forecast(painting.shelf, painting.trials_on(area)), advice: :withheld }
}

// The blend of each color that has a recommendation, in the colors' order.
pub fn recommendations(assessments: Map<AreaId, Assessment>) -> Map<AreaId, Blend> {
  claim every id, blend in result { assessments.get(id)?.advice == Advice.recommend(blend) }
  claim every id, assessment in assessments {
    result.has(id) == (assessment.advice is :recommend(_))
  }

  var found = Map<AreaId, Blend>()
  for id, assessment in assessments {
    if assessment.advice is :recommend(blend) { found[id] = blend }
  }

  found
}

pub fn assess(painting: Painting, area: AreaId) -> Assessment {
  spec unsettled = advice.advise(painting.shelf, painting.trials_on(area), result.forecast)
  spec within_reach = unsettled.could_settle_for(painting.shelf, painting.trials_on(area))

  // Settling counts just while she could still settle for that blend.
  claim result.is_settled
    == (within_reach is some(blend)
      and any named in painting.settled_on(area) { is_same_liquid(named, blend) })

  // At other times, every claim of `advise` holds of what the page gets.
  claim if result.is_settled {
    result.advice is :recommend(blend) and within_reach == blend
  } else {
    result.advice == unsettled
  }

  claim if result.advice is :test(blend) {
    promises.is_fit_to_try(painting.shelf, painting.trials_on(area), blend)
  }

  claim if result.advice is :test(blend) {
    risk.is_acceptable(painting.shelf, painting.trials_on(area), result.forecast, blend)
  }

  claim if result.advice is :recommend(blend) {
    promises.is_fit_to_use(painting.shelf, painting.trials_on(area), blend)
      and promises.is_mildest(painting.shelf, painting.trials_on(area), blend)
  }

  // It never asks for a sixteenth swab on one color.
  claim if painting.trials_on(area).size >= 15 { result.advice is :recommend(_) | :stop(_) }

  // Nor for another, once paint has moved three times.
  claim if result.advice is :test(_) {
    painting.trials_on(area).count(trial => trial.paint != :sound) < 3
  }

  // Only a color's own swabs count against it, so an untested one always gets its first.
  claim if result.advice is :stop(:swab_limit) { painting.trials_on(area).size >= 15 }
  claim if painting.trials_on(area).is_empty() and not painting.shelf.on_hand().is_empty() {
    result.advice is :test(_)
  }

  // However well the other colors have gone, an untested one is never cleared.
  claim if painting.trials_on(area).is_empty() { result.advice is not :recommend(_) }

  trials = painting.trials_on(area)
  forecast = Forecast(painting.shelf, trials)
  advice = advice.advise(painting.shelf, trials, forecast)
  if advice.could_settle_for(painting.shelf, trials) is some(blend)
      and painting.settled_on(area).any(named => named.is_same_as(blend)) {
    return Assessment { forecast, advice: :recommend(blend), is_settled: true }
  }

  Assessment { forecast, advice }
}

// An area's estimate and advice come from the shelf, its own trials and what she settled for there,
// and from nothing else. So no success on another color can lower its chance of moving paint.
pub proof fn only_its_own_trials_count(a: Painting, in_a: AreaId, b: Painting, in_b: AreaId) {
  require identical(a.shelf, b.shelf) and a.trials_on(in_a) == b.trials_on(in_b)

  claim if assess(a, in_a) returns one and assess(b, in_b) returns other {
    identical(one.forecast, other.forecast)
      and if a.settled_on(in_a) == b.settled_on(in_b) { identical(one, other) }
  }
}

// Whatever is recorded on one color, every other keeps its estimate and its advice.
pub fn recording_leaves_other_colors(
  take painting: Painting,
  area: AreaId,
  trial: Trial,
  other: AreaId,
) -> ProofOnly<Bool> {
  claim result

  before = assess(painting, other)
  _ = painting.record(area, trial)
  after = assess(painting, other)
  proof_only(other == area or identical(after, before))
}

// So it does when she settles on one color, or keeps looking there.
pub fn settling_leaves_other_colors(
  take painting: Painting,
  area: AreaId,
  blend: Blend?,
  other: AreaId,
) -> ProofOnly<Bool> {
  claim result

  before = assess(painting, other)
  if blend is some(named) { painting.settle(area, named) } else { painting.keep_looking(area) }
  after = assess(painting, other)
  proof_only(other == area or identical(after, before))
}

// The size of her jars changes no color's estimate or advice.
pub fn the_jar_size_leaves_the_advice(
  take painting: Painting,
  size: JarSize?,
  area: AreaId,
) -> ProofOnly<Bool> {
  claim result

  before = assess(painting, area)
  _ = painting.set_jar_size(copy painting.jar_size, size)
  after = assess(painting, area)
  proof_only(identical(after, before))
}

// A struck trial no longer counts toward the 15.
pub fn striking_frees_a_swab(take painting: Painting, area: AreaId, position: Int) -> Bool {
  require 0 <= position < painting.trials_on(area).size <= 15
  claim result

  _ = painting.strike(area, position, painting.trials_on(area).list())
  assess(painting, area).advice is not :stop(:swab_limit)
}
