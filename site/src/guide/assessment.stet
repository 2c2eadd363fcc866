// The estimate and the advice for one color area of a painting. The page gets both from here alone.
import ../estimate/forecast { Forecast }
import ../rules/blend { Blend }
import ../rules/jar { JarSize }
import ../rules/measures { is_same_liquid }
import ../rules/painting { AreaId, Painting }
import ../rules/promises
import ../rules/trial { Trial }
import ./advice { Advice }
import ./risk

part assessment_proofs

// If she has settled, the advice is a recommendation where the guide would have gone on.
pub data Assessment { forecast: Forecast, advice: Advice, is_settled: Bool = false }

// Each area gets its own assessment, and not a neighbor's.
pub fn assess_all(painting: Painting, is_behind: Bool) -> Map<AreaId, Assessment> {
  claim every id: AreaId { result.has(id) == painting.areas.has(id) }
  claim if not is_behind {
    every id, assessment in result { identical(assessment, assess(painting, id)) }
  }

  // With saved trials missing, any blend may be one that has moved paint.
  claim if is_behind {
    every _, assessment in result { assessment.advice is :withheld }
  }

  Map.of(painting.areas.keys(), id => {
    (id, if is_behind { estimate_only(painting, id) } else { assess(painting, id) })
  })
}

fn estimate_only(painting: Painting, area: AreaId) -> Assessment {
  Assessment { forecast: Forecast(painting.shelf, painting.trials_on(area)), advice: :withheld }
}

// The blend of each color that has a recommendation, in the colors' order.
pub fn recommendations(assessments: Map<AreaId, Assessment>) -> Map<AreaId, Blend> {
  claim every id, blend in result { assessments.get(id)?.advice == Advice.recommend(blend) }
  claim every id, assessment in assessments {
    result.has(id) == (assessment.advice is :recommend(_))
  }

  var found = Map<AreaId, Blend>()
  for id, assessment in assessments {
    if assessment.advice is :recommend(blend) { found[id] = blend }
  }

  found
}

pub fn assess(painting: Painting, area: AreaId) -> Assessment {
  spec unsettled = advice.advise(painting.shelf, painting.trials_on(area), result.forecast)
  spec within_reach = unsettled.could_settle_for(painting.shelf, painting.trials_on(area))

  // Settling counts just while she could still settle for that blend.
  claim result.is_settled
    == (within_reach is some(blend)
      and any named in painting.settled_on(area) { is_same_liquid(named, blend) })

  // At other times, every claim of `advise` holds of what the page gets.
  claim if result.is_settled {
    result.advice is :recommend(blend) and within_reach == blend
  } else {
    result.advice == unsettled
  }

  claim if result.advice is :test(blend) {
    promises.is_fit_to_try(painting.shelf, painting.trials_on(area), blend)
  }

  claim if result.advice is :test(blend) {
    risk.is_acceptable(painting.shelf, painting.trials_on(area), result.forecast, blend)
  }

  claim if result.advice is :recommend(blend) {
    promises.is_fit_to_use(painting.shelf, painting.trials_on(area), blend)
      and promises.is_mildest(painting.shelf, painting.trials_on(area), blend)
  }

  // It never asks for a sixteenth swab on one color.
  claim if painting.trials_on(area).size >= 15 { result.advice is :recommend(_) | :stop(_) }

  // Nor for another, once paint has moved three times.
  claim if result.advice is :test(_) {
    painting.trials_on(area).count(trial => trial.paint != :sound) < 3
  }

  // Only a color's own swabs count against it, so an untested one always gets its first.
  claim if result.advice is :stop(:swab_limit) { painting.trials_on(area).size >= 15 }
  claim if painting.trials_on(area).is_empty() and not painting.shelf.on_hand().is_empty() {
    result.advice is :test(_)
  }

  // However well the other colors have gone, an untested one is never cleared.
  claim if painting.trials_on(area).is_empty() { result.advice is not :recommend(_) }

  trials = painting.trials_on(area)
  forecast = Forecast(painting.shelf, trials)
  advice = advice.advise(painting.shelf, trials, forecast)
  if advice.could_settle_for(painting.shelf, trials) is some(blend)
      and painting.settled_on(area).any(named => named.is_same_as(blend)) {
    return Assessment { forecast, advice: :recommend(blend), is_settled: true }
  }

  Assessment { forecast, advice }
}
