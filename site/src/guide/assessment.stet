// The estimate and the advice for one color area of a painting. The page gets both from here alone.
import ../estimate/forecast { Forecast }
import ../rules/painting { AreaId, Painting }
import ../rules/promises
import ./advice { Advice }
import ./risk

pub data Assessment { forecast: Forecast, advice: Advice }

pub fn assess(painting: Painting, area: AreaId) -> Assessment {
  claim if result.advice is :test(blend) {
    promises.is_fit_to_try(painting.shelf, painting.trials_on(area), blend)
  }

  claim if result.advice is :test(blend) {
    risk.is_acceptable(painting.shelf, painting.trials_on(area), result.forecast, blend)
  }

  claim if result.advice is :recommend(blend) {
    promises.is_fit_to_use(painting.shelf, painting.trials_on(area), blend)
      and promises.is_mildest(painting.shelf, painting.trials_on(area), blend)
  }

  // It never asks for a sixteenth swab on one color.
  claim if painting.trials_on(area).size >= 15 { result.advice is :recommend(_) | :stop(_) }

  // Only a color's own swabs count against it, so an untested one always gets its first.
  claim if result.advice is :stop(:swab_limit) { painting.trials_on(area).size >= 15 }
  claim if painting.trials_on(area).is_empty() and not painting.shelf.on_hand().is_empty() {
    result.advice is :test(_)
  }

  // However well the other colors have gone, an untested one is never cleared.
  claim if painting.trials_on(area).is_empty() { result.advice is not :recommend(_) }

  trials = painting.trials_on(area)
  forecast = Forecast(painting.shelf, trials)
  advice = advice.advise(painting.shelf, trials, forecast)
  Assessment { forecast, advice }
}
