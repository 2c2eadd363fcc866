// The limits on a proposal's or an offer's estimated chance of moving paint. Like the promises,
// they're written apart from the code that keeps them.
import ../estimate/forecast { Forecast }
import ../rules/blend { Blend }
import ../rules/promises
import ../rules/shelf { Shelf }
import ../rules/trial { Trial }

pub spec fn is_acceptable(shelf: Shelf, trials: [Trial], forecast: Forecast, blend: Blend) -> Bool {
  needs_no_exception(shelf, trials, forecast, blend)
    or (trials.is_empty() and every other in shelf.recipes() {
      not (chance_of_harm(shelf, forecast, other) < chance_of_harm(shelf, forecast, blend))
    })
}

pub spec fn needs_no_exception(
  shelf: Shelf,
  trials: [Trial],
  forecast: Forecast,
  blend: Blend,
) -> Bool {
  is_within_limits(shelf, trials, chance_of_harm(shelf, forecast, blend))
}

spec fn is_within_limits(shelf: Shelf, trials: [Trial], chance: F64) -> Bool {
  damage = trials.count(trial => trial.paint != :sound)
  chance <= 0.3
    and (if damage >= 1 { chance <= 0.22 })
    and (if damage >= 2 { chance <= 0.1 })
    and every trial in trials {
      if promises.has_worked(shelf, trials, trial.blend) { chance <= 0.15 }
    }
}

// This is the figure that the page shows beside "Moves paint".
spec fn chance_of_harm(shelf: Shelf, forecast: Forecast, blend: Blend) -> F64 {
  forecast.odds_at(shelf.place_of(blend)).harm
}
