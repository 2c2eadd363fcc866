// A blend from another color, offered beside the guide's proposal. The other colors only say which
// blends to consider, and this color's own trials and estimate decide.
import ../estimate/forecast { Forecast }
import ../rules/blend { Blend }
import ../rules/measures { is_same_liquid, of_blend }
import ../rules/painting { AreaId, Painting }
import ../rules/promises
import ../rules/shelf { Shelf }
import ../rules/trial { Trial, may_be_tried, mildest_success, times_moved }
import ./assessment { Assessment, assess }
import ./risk
import ./worth

part offer_proofs

pub data Offer { blend: Blend, recommended_on: List<AreaId> }

pub fn offer_for(
  shelf: Shelf,
  trials: [Trial],
  assessment: Assessment,
  recommended: Map<AreaId, Blend>,
) -> Offer? {
  spec is_searching = assessment.advice is :test(_)
    and every trial in trials { not promises.has_worked(shelf, trials, trial.blend) }
  spec blends = recommended.values()

  claim (result is not none)
    == (is_searching
      and any blend in blends { qualifies(shelf, trials, assessment.forecast, blend) })

  claim if result is some(offer) {
    is_mildest_of(blends, shelf, trials, assessment.forecast, offer.blend)
  }

  claim if result is some(offer) {
    every id: AreaId {
      offer.recommended_on.has(id)
        == (recommended.get(id) is some(blend) and is_same_liquid(blend, offer.blend))
    }
  }

  if assessment.advice is not :test(_) or mildest_success(shelf, trials) is not none { return none }

  var mildest: Blend? = none
  for at, blend in recommended.values() {
    invariant if mildest is some(best) {
      is_mildest_of(blends[..at], shelf, trials, assessment.forecast, best)
    } else {
      every other in blends[..at] { not qualifies(shelf, trials, assessment.forecast, other) }
    }

    if not may_offer(shelf, trials, assessment.forecast, blend) { continue }
    if mildest is some(best)
        and shelf.place_of(best).dispersion >= shelf.place_of(blend).dispersion {
      continue
    }

    mildest = blend
  }

  blend = try mildest
  Offer { blend, recommended_on: colors_with(recommended, blend) }
}

fn colors_with(recommended: Map<AreaId, Blend>, blend: Blend) -> List<AreaId> {
  claim every id: AreaId {
    result.has(id) == (recommended.get(id) is some(it) and is_same_liquid(it, blend))
  }

  recommended.keys().filter(id => recommended.get(id) is some(it) and it.is_same_as(blend))
}

// It's the mildest of those that qualify, and the earliest on a tie.
spec fn is_mildest_of(
  blends: [Blend],
  shelf: Shelf,
  trials: [Trial],
  forecast: Forecast,
  blend: Blend,
) -> Bool {
  blends.has(blend) and qualifies(shelf, trials, forecast, blend) and every i, other in blends {
    if qualifies(shelf, trials, forecast, other) {
      of_blend(shelf, other).fd < of_blend(shelf, blend).fd
        or (of_blend(shelf, other).fd == of_blend(shelf, blend).fd
          and any j in 0..=i { blends[j] == blend })
    }
  }
}

spec fn qualifies(shelf: Shelf, trials: [Trial], forecast: Forecast, blend: Blend) -> Bool {
  promises.is_fit_to_try(shelf, trials, blend)
    and risk.needs_no_exception(shelf, trials, forecast, blend)
    and every trial in trials {
      trial.varnish == :lifted or of_blend(shelf, blend).fd < of_blend(shelf, trial.blend).fd
    }
}

// This is for a color where nothing has worked, since the limit on risk is lower after that.
fn may_offer(shelf: Shelf, trials: [Trial], forecast: Forecast, blend: Blend) -> Bool {
  proved require every trial in trials { not promises.has_worked(shelf, trials, trial.blend) }
  claim result == qualifies(shelf, trials, forecast, blend)

  place = shelf.place_of(blend)
  shelf.can_mix(blend)
    and not blend.has_repeat()
    and may_be_tried(shelf, trials, blend)
    and forecast.odds_at(place).harm <= worth.acceptable_risk(times_moved(trials))
    and trials.all(trial => {
      trial.varnish == :lifted or place.dispersion < shelf.place_of(trial.blend).dispersion
    })
}
