// Rules that compare several calls. These functions exist only to be proved, and nothing runs them.
part of offer

// Whatever the other colors recommend, an offer is as safe for its color as a proposal must be.
pub fn an_offer_is_as_safe_as_a_proposal(
  painting: Painting,
  area: AreaId,
  recommended: Map<AreaId, Blend>,
) -> ProofOnly<Bool> {
  claim result

  (shelf, trials) = (painting.shelf, painting.trials_on(area))
  assessment = assess(painting, area)
  offer = offer_for(shelf, trials, assessment, recommended) else return proof_only(true)
  proof_only(
    promises.is_fit_to_try(shelf, trials, offer.blend)
      and risk.needs_no_exception(shelf, trials, assessment.forecast, offer.blend)
      and trials.size < 15
      and trials.count(trial => trial.paint != :sound) < 3
  )
}
