// Rules that compare several calls. These functions exist only to be proved, and nothing runs them.
part of assessment

// An area's estimate and advice come from the shelf, its own trials and what she settled for there,
// and from nothing else. So no success on another color can lower its chance of moving paint.
pub proof fn only_its_own_trials_count(a: Painting, in_a: AreaId, b: Painting, in_b: AreaId) {
  require identical(a.shelf, b.shelf) and a.trials_on(in_a) == b.trials_on(in_b)

  claim if assess(a, in_a) returns one and assess(b, in_b) returns other {
    identical(one.forecast, other.forecast)
      and if a.settled_on(in_a) == b.settled_on(in_b) { identical(one, other) }
  }
}

// Whatever is recorded on one color, every other keeps its estimate and its advice.
pub fn recording_leaves_other_colors(
  take painting: Painting,
  area: AreaId,
  trial: Trial,
  other: AreaId,
) -> ProofOnly<Bool> {
  claim result

  before = assess(painting, other)
  _ = painting.record(area, trial)
  after = assess(painting, other)
  proof_only(other == area or identical(after, before))
}

// So it does when she settles on one color, or keeps looking there.
pub fn settling_leaves_other_colors(
  take painting: Painting,
  area: AreaId,
  blend: Blend?,
  other: AreaId,
) -> ProofOnly<Bool> {
  claim result

  before = assess(painting, other)
  if blend is some(named) { painting.settle(area, named) } else { painting.keep_looking(area) }
  after = assess(painting, other)
  proof_only(other == area or identical(after, before))
}

// The size of her jars changes no color's estimate or advice.
pub fn the_jar_size_leaves_the_advice(
  take painting: Painting,
  size: JarSize?,
  area: AreaId,
) -> ProofOnly<Bool> {
  claim result

  before = assess(painting, area)
  _ = painting.set_jar_size(copy painting.jar_size, size)
  after = assess(painting, area)
  proof_only(identical(after, before))
}

// A struck trial no longer counts toward the 15.
pub fn striking_frees_a_swab(take painting: Painting, area: AreaId, position: Int) -> Bool {
  require 0 <= position < painting.trials_on(area).size <= 15
  claim result

  _ = painting.strike(area, position, painting.trials_on(area).list())
  assess(painting, area).advice is not :stop(:swab_limit)
}
