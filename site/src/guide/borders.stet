// Swabs cross borders, so a blend that suits one color is held against the trials of them all.
import ../rules/blend { Blend }
import ../rules/painting { AreaId, Painting }
import ../rules/promises
import ../rules/trial { damage_by, is_near_damage }

// The colors where this blend, or one within 4 points, moved paint.
pub fn colors_at_risk(painting: Painting, blend: Blend) -> List<AreaId> {
  claim every id: AreaId {
    result.has(id)
      == not (promises.never_moved_paint(painting.trials_on(id), blend)
        and promises.is_clear_of_damage(painting.shelf, painting.trials_on(id), blend))
  }

  place = painting.shelf.place_of(blend)
  painting.areas.keys().filter(id => {
    trials = painting.trials_on(id)
    damage_by(trials, blend) is not none or is_near_damage(painting.shelf, trials, place)
  })
}
