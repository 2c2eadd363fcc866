// The jars to mix for cleaning a whole painting. Colors share a jar only where each has tested it.
import ../rules/blend { Blend }
import ../rules/measures { of_blend }
import ../rules/painting { AreaId, Painting }
import ../rules/promises
import ../rules/trial { is_near_damage, was_tried }

pub data Jar { blend: Blend, colors: List<AreaId> }

pub data Plan { jars: List<Jar>, not_cleared: List<AreaId> }

// To share a jar, a color may take a blend that's this many tenths stronger than it needs.
const most_excess = 50

pub fn plan_for(painting: Painting, recommended: Map<AreaId, Blend>) -> Plan {
  claim every jar in result.jars {
    every id in jar.colors { may_serve(painting, recommended, id, jar.blend) }
  }

  // A color is in just one jar, or else it's listed as not cleared.
  claim every id: AreaId {
    result.jars.count(jar => jar.colors.has(id)) + Int(result.not_cleared.has(id))
      == Int(painting.areas.has(id))
  }

  claim every jar in result.jars {
    not jar.colors.is_empty() and promises.is_in_lowest_terms(jar.blend)
  }

  // The jars are listed mildest first, and a color takes the first that can serve it.
  claim every i, jar in result.jars {
    every earlier in result.jars[..i] {
      of_blend(painting.shelf, earlier.blend).fd >= of_blend(painting.shelf, jar.blend).fd
        and every id in jar.colors { not may_serve(painting, recommended, id, earlier.blend) }
    }
  }

  // The sort is stable, so of two that are as mild, the one that was picked earlier comes first.
  blends =
    pick_blends(painting, recommended).sorted_by(it => -painting.shelf.place_of(it).dispersion)
  var jars = List<Jar>(), waiting = painting.areas.keys()
  for blend in blends {
    colors = waiting.filter(id => can_serve(painting, recommended, id, blend))
    waiting.retain(id => not colors.has(id))
    if not colors.is_empty() { jars.push(Jar { blend, colors }) }
  }

  Plan { jars, not_cleared: waiting }
}

// Each in turn is the one that can serve the most colors that are still without one, then the
// mildest, and then the first in the logs. That isn't always the fewest.
fn pick_blends(painting: Painting, recommended: Map<AreaId, Blend>) -> List<Blend> {
  tried =
    painting.areas.values().flat_map(area => area.trials.map(it => it.blend.in_lowest_terms()))
  candidates = tried.map(blend => Jar {
    blend,
    colors: painting.areas.keys().filter(id => can_serve(painting, recommended, id, blend)),
  })

  var picked = List<Blend>(), waiting = painting.areas.keys()
  loop {
    best = candidates.max_by(jar => {
      (jar.colors.count(id => waiting.has(id)), painting.shelf.place_of(jar.blend).dispersion)
    }) else return picked

    if not best.colors.any(id => waiting.has(id)) { return picked }
    picked.push(best.blend)
    waiting.retain(id => not best.colors.has(id))
  }
}

spec fn may_serve(
  painting: Painting,
  recommended: Map<AreaId, Blend>,
  id: AreaId,
  blend: Blend,
) -> Bool {
  recommended.get(id) is some(own)
    and promises.is_fit_for_a_jar(painting.shelf, painting.trials_on(id), blend)
    and of_blend(painting.shelf, own).fd - of_blend(painting.shelf, blend).fd <= 50
}

fn can_serve(
  painting: Painting,
  recommended: Map<AreaId, Blend>,
  id: AreaId,
  blend: Blend,
) -> Bool {
  claim result == may_serve(painting, recommended, id, blend)

  own = recommended.get(id) else return false
  (shelf, trials) = (painting.shelf, painting.trials_on(id))
  if not was_tried(trials, blend) or not shelf.can_mix(blend) { return false }

  place = shelf.place_of(blend)
  trials.all(trial => trial.is_clean() or not trial.blend.is_same_as(blend))
    and not is_near_damage(shelf, trials, place)
    and place.dispersion >= shelf.place_of(own).dispersion - most_excess
}
