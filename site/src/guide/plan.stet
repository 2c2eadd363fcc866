// The jars to mix for cleaning a whole painting. Colors share a jar only where each has tested it.
import ../rules/blend { Blend }
import ../rules/jar { JarSize }
import ../rules/measures { is_multiple, is_same_liquid, of_blend }
import ../rules/painting { AreaId, Painting }
import ../rules/promises
import ../rules/trial { is_near_damage, was_tried, worked_every_time }
import ./assessment { assess, assess_all, recommendations }

part plan_proofs

pub data Jar { blend: Blend, colors: List<AreaId> }

pub data Plan { jars: List<Jar>, not_cleared: List<AreaId> }

// To share a jar, a color may take a blend that's this many tenths stronger than it needs.
const most_excess = 50

pub fn plan_for(painting: Painting, recommended: Map<AreaId, Blend>) -> Plan {
  // A color gets only a jar that was tested on it, worked every time, and is clear of its damage.
  claim every jar in result.jars {
    every id in jar.colors { may_serve(painting, recommended, id, jar.blend) }
  }

  // A color is in just one jar, or else it's listed as not cleared.
  claim every id: AreaId {
    result.jars.count(jar => jar.colors.has(id)) + Int(result.not_cleared.has(id))
      == Int(painting.areas.has(id))
  }

  // No color is left out that could at least have its own recommendation.
  claim every id in result.not_cleared { not is_sound(painting, recommended, id) }

  claim every jar in result.jars {
    not jar.colors.is_empty() and promises.is_in_lowest_terms(jar.blend)
  }

  // The jars are listed mildest first, and a color takes the first that can serve it.
  claim every i, jar in result.jars {
    every earlier in result.jars[..i] {
      of_blend(painting.shelf, earlier.blend).fd >= of_blend(painting.shelf, jar.blend).fd
        and every id in jar.colors { not may_serve(painting, recommended, id, earlier.blend) }
    }
  }

  // The sort is stable, so of two that are as mild, the one that was picked earlier comes first.
  blends =
    pick_blends(painting, recommended).sorted_by(it => -painting.shelf.place_of(it).dispersion)
  var jars = List<Jar>(), waiting = painting.areas.keys()
  for at, blend in blends {
    // Each jar is a picked blend, so it's in lowest terms.
    invariant every jar in jars { blends[..at].has(jar.blend) }
    invariant every id in waiting {
      painting.areas.has(id)
        and every done in blends[..at] { not may_serve(painting, recommended, id, done) }
    }

    invariant every jar in jars {
      every id in waiting { not may_serve(painting, recommended, id, jar.blend) }
    }

    invariant every jar in jars {
      every later in blends[at..] {
        of_blend(painting.shelf, jar.blend).fd >= of_blend(painting.shelf, later).fd
      }
    }

    colors = waiting.filter(id => can_serve(painting, recommended, id, blend))
    waiting.retain(id => not colors.has(id))
    if not colors.is_empty() { jars.push(Jar { blend, colors }) }
  }

  Plan { jars, not_cleared: waiting }
}

// Each in turn is the one that can serve the most colors that are still without one, then the
// mildest, and then the first in the logs. That isn't always the fewest.
fn pick_blends(painting: Painting, recommended: Map<AreaId, Blend>) -> List<Blend> {
  claim every blend in result { promises.is_in_lowest_terms(blend) }

  claim every id, _ in painting.areas {
    if is_sound(painting, recommended, id) {
      any blend in result { may_serve(painting, recommended, id, blend) }
    }
  }

  candidates = candidates_in(painting, recommended)
  var picked = List<Blend>(), waiting = painting.areas.keys()
  loop {
    invariant every blend in picked { promises.is_in_lowest_terms(blend) }
    invariant every id, _ in painting.areas {
      waiting.has(id) or any blend in picked { may_serve(painting, recommended, id, blend) }
    }

    best = candidates.max_by(jar => {
      (jar.colors.count(id => waiting.has(id)), painting.shelf.place_of(jar.blend).dispersion)
    }) else return picked

    if not best.colors.any(id => waiting.has(id)) { return picked }
    picked.push(best.blend)
    waiting.retain(id => not best.colors.has(id))
  }
}

// A jar for every trial, in the order of the logs, with all the colors that it could serve.
fn candidates_in(painting: Painting, recommended: Map<AreaId, Blend>) -> List<Jar> {
  claim every jar in result {
    promises.is_in_lowest_terms(jar.blend)
      and every id in jar.colors { may_serve(painting, recommended, id, jar.blend) }
  }

  claim every id, _ in painting.areas {
    if is_sound(painting, recommended, id) {
      any jar in result { jar.colors.has(id) }
    }
  }

  // A color's recommendation is one of its own trials, so that trial's jar can serve it.
  prove every id, area in painting.areas {
    if is_sound(painting, recommended, id) {
      any trial in area.trials { may_serve(painting, recommended, id, trial.blend) }
    }
  }

  painting.areas.values()
    .flat_map(area => area.trials.map(trial => jar_of(painting, recommended, trial.blend)))
}

fn jar_of(painting: Painting, recommended: Map<AreaId, Blend>, tried: Blend) -> Jar {
  claim promises.is_in_lowest_terms(result.blend)
  claim every id in result.colors { may_serve(painting, recommended, id, result.blend) }
  claim every id, _ in painting.areas {
    if may_serve(painting, recommended, id, tried) { result.colors.has(id) }
  }

  blend = tried.in_lowest_terms()
  prove every id: AreaId {
    if may_serve(painting, recommended, id, tried) { may_serve(painting, recommended, id, blend) }
  } by {
    a_multiple_serves_alike(painting, recommended, id, tried, blend)
  }

  Jar {
    blend,
    colors: painting.areas.keys().filter(id => can_serve(painting, recommended, id, blend)),
  }
}

// It has a recommendation, and that's as safe as one has to be.
spec fn is_sound(painting: Painting, recommended: Map<AreaId, Blend>, id: AreaId) -> Bool {
  recommended.get(id) is some(recommendation)
    and promises.is_fit_to_use(painting.shelf, painting.trials_on(id), recommendation)
}

spec fn may_serve(
  painting: Painting,
  recommended: Map<AreaId, Blend>,
  id: AreaId,
  blend: Blend,
) -> Bool {
  recommended.get(id) is some(recommendation)
    and promises.is_fit_for_a_jar(painting.shelf, painting.trials_on(id), blend)
    and of_blend(painting.shelf, recommendation).fd - of_blend(painting.shelf, blend).fd <= 50
}

fn can_serve(
  painting: Painting,
  recommended: Map<AreaId, Blend>,
  id: AreaId,
  blend: Blend,
) -> Bool {
  claim result == may_serve(painting, recommended, id, blend)

  recommendation = recommended.get(id) else return false
  (shelf, trials) = (painting.shelf, painting.trials_on(id))
  if not was_tried(trials, blend) or not shelf.can_mix(blend) { return false }

  place = shelf.place_of(blend)
  worked_every_time(trials, blend)
    and not is_near_damage(shelf, trials, place)
    and place.dispersion >= shelf.place_of(recommendation).dispersion - most_excess
}
