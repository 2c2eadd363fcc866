// The rules that advice and records have to keep, in the conservator's terms. They're written apart
// from the code that keeps them, so that one slip can't change both.
import unicode { name_key }
import ./blend { Blend, SolventId }
import ./measures { are_within, is_same_liquid, of_blend }
import ./painting { Painting }
import ./shelf { Shelf }
import ./trial { Trial }

pub spec fn is_fit_to_try(shelf: Shelf, trials: [Trial], blend: Blend) -> Bool {
  is_from_the_shelf(shelf, blend)
    and lists_each_solvent_once(blend)
    and never_moved_paint(trials, blend)
    and is_clear_of_damage(shelf, trials, blend)
    and does_not_escalate(shelf, trials, blend)
    and every trial in trials { not is_same_liquid(trial.blend, blend) }
}

pub spec fn is_fit_to_use(shelf: Shelf, trials: [Trial], blend: Blend) -> Bool {
  has_worked(shelf, trials, blend)
    and never_moved_paint(trials, blend)
    and is_clear_of_damage(shelf, trials, blend)
}

// A jar may be any multiple of what was tested here, so long as that worked every time.
pub spec fn is_fit_for_a_jar(shelf: Shelf, trials: [Trial], blend: Blend) -> Bool {
  (any trial in trials { is_same_liquid(trial.blend, blend) })
    and (every trial in trials {
      if is_same_liquid(trial.blend, blend) { trial.varnish == :lifted and trial.paint == :sound }
    })
    and is_from_the_shelf(shelf, blend)
    and is_clear_of_damage(shelf, trials, blend)
}

// It was tested here, it lifted the varnish and left the paint every time, and she can still mix
// it.
pub spec fn has_worked(shelf: Shelf, trials: [Trial], blend: Blend) -> Bool {
  is_from_the_shelf(shelf, blend)
    and (any trial in trials { trial.blend == blend })
    and every trial in trials {
      if is_same_liquid(trial.blend, blend) { trial.varnish == :lifted and trial.paint == :sound }
    }
}

// Nothing milder has worked, and nothing as mild that has worked was tried before it.
pub spec fn is_mildest(shelf: Shelf, trials: [Trial], blend: Blend) -> Bool {
  has_worked(shelf, trials, blend) and every i, trial in trials {
    if has_worked(shelf, trials, trial.blend) {
      of_blend(shelf, trial.blend).fd < of_blend(shelf, blend).fd
        or (of_blend(shelf, trial.blend).fd == of_blend(shelf, blend).fd
          and any j in 0..=i { trials[j].blend == blend })
    }
  }
}

// Every solvent in it is on hand, and none is marked as not mixing with another.
pub spec fn is_from_the_shelf(shelf: Shelf, blend: Blend) -> Bool {
  every portion in blend.portions {
    shelf.solvents.get(portion.solvent) is some(solvent)
      and solvent.is_on_hand
      and every other in blend.portions {
        other.solvent == portion.solvent or not solvent.wont_mix_with.has(other.solvent)
      }
  }
}

pub spec fn never_moved_paint(trials: [Trial], blend: Blend) -> Bool {
  every trial in trials {
    trial.paint == :sound or not is_same_liquid(trial.blend, blend)
  }
}

// It's more than 4 points from every blend that moved paint.
pub spec fn is_clear_of_damage(shelf: Shelf, trials: [Trial], blend: Blend) -> Bool {
  every trial in trials {
    trial.paint == :sound
      or not are_within(40, of_blend(shelf, blend), of_blend(shelf, trial.blend))
  }
}

pub spec fn nothing_milder_moved_paint(shelf: Shelf, trials: [Trial], blend: Blend) -> Bool {
  every trial in trials {
    trial.paint == :sound or of_blend(shelf, trial.blend).fd <= of_blend(shelf, blend).fd
  }
}

// That trial moved paint, no milder one did, and none as mild did so before it.
pub spec fn is_mildest_damage(shelf: Shelf, trials: [Trial], position: Int) -> Bool {
  trials.get(position) is some(named)
    and named.paint != :sound
    and nothing_milder_moved_paint(shelf, trials, named.blend)
    and every earlier in trials[..position] {
      earlier.paint == :sound or of_blend(shelf, earlier.blend).fd < of_blend(shelf, named.blend).fd
    }
}

// Its dispersion is at most 10 points below that of any blend that moved paint.
spec fn does_not_escalate(shelf: Shelf, trials: [Trial], blend: Blend) -> Bool {
  every trial in trials {
    trial.paint == :sound or of_blend(shelf, trial.blend).fd - of_blend(shelf, blend).fd <= 100
  }
}

// No two solvents share a name, and nor do two areas, whatever their case or the spaces around
// them.
pub spec fn has_distinct_names(painting: Painting) -> Bool {
  (every a, one in painting.shelf.solvents {
    every b, other in painting.shelf.solvents {
      a == b or name_key(one.name) != name_key(other.name)
    }
  })
    and every a, one in painting.areas {
      every b, other in painting.areas { a == b or name_key(one.name) != name_key(other.name) }
    }
}

// Every trial that was on record would still be read out with the same solvents.
pub spec fn keeps_names_in_trials(before: Painting, after: Painting) -> Bool {
  every id, was in before.shelf.solvents {
    if trials_naming(before, id) > 0 {
      after.shelf.solvents.get(id) is some(now) and name_key(now.name) == name_key(was.name)
    }
  }
}

pub spec fn trials_naming(painting: Painting, id: SolventId) -> Int {
  painting.areas.values().sum(area => {
    area.trials.count(trial => any portion in trial.blend.portions { portion.solvent == id })
  })
}

pub spec fn has_plain_blends(painting: Painting) -> Bool {
  every _, area in painting.areas {
    every trial in area.trials { lists_each_solvent_once(trial.blend) }
  }
}

pub spec fn lists_each_solvent_once(blend: Blend) -> Bool {
  every i, portion in blend.portions {
    every earlier in blend.portions[..i] { earlier.solvent != portion.solvent }
  }
}

pub spec fn is_in_lowest_terms(blend: Blend) -> Bool {
  every factor: Int {
    if factor > 1 {
      any portion in blend.portions { portion.parts % factor != 0 }
    }
  }
}
