// One swab test, and what the trials of a single color area say about a blend.
import json { Json }
import ./blend { Blend }
import ./measures { are_within, of_blend }
import ./promises
import ./shelf { Shelf }
import ./teas { Point }

pub table VarnishResult | label: Str {
  untouched             | "Untouched"
  softened              | "Softened"
  lifted                | "Lifted"
}

pub VarnishResult is Json

pub table PaintResult | label: Str {
  sound               | "Unchanged"
  swelled             | "Swelled"
  on_swab             | "Color on swab"
}

pub PaintResult is Json

pub data Trial { blend: Blend, varnish: VarnishResult, paint: PaintResult }
pub Trial is Json

// Swelling counts, even though no color came away.
pub fn Trial.moved_paint(self) -> Bool { @paint != :sound }

pub fn Trial.is_clean(self) -> Bool { @varnish == :lifted and @paint == :sound }

// A blend within this many tenths of one that moved paint leaves no room for a slip in mixing.
pub const clearance = 40

pub fn was_tried(trials: [Trial], blend: Blend) -> Bool {
  trials.any(trial => trial.blend.is_same_as(blend))
}

// This is also true of a blend that was never tried.
pub fn worked_every_time(trials: [Trial], blend: Blend) -> Bool {
  trials.all(trial => trial.is_clean() or not trial.blend.is_same_as(blend))
}

// The position of the first trial in which this blend moved paint.
pub fn damage_by(trials: [Trial], blend: Blend) -> Int? {
  trials.find_where(trial => trial.moved_paint() and trial.blend.is_same_as(blend))
}

pub fn times_moved(trials: [Trial]) -> Int { trials.count(trial => trial.moved_paint()) }

// This goes by place and not by recipe, so it also catches a solvent that's listed under two names.
pub fn is_near_damage(shelf: Shelf, trials: [Trial], place: Point) -> Bool {
  trials.any(
    trial => trial.moved_paint() and place.is_within(clearance, shelf.place_of(trial.blend))
  )
}

// Paint that has moved once is tender, so a blend that's this many tenths stronger isn't tried.
const most_escalation = 100

// Whether damage that has been seen is reason enough not to try a blend at this place.
pub fn is_ruled_out(shelf: Shelf, trials: [Trial], place: Point) -> Bool {
  claim result == any trial in trials {
    trial.paint != :sound
      and (are_within(40, measures.at(place), of_blend(shelf, trial.blend))
        or of_blend(shelf, trial.blend).fd - place.dispersion > 100)
  }

  is_near_damage(shelf, trials, place) or trials.any(trial => {
    trial.moved_paint()
      and place.dispersion < shelf.place_of(trial.blend).dispersion - most_escalation
  })
}

// Whether these trials leave a blend open, to be proposed or offered. Its risk is judged apart.
pub fn may_be_tried(shelf: Shelf, trials: [Trial], blend: Blend) -> Bool {
  not was_tried(trials, blend) and not is_ruled_out(shelf, trials, shelf.place_of(blend))
}

// Of the trials that moved paint, the position of the one that's nearest to a place.
pub fn nearest_damage(shelf: Shelf, trials: [Trial], place: Point) -> Int? {
  var nearest: (Int, F64)? = none
  for position, trial in trials {
    if not trial.moved_paint() { continue }
    distance = place.distance_to(shelf.place_of(trial.blend))
    if nearest is some((_, least)) and least <= distance { continue }
    nearest = (position, distance)
  }

  nearest?.0
}

// Of the trials that moved paint with a milder blend than this, the position of the mildest, or of
// the earliest of several that are equally mild.
pub fn milder_damage(shelf: Shelf, trials: [Trial], blend: Blend) -> Int? {
  claim (result is none) == promises.nothing_milder_moved_paint(shelf, trials, blend)
  claim if result is some(position) { promises.is_mildest_damage(shelf, trials, position) }

  // A trial that left the paint ranks below every blend.
  mildness = trials.map(trial => if trial.moved_paint() {
    Int(shelf.place_of(trial.blend).dispersion)
  } else {
    -1
  })

  position = try mildness.find_max_by(it => it)
  if mildness[position] > shelf.place_of(blend).dispersion { position } else { none }
}

// A clean trial is a success unless another trial of the same blend went worse.
fn is_success(trials: [Trial], trial: Trial) -> Bool {
  trial.is_clean() and worked_every_time(trials, trial.blend)
}

// The mildest of all the successes, if it's clear of damage but can no longer be mixed.
pub fn unmixable_success(shelf: Shelf, trials: [Trial]) -> Blend? {
  successes = trials.filter(trial => is_success(trials, trial))
  blend = try successes.max_by(trial => shelf.place_of(trial.blend).dispersion)?.blend
  if shelf.can_mix(blend) or is_near_damage(shelf, trials, shelf.place_of(blend)) { return none }
  blend
}

// The mildest success that can still be mixed, or the earliest of several that are equally mild.
// Milder means less polar, as in the Feller and Cremonesi series of cleaning tests.
pub fn mildest_success(shelf: Shelf, trials: [Trial]) -> Blend? {
  claim if result is some(blend) {
    promises.is_mildest(shelf, trials, blend)
  } else {
    every trial in trials { not promises.has_worked(shelf, trials, trial.blend) }
  }

  successes = trials.filter(trial => is_success(trials, trial) and shelf.can_mix(trial.blend))
  successes.max_by(trial => shelf.place_of(trial.blend).dispersion)?.blend
}
