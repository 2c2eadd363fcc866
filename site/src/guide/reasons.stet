// The advice, explained in a sentence or two.
import ../estimate/forecast { Odds }
import ../rules/blend { Blend }
import ../rules/painting { Area }
import ../rules/promises
import ../rules/shelf { Shelf }
import ../rules/trial {
  Trial, damage_by, is_ruled_out, milder_damage, mildest_success, nearest_damage, times_moved,
  unmixable_success,
}
import ../wording
import ./advice { Advice, Reason }
import ./worth

pub fn status(latest: Advice, trial_count: Int) -> Text {
  match latest {
    :recommend(_) => "Blend found"
    :stop(_) => "Stop"
    else => if trial_count == 0 { "Untested" } else { trial_count.with_noun("trial", "trials") }
  }
}

pub fn for_trial(shelf: Shelf, trials: [Trial], blend: Blend, odds: Odds) -> Text {
  claim if odds.harm > 0.3 { result.starts_with("This is a risky start") }

  if odds.harm > worth.acceptable_risk(0) {
    return "This is a risky start, but nothing that you can mix is safer. Add a milder solvent if you have one."
  }

  last = trials.last() else return "A cautious start, from the mild side."
  if mildest_success(shelf, trials) is some(best) {
    gain = wording.points(shelf.place_of(blend).dispersion - shelf.place_of(best).dispersion)
    return "{wording.recipe(shelf, best)} works. This is {gain} points milder, and might work too."
  }

  run = worth.softened_run(shelf, trials)
  if last.moved_paint() {
    "The last trial moved paint, so this one keeps away from it."
  } else if not run.is_empty() and worth.headway(shelf.place_of(blend), run) != :beside {
    "Several trials have only softened the varnish, so this one moves on from them."
  } else if run.is_empty() and last.varnish == :softened {
    "The last trial softened the varnish, so the edge of its region is near."
  } else {
    "There's no blend to recommend yet. This has the best prospects for its risk."
  }
}

// A warning about a blend that she has chosen herself.
pub fn against_trial(shelf: Shelf, trials: [Trial], blend: Blend) -> Text? {
  claim if result is none {
    promises.never_moved_paint(trials, blend) and promises.is_clear_of_damage(shelf, trials, blend)
  }

  if damage_by(trials, blend) is some(position) {
    "This blend moved paint here in trial {position + 1}. Don't use it again."
  } else if is_ruled_out(shelf, trials, shelf.place_of(blend)) {
    "This is close to a blend that moved paint here, or far stronger. The guide wouldn't try it."
  } else {
    none
  }
}

// A warning about a recommended blend. Paint can dissolve in a mild blend and not in a stronger
// one, so the recommendation stands.
pub fn against_use(shelf: Shelf, trials: [Trial], blend: Blend) -> Text? {
  claim (result is none) == promises.nothing_milder_moved_paint(shelf, trials, blend)

  position = try milder_damage(shelf, trials, blend)
  "A milder blend moved paint here, in trial {position + 1}. Make sure that this one is safe before cleaning with it."
}

// A warning about a color that this blend would put at risk, if a swab strayed there.
pub fn against_straying(shelf: Shelf, area: Area, blend: Blend) -> Text {
  if damage_by(area.trials, blend) is some(position) {
    return "Keep it off “{area.name}”. It moved paint there, in trial {position + 1}."
  }

  distance = distance_to_damage(shelf, area.trials, blend) else panic("the risk is from damage")
  "Keep it off “{area.name}”. It's {distance} there."
}

pub fn for_recommendation(
  shelf: Shelf,
  trials: [Trial],
  blend: Blend,
  is_settled: Bool = false,
) -> Text {
  milder = if is_settled {
    "you settled for it, so a milder blend may exist"
  } else if advice.is_at_a_limit(trials) {
    "this color has had too many swabs or too much damage to look for a milder blend"
  } else {
    "nothing milder is worth another swab"
  }

  margin = if distance_to_damage(shelf, trials, blend) is some(distance) {
    "It's {distance}."
  } else {
    "No trial here moved paint, so its margin is only estimated."
  }

  "It lifted the varnish and left the paint in trial {number_of(trials, blend)}, and {milder}. {margin}"
    + on_what_ran_out(shelf, trials)
}

// What a jar rests on for one color, and how it differs from that color's own recommendation.
pub fn for_jar(shelf: Shelf, trials: [Trial], blend: Blend, recommended: Blend) -> Text {
  worked = "Worked in trial {number_of(trials, blend)}."
  excess: Int = shelf.place_of(recommended).dispersion - shelf.place_of(blend).dispersion
  if excess == 0 { return worked }
  "{worked} It's {wording.points(excess)} points of fd stronger than this color's recommendation."
}

pub table stop_title(reason: Reason) -> Str {
  :thin_margin(_) or :too_close => "Stop: the regions lie too close"
  :too_risky                    => "Stop: the next step looks too risky"
  :damage_limit                 => "Stop: paint has moved too often"
  :swab_limit                   => "Stop: this color has had enough swabs"
  :out_of_reach                 => "Stop: these solvents won't do it"
}

// No other stop borrows the words of the two that need paint to have moved.
claim every reason: Reason {
  if stop_title(reason).contains("too close") { reason is :too_close | :thin_margin(_) }
}

pub fn for_stopping(shelf: Shelf, trials: [Trial], reason: Reason) -> Text {
  why_stop(shelf, trials, reason) + on_what_ran_out(shelf, trials)
}

fn why_stop(shelf: Shelf, trials: [Trial], reason: Reason) -> Text {
  match reason {
    :thin_margin(blend) => {
      distance = distance_to_damage(shelf, trials, blend) else panic("the margin is to damage")
      "The mildest blend that worked, {wording.recipe(shelf, blend)}, is only {distance}. A slip in mixing could cross that gap."
    }
    :too_close => "Whatever you can mix that might lift this varnish is too likely to move the paint too. Leave the varnish on, or consider other solvents or another method."
    :too_risky => "Whatever you can mix that might lift this varnish looks too likely to move the paint too. No paint has moved here, so that risk is only estimated. Adding a solvent may open a gentler step."
    :damage_limit => "{times_moved(trials)} trials have moved paint here, and there's no blend to recommend. More swabs would only cost more paint."
    :swab_limit => "It has had {trials.size} trials, and there's no blend to recommend. Every swab leaves a spot, so consider another method."
    :out_of_reach => "Nothing more that you can mix is likely to lift this varnish. If you add a solvent, the guide will look again."
  }
}

// A conclusion goes by what she can mix today, and she may prefer to restock.
fn on_what_ran_out(shelf: Shelf, trials: [Trial]) -> Text {
  blend = unmixable_success(shelf, trials) else return ""
  " {wording.recipe(shelf, blend)} worked in trial {number_of(trials, blend)}, and nothing milder has, but you can't mix it now."
}

fn number_of(trials: [Trial], blend: Blend) -> Int {
  (trials.find_where(trial => trial.blend.is_same_as(blend)) else panic("it was tested")) + 1
}

fn distance_to_damage(shelf: Shelf, trials: [Trial], blend: Blend) -> Text? {
  place = shelf.place_of(blend)
  position = try nearest_damage(shelf, trials, place)
  distance = place.distance_to(shelf.place_of(trials[position].blend))
  "{distance.to_fixed(1)} points from trial {position + 1}, which moved paint"
}
