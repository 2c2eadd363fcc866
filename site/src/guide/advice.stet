// What to do next on one color area. The estimate only chooses among the blends that the rules
// allow, so every claim here holds whatever the estimate says.
import ../estimate/forecast { Forecast }
import ../rules/blend { Blend }
import ../rules/promises
import ../rules/shelf { Shelf }
import ../rules/teas { Point }
import ../rules/trial {
  Trial, is_near_damage, is_ruled_out, may_be_tried, mildest_success, times_moved,
}
import ./risk
import ./worth

// It's withheld in a tab that's missing another's changes, since those may include damage.
pub type Advice = test(Blend) | recommend(Blend) | stop(Reason) | add_solvents | withheld

pub type Reason =
  | thin_margin(Blend)  // The mildest success is right beside a blend that moved paint.
  | too_close           // Whatever might lift the varnish might well move the paint.
  | too_risky           // The same, but only by the estimate, since no paint has moved.
  | damage_limit        // Paint has moved as often as is tolerable.
  | swab_limit          // The color has as many spots as is tolerable.
  | out_of_reach        // Nothing on the shelf is likely to lift the varnish.

// The blend to try or to use.
pub fn Advice.blend(self) -> Blend? {
  if self is :test(advised) | :recommend(advised) { advised } else { none }
}

const most_damage = 3
pub const most_swabs = 15

// Whether no more trials are proposed or offered, however promising.
pub fn is_at_a_limit(trials: [Trial]) -> Bool {
  times_moved(trials) >= most_damage or trials.size >= most_swabs
}

pub fn advise(shelf: Shelf, trials: [Trial], forecast: Forecast) -> Advice {
  claim if result is :test(blend) { promises.is_fit_to_try(shelf, trials, blend) }
  claim if result is :test(blend) { risk.is_acceptable(shelf, trials, forecast, blend) }
  claim if result is :test(_) { trials.count(trial => trial.paint != :sound) < 3 }
  claim if result is :test(_) { trials.size < 15 }
  claim if result is :recommend(blend) { promises.is_fit_to_use(shelf, trials, blend) }
  claim if result is :recommend(blend) { promises.is_mildest(shelf, trials, blend) }

  // An untested area always gets a trial, as long as there's a solvent on hand.
  claim if trials.is_empty() and not shelf.on_hand().is_empty() { result is :test(_) }

  claim if result is :add_solvents { shelf.on_hand().is_empty() }
  claim result is not :withheld

  // It gives up on an area where something has worked only if the mildest is right beside damage.
  claim if result is :stop(:thin_margin(blend)) {
    promises.is_mildest(shelf, trials, blend)
      and not promises.is_clear_of_damage(shelf, trials, blend)
  }

  claim if result is :stop(:too_close | :too_risky | :damage_limit | :swab_limit | :out_of_reach)
      | :add_solvents {
    every trial in trials { not promises.has_worked(shelf, trials, trial.blend) }
  }

  // That the regions lie too close is a finding, so assumptions alone never lead to it.
  claim if result is :stop(:too_close | :thin_margin(_)) {
    any trial in trials { trial.paint != :sound }
  }

  claim if result is :stop(:too_risky) {
    every trial in trials { trial.paint == :sound }
  }

  // With no success to conclude on, the limit gives its own stop, unless damage has given one.
  claim if result is not :recommend(_) | :stop(:thin_margin(_)) {
    (result is :stop(:damage_limit)) == (trials.count(trial => trial.paint != :sound) >= 3)
      and (result is :stop(:swab_limit))
        == (trials.size >= 15 and result is not :stop(:damage_limit))
  }

  best = mildest_success(shelf, trials)
  if not is_at_a_limit(trials) and next_trial(shelf, trials, forecast, best) is some(blend) {
    return :test(blend)
  }

  if best is some(blend) {
    is_marginal = is_near_damage(shelf, trials, shelf.place_of(blend))
    return if is_marginal { :stop(:thin_margin(blend)) } else { :recommend(blend) }
  }

  if times_moved(trials) >= most_damage { return :stop(:damage_limit) }
  if trials.size >= most_swabs { return :stop(:swab_limit) }
  if shelf.on_hand().is_empty() { return :add_solvents }
  if not is_blocked_by_paint(shelf, trials, forecast) { return :stop(:out_of_reach) }
  :stop(if times_moved(trials) > 0 { :too_close } else { :too_risky })
}

// What she could settle for, in place of the milder trial that's proposed.
pub fn Advice.could_settle_for(self, shelf: Shelf, trials: [Trial]) -> Blend? {
  claim if result is some(blend) {
    self is :test(_)
      and promises.is_mildest(shelf, trials, blend)
      and promises.is_fit_to_use(shelf, trials, blend)
  } else {
    self is not :test(_) or every trial in trials {
      not (promises.is_mildest(shelf, trials, trial.blend)
        and promises.is_clear_of_damage(shelf, trials, trial.blend))
    }
  }

  if self is not :test(_) { return none }
  blend = try mildest_success(shelf, trials)
  if is_near_damage(shelf, trials, shelf.place_of(blend)) { none } else { blend }
}

// The recipes that may be proposed on an area with these trials.
pub fn open_recipes(shelf: Shelf, trials: [Trial]) -> List<Blend> {
  claim every recipe in result { promises.is_fit_to_try(shelf, trials, recipe) }
  claim if trials.is_empty() and not shelf.on_hand().is_empty() { not result.is_empty() }

  shelf.recipes().filter(recipe => may_be_tried(shelf, trials, recipe))
}

pub fn nearest_open_recipe(shelf: Shelf, trials: [Trial], place: Point) -> Blend? {
  claim if result is some(blend) { promises.is_fit_to_try(shelf, trials, blend) }

  open_recipes(shelf, trials).min_by(recipe => shelf.place_of(recipe).distance_to(place))
}

fn next_trial(shelf: Shelf, trials: [Trial], forecast: Forecast, best: Blend?) -> Blend? {
  proved require best is not none
    or every trial in trials { not promises.has_worked(shelf, trials, trial.blend) }
  claim if result is some(blend) { promises.is_fit_to_try(shelf, trials, blend) }
  claim if result is some(blend) { risk.is_acceptable(shelf, trials, forecast, blend) }
  claim if trials.is_empty() and not shelf.on_hand().is_empty() { result is not none }

  recipes = open_recipes(shelf, trials)
  to_beat = best.map(blend => shelf.place_of(blend))
  run = worth.softened_run(shelf, trials)

  // Headway only ranks the trials that are worth making, so it never raises the limits on risk.
  scores = recipes.map(recipe => {
    place = shelf.place_of(recipe)
    worth.of_trial(place, forecast.odds_at(place), to_beat, times_moved(trials))
      .map(value => (Int(worth.headway(place, run)), score(value, recipe)))
  })

  top = try scores.find_max_by(it => it else (-1, 0))
  if scores[top] is not none { return recipes[top] }

  // The guide never gives up on an area from its assumptions alone.
  if not trials.is_empty() { return none }
  recipes.min_by(recipe => forecast.odds_at(shelf.place_of(recipe)).harm)
}

// In thousandths, with a small charge for each solvent and each part, so that of two blends that
// are nearly as good, the one that's easier to mix wins.
fn score(value: F64, recipe: Blend) -> Int {
  (value * 1000.0).to_int_clamped() - 25 * recipe.portions.size - 2 * recipe.total()
}

// Whether it's the paint, and not a lack of solvents, that stands in the way.
fn is_blocked_by_paint(shelf: Shelf, trials: [Trial], forecast: Forecast) -> Bool {
  risk_limit = worth.acceptable_risk(times_moved(trials))
  shelf.recipes().any(recipe => {
    place = shelf.place_of(recipe)
    odds = forecast.odds_at(place)
    odds.lift > 0.3 and (odds.harm > risk_limit or is_ruled_out(shelf, trials, place))
  })
}
