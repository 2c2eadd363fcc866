// Estimates where the varnish and the paint of one color area dissolve.
//
// It draws a few thousand guesses at each region, and weighs every guess by how well it explains
// the trials. The chance at a spot is the weight of the guesses that cover it.
import math { pi }
import random { Rng }
import ../rules/shelf { Shelf }
import ../rules/teas { Point }
import ../rules/trial { Trial }
import ./field { Field }
import ./plane { Spot }
import ./region { Region }

pub data Forecast { varnish: Field, paint: Field }

// The chance that a blend lifts the varnish, and the chance that it moves the paint.
pub data Odds { lift: F64, harm: F64 }

pub fn Odds.success(self) -> F64 { @lift * (1.0 - @harm) }

pub fn Forecast.odds_at(self, place: Point) -> Odds {
  spot = plane.spot_of(place)
  Odds { lift: @varnish.at(spot), harm: @paint.at(spot) }
}

pub fn Forecast.toward(self, other: Forecast, share: F64) -> Forecast {
  Forecast {
    varnish: @varnish.toward(other.varnish, share),
    paint: @paint.toward(other.paint, share),
  }
}

// What's assumed about a region before any trial.
data Prior { center: Spot, spread: F64, least_radius: F64, most_radius: F64 }

// An aged natural resin dissolves around the ketones, and old oil paint in a smaller, more polar
// region. Both are loose, so that a few trials outweigh them.
const aged_resin = Prior {
  center: plane.at(50.0, 24.0),
  spread: 10.0,
  least_radius: 12.0,
  most_radius: 30.0,
}

const oil_paint = Prior {
  center: plane.at(42.0, 28.0),
  spread: 13.0,
  least_radius: 6.0,
  most_radius: 28.0,
}

const guesses_per_region = 3000

// One guess in this many may be far larger or far away, for a synthetic varnish or a tender paint.
const stray_interval = 6

// Varnish softens this many points outside its region, and paint only swells this far inside its
// own.
pub const fringe = 6.0

// Some materials have a sharp edge, so only this share of trials in a fringe look like one.
const fringe_noticed = 0.7

// An edge is blurred over about this many points, and any swab may be misread this often.
const blur = 0.8
const misreading = 0.01

pub fn Forecast.new(shelf: Shelf, trials: [Trial]) -> Forecast {
  seen = trials.map(trial => (plane.spot_of(shelf.place_of(trial.blend)), trial))
  var varnish = weigh(aged_resin, seen, varnish_likelihood)
  var paint = weigh(oil_paint, seen, paint_likelihood)

  // One ellipse can't always explain every trial, and bad news must never be explained away.
  for (spot, trial) in seen {
    if trial.varnish != :lifted { varnish.pull(spot, 0.0, fringe / 2.0) }
    if trial.moved_paint() { paint.pull(spot, 1.0, fringe) }
  }

  Forecast { varnish, paint }
}

fn weigh(prior: Prior, seen: [(Spot, Trial)], likelihood: fn(Trial, F64) -> F64) -> Field {
  // The seed is fixed, so the same trials always give the same advice.
  var rng = random.new(1968)
  guesses = List.filled_by(guesses_per_region, i => guess(prior, i % stray_interval == 0, edit rng))

  var weights = List.filled(guesses.size, 1.0 / F64(guesses.size))
  for (spot, trial) in seen {
    for i, edit weight in weights {
      weight *= misreading + likelihood(trial, guesses[i].depth_at(spot))
    }

    total = weights.sum()
    for edit weight in weights { weight /= total }
  }

  Field.covered_by(guesses, weights)
}

fn guess(prior: Prior, is_stray: Bool, edit rng: Rng) -> Region {
  spread = if is_stray { prior.spread * 2.5 } else { prior.spread }
  center = Spot {
    x: prior.center.x + spread * rng.normal(),
    y: prior.center.y + spread * rng.normal(),
  }

  most_radius = if is_stray { prior.most_radius * 1.6 } else { prior.most_radius }
  radius = field.between(prior.least_radius, most_radius, rng.float())
  stretch = field.between(1.0, 1.35, rng.float())
  Region(center, radius * stretch, radius / stretch, pi * rng.float())
}

// How likely the varnish's result is, for a blend that's this deep in its region.
fn varnish_likelihood(trial: Trial, depth: F64) -> F64 {
  lifted = past_edge(depth)
  softened = (past_edge(depth + fringe) - lifted) * fringe_noticed
  match trial.varnish {
    :lifted => lifted
    :softened => softened
    :untouched => 1.0 - lifted - softened
  }
}

fn paint_likelihood(trial: Trial, depth: F64) -> F64 {
  moved = past_edge(depth)
  swelled = (moved - past_edge(depth - fringe)) * fringe_noticed
  match trial.paint {
    :on_swab => moved - swelled
    :swelled => swelled
    // Varnish that stays put shields the paint, so such a trial is weaker evidence of safety.
    :sound => 1.0 - moved * if trial.varnish == :untouched { 0.6 } else { 1.0 }
  }
}

fn past_edge(depth: F64) -> F64 { 1.0 / (1.0 + (-depth / blur).exp()) }
