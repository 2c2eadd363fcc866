// How much a trial is worth making. This is judgment, and the rules in advice.stet and offer.stet
// rely only on its limits on risk.
import ../estimate/forecast { Odds }
import ../rules/shelf { Shelf }
import ../rules/teas { Point }
import ../rules/trial { Trial, mildest_success }

// The chance of moving paint that a trial may be worth, which falls each time that paint has moved.
pub table acceptable_risk(times_moved: Int) -> F64 {
  0    => 0.3
  1    => 0.22
  else => 0.1
}

// Once a blend has worked, there's less to gain, and so less to risk.
const acceptable_risk_after_success = 0.15

// It's worth a long shot to find a first blend that works, but not to improve on one.
const least_hope = 0.1
const least_hope_after_success = 0.22

// Another swab isn't worth a gain of fewer tenths of dispersion than this.
const least_gain = 20

// The estimate takes softening to mean that the edge is near, but some varnishes soften far and
// wide. So after this many such trials, the search moves on by at least this many tenths.
const shortest_run = 3
const stride = 40

// Where the varnish has only softened since paint last moved. It's empty until that makes a run,
// and once a blend has worked, since the swabs then have to close in on the edge.
pub fn softened_run(shelf: Shelf, trials: [Trial]) -> List<Point> {
  start = (trials.find_last_where(it => it.moved_paint()) else -1) + 1
  run = trials[start..].filter(it => it.varnish == :softened)
  if run.size < shortest_run or mildest_success(shelf, trials) is not none { return [] }
  run.map(it => shelf.place_of(it.blend))
}

// How a place stands to a run, from the worst to the best.
pub type Headway = beside | apart | stronger

pub fn headway(place: Point, run: [Point]) -> Headway {
  if run.all(softened => place.dispersion <= softened.dispersion - stride) { return :stronger }
  if run.any(softened => place.is_within(stride, softened)) { :beside } else { :apart }
}

// Higher is better, and none means that the trial shouldn't be made. `best` is the place of the
// mildest success so far.
pub fn of_trial(place: Point, odds: Odds, best: Point?, times_moved: Int) -> F64? {
  // It's written this way round so that a chance that isn't a number is refused too.
  if not (odds.harm <= acceptable_risk(times_moved)) { return none }
  if best is some(to_beat) { of_milder_trial(place, odds, to_beat) } else { of_search(place, odds) }
}

// The search comes in from the mild side, since a swab that does nothing costs little.
fn of_search(place: Point, odds: Odds) -> F64? {
  if odds.success() < least_hope { return none }
  mildness = F64(place.dispersion) / F64(teas.whole)
  odds.success() - 2.0 * odds.harm + 0.4 * mildness
}

// The gain in points that can be expected, less a heavy charge for the risk.
fn of_milder_trial(place: Point, odds: Odds, best: Point) -> F64? {
  gain: Int = place.dispersion - best.dispersion
  if gain < least_gain { return none }
  if odds.harm > acceptable_risk_after_success or odds.success() < least_hope_after_success {
    return none
  }

  odds.success() * F64(gain) / 10.0 - 20.0 * odds.harm
}
