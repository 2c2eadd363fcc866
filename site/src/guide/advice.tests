import ../estimate/field { Field }
import ../rules/samples {
  acetone, clean, ethanol, harmful, inert, isooctane, mix, softened, three_solvents,
}
import ../rules/shelf { Solvent }
import ../wording
import ./reasons

fn advice_for(trials: [Trial], shelf: Shelf = three_solvents()) -> Advice {
  advise(shelf, trials, Forecast(shelf, trials))
}

fn only(ids: [Int]) -> Shelf {
  var shelf = three_solvents()
  for id, edit solvent in shelf.solvents { solvent.is_on_hand = ids.has(id) }
  shelf
}

fn with_acetone(isooctane_parts: Int, acetone_parts: Int) -> Blend {
  mix([(isooctane, isooctane_parts), (acetone, acetone_parts)])
}

test "any solvent on hand gets a first trial, however unpromising" {
  expect advice_for([], shelf: only([isooctane])) == :test(Blend.neat(isooctane))
  expect advice_for([], shelf: only([acetone])) == :test(Blend.neat(acetone))
  expect advice_for([], shelf: only([])) == :add_solvents
}

test "if every first trial is over the limit on risk, it proposes the least risky" {
  // Acetone is the milder, but its chance of moving paint is 45%, and ethanol's is 35%.
  expect advice_for([], shelf: only([acetone, ethanol])) == :test(Blend.neat(ethanol))
}

test "a first trial keeps to the limit on risk if any can, even one with little hope" {
  var shelf = only([acetone])
  shelf.solvents[4] = Solvent {
    ..samples.solvent("Far off", 100, 850, 50),
    wont_mix_with: [acetone],
  }

  expect advice_for([], shelf: shelf) == :test(Blend.neat(4))
}

test "after a success, the next trial is milder" {
  :test(next) = advice_for([clean(Blend.neat(acetone))]) else panic("it should go on testing")
  expect three_solvents().place_of(next).dispersion >= 490
}

test "it concludes once a slightly milder blend has failed" {
  trials = [clean(with_acetone(1, 2)), clean(with_acetone(1, 1)), inert(with_acetone(5, 4))]
  expect advice_for(trials, shelf: only([isooctane, acetone])) == :recommend(with_acetone(1, 1))
}

test "a success right beside damage is a reason to stop" {
  trials = [inert(with_acetone(5, 4)), clean(with_acetone(1, 1)), harmful(with_acetone(4, 5))]
  expect advice_for(trials, shelf: only([isooctane, acetone]))
    == :stop(:thin_margin(with_acetone(1, 1)))
}

test "the regions are too close if paint moves as soon as the varnish does" {
  trials = [inert(with_acetone(3, 2)), harmful(with_acetone(1, 1))]
  expect advice_for(trials, shelf: only([isooctane, acetone])) == :stop(:too_close)
}

test "a varnish that nothing touches isn't blamed on the paint" {
  trials = [inert(Blend.neat(isooctane))]
  expect advice_for(trials, shelf: only([isooctane])) == :stop(:out_of_reach)
}

test "three trials that move paint end the testing" {
  trials = [Blend.neat(acetone), Blend.neat(ethanol), with_acetone(1, 9)].map(harmful)
  expect advice_for(trials[..2]) is :test(_)
  expect advice_for(trials) == :stop(:damage_limit)
}

fn after_idle_swabs(count: Int, trials: [Trial]) -> List<Trial> {
  [inert(Blend.neat(isooctane))].repeat(count) + trials
}

test "at the limit on swabs, a success still concludes, and damage keeps its own stops" {
  success = clean(with_acetone(1, 1))
  expect advice_for(after_idle_swabs(13, [success])) is :test(_)
  expect advice_for(after_idle_swabs(14, [success])) == :recommend(success.blend)
  expect advice_for(after_idle_swabs(13, [success, harmful(with_acetone(4, 5))]))
    == :stop(:thin_margin(success.blend))

  damage = [Blend.neat(acetone), Blend.neat(ethanol), with_acetone(1, 9)].map(harmful)
  expect advice_for(after_idle_swabs(12, damage)) == :stop(:damage_limit)
  expect advice_for(after_idle_swabs(13, damage[..2])) == :stop(:swab_limit)
}

test "at the limit on swabs, it doesn't ask for solvents, even if those that worked have run out" {
  trials = after_idle_swabs(14, [clean(with_acetone(1, 1))])
  expect advice_for(trials, shelf: only([isooctane])) == :stop(:swab_limit)
  expect advice_for(trials, shelf: only([])) == :stop(:swab_limit)
}

test "an estimate that sees no risk can't bring back a blend that moved paint, under any name" {
  reckless = Forecast { varnish: Field.of(_ => 1.0), paint: Field.of(_ => 0.0) }
  var shelf = only([acetone])
  shelf.solvents[4] = samples.solvent("Propanone", 470, 320, 210)
  expect advise(shelf, [harmful(mix([(acetone, 3)]))], reckless) == :stop(:too_close)
}

test "a run of softening moves the search on, but not to where the risk is too high" {
  shelf = only([isooctane, acetone])
  trials = [with_acetone(4, 1), with_acetone(2, 1), with_acetone(1, 1)].map(softened)
  lifts = Field.of(_ => 0.5)
  :test(onward) = advise(shelf, trials, Forecast { varnish: lifts, paint: Field.of(_ => 0.0) })
    else panic("it should go on testing")
  expect shelf.place_of(onward).dispersion <= 735 - 40

  // Along these blends, x is below 82 once fd is below 73.
  tender = Field.of(spot => if spot.x < 82.0 { 0.35 } else { 0.0 })
  :test(wary) = advise(shelf, trials, Forecast { varnish: lifts, paint: tender })
    else panic("milder blends are still safe")
  expect shelf.place_of(wary).dispersion > 735
}

test "correcting a solvent's values doesn't clear a blend that moved paint" {
  var shelf = three_solvents()
  shelf.solvents[acetone] = samples.solvent("Acetone", 600, 300, 100)
  expect not open_recipes(shelf, [harmful(with_acetone(2, 2))]).has(with_acetone(1, 1))
  expect open_recipes(shelf, []).has(with_acetone(1, 1))
}

test "after a mild blend has moved paint, a far stronger one isn't tried" {
  trials = [Trial { blend: with_acetone(3, 2), varnish: :softened, paint: :on_swab }]
  open = open_recipes(three_solvents(), trials)
  expect open.has(with_acetone(3, 4)) and not open.has(with_acetone(2, 3))
  expect not open.has(Blend.neat(ethanol))
}

type Idle = Int where 0 <= it <= 14
type Sixths = Int where 1 <= it <= 5
type Seen = no_effect | clean_lift | damage

fn trial_of(is_with_ethanol: Bool, strong: Sixths, seen: Seen) -> Trial {
  blend = mix([(isooctane, 6 - strong), (if is_with_ethanol { ethanol } else { acetone }, strong)])
  match seen {
    :no_effect => inert(blend)
    :clean_lift => clean(blend)
    :damage => harmful(blend)
  }
}

test "whatever has been tried or has run out, the words agree with the log" (
  idle: Idle,
  swabs: List<(Bool, Sixths, Seen)>,
  has_ethanol: Bool,
  is_hopeful: Bool,
) {
  trials = after_idle_swabs(idle, swabs.first_items(5).map(it => trial_of(it.0, it.1, it.2)))
  shelf = if has_ethanol { three_solvents() } else { only([isooctane, acetone]) }
  lift = if is_hopeful { 0.5 } else { 0.15 }
  forecast = Forecast { varnish: Field.of(_ => lift), paint: Field.of(_ => 0.0) }
  latest = advise(shelf, trials, forecast)
  words = match latest {
    :test(blend) => reasons.for_trial(shelf, trials, blend, forecast.odds_at(shelf.place_of(blend)))
    :recommend(blend) => reasons.for_recommendation(shelf, trials, blend)
    :stop(reason) => reasons.for_stopping(shelf, trials, reason)
    :add_solvents => panic("some are on hand")
    :withheld => panic("only a tab withholds it")
  }

  if trials.any(it => it.is_clean()) { expect not words.contains("no clean lift") }
  if words.contains("nothing milder is worth") {
    expect next_trial(shelf, trials, forecast, mildest_success(shelf, trials)) is none
  }

  // A conclusion never hides the blend that she'd be told to use if nothing had run out.
  if latest is :test(_) { return }
  blend = mildest_success(three_solvents(), trials) else return
  if latest == :recommend(blend) or is_near_damage(shelf, trials, shelf.place_of(blend)) { return }
  expect words.contains(wording.recipe(shelf, blend))
}

test "however tender the paint is thought to be, a stop blames it only if it has moved" (
  swabs: List<(Bool, Sixths, Seen)>,
  has_ethanol: Bool,
) {
  trials = after_idle_swabs(1, swabs.first_items(3).map(it => trial_of(it.0, it.1, it.2)))
  shelf = if has_ethanol { three_solvents() } else { only([isooctane, acetone]) }
  forecast = Forecast { varnish: Field.of(_ => 0.5), paint: Field.of(_ => 0.5) }
  :stop(reason) = advise(shelf, trials, forecast) else return
  words = "{reasons.stop_title(reason)}. {reasons.for_stopping(shelf, trials, reason)}"
  has_moved = trials.any(trial => trial.paint != :sound)
  expect has_moved or not (words.contains("too close") or words.contains("Leave the varnish on"))
  expect words.contains("No paint has moved here") == not has_moved
}
