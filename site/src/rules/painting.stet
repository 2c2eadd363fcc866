// A painting's record: its solvents, its color areas and the trials on each.
import colors { Color }
import json { Json }
import unicode
import ./blend { Blend, SolventId }
import ./jar { JarSize }
import ./names
import ./promises
import ./shelf { Shelf, Solvent }
import ./trial { Trial }

part painting_proofs

pub type AreaId = Int

pub data Area {
  name: Text,
  color: Color,
  trials: List<Trial> = [],
  // Each of these counts only while she could still settle for it, so at most one does at a time.
  settled_for: List<Blend> = [],
}

pub Area is Json

// What became of a change. Every case but the first is a refusal, which changes nothing.
pub type Outcome =
  | saved
  | name_taken
  | outdated                     // What she was shown has changed, as it may in another tab.
  | in_use                       // A trial has used the solvent that she would remove.
  | needs_yes(trial_count: Int)  // A solvent's new name would relabel this many trials.

pub type Painting {
  pub readonly title: Text,
  pub readonly shelf: Shelf,
  pub readonly areas: Map<AreaId, Area>,
  pub readonly jar_size: JarSize? = none,
  // Another tab may still name an area or a solvent that has gone, so its id isn't used again.
  highest_removed: Int = 0,
}
  // Every trial can be read and placed, since the solvents that it names are still listed.
  claim every _, area in @areas {
    every trial in area.trials { @shelf.lists(trial.blend) }
  }

  // No trial is forgotten or rewritten, unless she takes out the trial or its whole area.
  claim every method except [strike, remove_area] {
    every id: AreaId { @trials_on(id).starts_with(old @trials_on(id)) }
  }

  // Nor does a trial appear that she didn't record.
  claim every method except [record] {
    every id: AreaId { @trials_on(id).size <= old @trials_on(id).size }
  }

  // No area ever takes the id of one that was removed.
  claim every method {
    @highest_removed >= old @highest_removed and every id: AreaId {
      (if old @areas.has(id) and not @areas.has(id) { id <= @highest_removed })
        and if @areas.has(id) and not old @areas.has(id) { id > old @highest_removed }
    }
  }

  // Nor does a solvent.
  claim every method {
    every id: SolventId {
      (if old @shelf.solvents.has(id) and not @shelf.solvents.has(id) { id <= @highest_removed })
        and if @shelf.solvents.has(id) and not old @shelf.solvents.has(id) {
          id > old @highest_removed
        }
    }
  }

  // An area stays until she removes it.
  claim every method except [remove_area] {
    every id, _ in old @areas { @areas.has(id) }
  }

  // An area keeps its name unless she changes that, so its trials can't pass for another color's.
  claim every method except [relabel_area, remove_area] {
    every id, area in old @areas { @areas.get(id)?.name == area.name }
  }

  // Nothing is settled for, or unsettled, unless she says so.
  claim every method except [settle, keep_looking, remove_area] {
    every id: AreaId { @settled_on(id) == old @settled_on(id) }
  }

  // Her jars stay the size that she gave.
  claim every method except [set_jar_size] { @jar_size == old @jar_size }

  // Nothing but a change to a solvent alters what she has, or what won't mix.
  claim every method except [add_solvent, correct_solvent, set_on_hand, remove_solvent] {
    identical(@shelf, old @shelf)
  }

  // No solvent appears that she didn't add.
  claim every method except [add_solvent] {
    every id, _ in @shelf.solvents { old @shelf.solvents.has(id) }
  }

  // A solvent that has been used keeps its place unless she corrects it, so its trials keep theirs.
  claim every method except [correct_solvent] {
    every id, solvent in old @shelf.solvents {
      if old @has_used(id) { @shelf.solvents.get(id)?.place == solvent.place }
    }
  }

  // The solvents that a trial names don't change, beyond case and spaces, unless she corrects one.
  claim every method except [correct_solvent] { promises.keeps_names_in_trials(old self, self) }

  // A name that's taken is refused here as well as in its form, whose tab may not have heard of it.
  claim every method {
    if promises.has_distinct_names(old self) { promises.has_distinct_names(self) }
  }

pub Painting is Json

pub fn Painting.new(title: Str, shelf: Shelf) -> Painting {
  Painting { title, shelf, areas: Map() }
}

pub fn Painting.mark_as_from_a_file(edit self) { @title += " (from a file)" }

// In these two, `shown` is the value that she began to type over.
pub fn Painting.retitle(edit self, shown: Str, title: Str) -> Outcome {
  claim result == if old @title == shown { :saved } else { :outdated }
  claim if result == :saved { @title == title } else { identical(self, old self) }

  if @title != shown { return :outdated }
  @title = title
  :saved
}

pub fn Painting.set_jar_size(edit self, shown: JarSize?, size: JarSize?) -> Outcome {
  claim result == if old @jar_size == shown { :saved } else { :outdated }
  claim identical(
    self,
    if result == :saved { Painting { ..old self, jar_size: size } } else { old self },
  )

  if @jar_size != shown { return :outdated }
  @jar_size = size
  :saved
}

pub fn Painting.area(self, id: AreaId) -> read Area {
  @areas.get(id) else panic("this area isn't in the painting")
}

pub fn Painting.trials_on(self, id: AreaId) -> [Trial] {
  if @areas.get(id) is some(area) { area.trials } else { [] }
}

pub fn Painting.has_same_trials(self, other: Painting) -> Bool {
  claim result == every id: AreaId { @trials_on(id) == other.trials_on(id) }

  (@areas.keys() + other.areas.keys()).all(id => @trials_on(id) == other.trials_on(id))
}

pub fn Painting.settled_on(self, id: AreaId) -> [Blend] {
  if @areas.get(id) is some(area) { area.settled_for } else { [] }
}

// It's outdated if the area or one of the solvents has gone.
pub fn Painting.record(edit self, id: AreaId, trial: Trial) -> Outcome {
  claim result
    == if old @areas.has(id) and old @shelf.lists(trial.blend) { :saved } else { :outdated }
  claim if result == :saved {
    @trials_on(id) == old @trials_on(id) + [trial]
  } else {
    identical(self, old self)
  }

  // What happens on one color changes nothing about another.
  claim every other: AreaId {
    other == id or identical(@trials_on(other), old @trials_on(other))
  }

  if not @shelf.lists(trial.blend) { return :outdated }
  edit area = @areas.get(id) else return :outdated
  area.trials.push(trial)
  :saved
}

// Takes out a trial that was entered by mistake. Trials can be alike, so a position says which is
// meant only in the log that she was shown.
pub fn Painting.strike(edit self, id: AreaId, position: Int, shown: [Trial]) -> Outcome {
  claim result
    == if old @trials_on(id) == shown and 0 <= position < shown.size { :saved } else { :outdated }

  // That trial is the only one lost, even if others are just like it.
  claim if result == :saved {
    @trials_on(id) == shown[..position] + shown[position + 1..]
  } else {
    identical(self, old self)
  }

  claim every other: AreaId {
    other == id or identical(@trials_on(other), old @trials_on(other))
  }

  claim @areas.keys() == old @areas.keys()

  edit area = @areas.get(id) else return :outdated
  if area.trials != shown or shown.get(position) is none { return :outdated }
  area.trials.remove(position)
  :saved
}

// It's added to the others, so it can't undo what she settled for in a tab that this one hasn't
// heard from yet.
pub fn Painting.settle(edit self, id: AreaId, blend: Blend) {
  claim every other: Blend {
    @settled_on(id).has(other)
      == (old @settled_on(id).has(other) or (other == blend and @areas.has(id)))
  }

  claim every other: AreaId { other == id or @areas.get(other) == old @areas.get(other) }

  edit area = @areas.get(id) else return
  if not area.settled_for.has(blend) { area.settled_for.push(blend) }
}

pub fn Painting.keep_looking(edit self, id: AreaId) {
  claim @settled_on(id).is_empty()
  claim every other: AreaId { other == id or @areas.get(other) == old @areas.get(other) }

  if edit @areas.get(id) is some(area) { area.settled_for.clear() }
}

pub fn Painting.has_area_named(self, name: Str, besides: AreaId? = none) -> Bool {
  @areas.any((id, area) => besides != id and names.are_same(area.name, name))
}

pub fn Painting.add_area(edit self, name: Str, color: Color) -> AreaId? {
  claim (result is none) == old @has_area_named(name)

  // A new color starts with no trials, whatever is known about the others.
  claim if result is some(id) {
    not old @areas.has(id) and @areas.get(id) == Area { name, color, trials: [] }
  }

  if @has_area_named(name) { return none }
  id = unused_id(@areas.keys() + [@highest_removed])
  @areas[id] = Area { name, color }
  id
}

// `shown` is the area as it was when its form was opened.
pub fn Painting.relabel_area(
  edit self,
  id: AreaId,
  shown: Area,
  name: Str,
  color: Color,
) -> Outcome {
  claim (result != :outdated)
    == (old @areas.get(id) is some(was) and was.name == shown.name and was.color == shown.color)
  claim (result == :name_taken) == (result != :outdated and old @has_area_named(name, besides: id))
  claim if result == :saved {
    @areas.get(id) is some(now) and now.name == name and now.color == color
  } else {
    identical(self, old self)
  }

  claim every other: AreaId { other == id or @areas.get(other) == old @areas.get(other) }

  is_name_taken = @has_area_named(name, besides: id)
  edit area = @areas.get(id) else return :outdated
  if area.name != shown.name or area.color != shown.color { return :outdated }
  if is_name_taken { return :name_taken }
  (area.name, area.color) = (name, color)
  :saved
}

// It's outdated unless its trials are the ones that she was shown.
pub fn Painting.remove_area(edit self, id: AreaId, shown: [Trial]) -> Outcome {
  claim result == if old @trials_on(id) == shown { :saved } else { :outdated }
  claim if result == :saved { not @areas.has(id) } else { identical(self, old self) }
  claim every other: AreaId { other == id or @areas.get(other) == old @areas.get(other) }

  if @trials_on(id) != shown { return :outdated }
  @areas.retain((other, _) => other != id)
  @highest_removed = max(@highest_removed, id)
  :saved
}

pub fn Painting.has_solvent_named(self, name: Str, besides: SolventId? = none) -> Bool {
  @shelf.solvents.any((id, solvent) => besides != id and names.are_same(solvent.name, name))
}

pub fn Painting.add_solvent(edit self, solvent: Solvent) -> Outcome {
  claim result == if old @has_solvent_named(solvent.name) { :name_taken } else { :saved }
  claim every id, other in old @shelf.solvents { @shelf.solvents.get(id) == other }
  claim if result == :saved {
    any _, added in @shelf.solvents { added == solvent }
  }

  if @has_solvent_named(solvent.name) { return :name_taken }
  @shelf.solvents[unused_id(@shelf.solvents.keys() + [@highest_removed])] = solvent
  :saved
}

// Its list of what it won't mix with replaces whatever the others have said about it. `shown` is
// its entry as it was when its form was opened, and `agreed` is the number of trials that she has
// said yes to relabeling, or 0 if she hasn't been asked.
pub fn Painting.correct_solvent(
  edit self,
  id: SolventId,
  shown: Solvent,
  solvent: Solvent,
  agreed: Int = 0,
) -> Outcome {
  claim (result == :outdated) == (old @shelf.entry(id) != shown)
  claim (result == :name_taken)
    == (result != :outdated and old @has_solvent_named(solvent.name, besides: id))
  claim if result == :saved {
    @shelf.solvents.get(id) == solvent
  } else {
    identical(self, old self)
  }

  claim keeps_all_but(id, old @shelf, @shelf)

  spec is_renamed = unicode.name_key(solvent.name) != unicode.name_key(shown.name)
  spec at_stake = if is_renamed { promises.trials_naming(old self, id) } else { 0 }
  claim if result is not :outdated | :name_taken { (result == :saved) == (agreed == at_stake) }
  claim if result is :needs_yes(trial_count) { trial_count == at_stake }

  // Without her yes, no trial is relabeled.
  claim if agreed == 0 { promises.keeps_names_in_trials(old self, self) }

  if @shelf.entry(id) != shown { return :outdated }
  if @has_solvent_named(solvent.name, besides: id) { return :name_taken }
  relabeled = if names.are_same(solvent.name, shown.name) { 0 } else { @times_used(id) }
  if relabeled != agreed { return :needs_yes(relabeled) }
  @shelf.forget_separation_from(id)
  @shelf.solvents[id] = solvent
  :saved
}

pub fn Painting.set_on_hand(edit self, id: SolventId, is_on_hand: Bool) {
  claim every other, solvent in old @shelf.solvents {
    @shelf.solvents.get(other)
      == if other == id { Solvent { ..solvent, is_on_hand } } else { solvent }
  }

  if edit @shelf.solvents.get(id) is some(solvent) { solvent.is_on_hand = is_on_hand }
}

pub fn Painting.has_used(self, id: SolventId) -> Bool {
  @areas.any((_, area) => area.trials.any(trial => trial.blend.uses(id)))
}

fn Painting.times_used(self, id: SolventId) -> Int {
  @areas.values().sum(area => area.trials.count(trial => trial.blend.uses(id)))
}

// A solvent that a trial has used stays. Were it removed and added again, the guide would lose
// track of what it had done.
pub fn Painting.remove_solvent(edit self, id: SolventId) -> Outcome {
  claim result == if old @has_used(id) { :in_use } else { :saved }
  claim if result == :saved { not @shelf.solvents.has(id) } else { identical(self, old self) }
  claim keeps_all_but(id, old @shelf, @shelf)

  if @has_used(id) { return :in_use }
  @shelf.solvents.retain((other, _) => other != id)
  @shelf.forget_separation_from(id)
  @highest_removed = max(@highest_removed, id)
  :saved
}

// Every other solvent is as it was, apart from whether it mixes with that one.
spec fn keeps_all_but(id: SolventId, before: Shelf, after: Shelf) -> Bool {
  every other, was in before.solvents {
    other == id
      or (after.solvents.get(other) is some(now)
        and now.name == was.name
        and now.place == was.place
        and now.is_on_hand == was.is_on_hand
        and every third in was.wont_mix_with { third == id or now.wont_mix_with.has(third) })
  }
}

pub fn unused_id(ids: [Int]) -> Int {
  claim every id in ids { id < result }

  (ids.max() else 0) + 1
}
