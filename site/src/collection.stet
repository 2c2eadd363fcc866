// All that's saved: the practice painting, and the conservator's own.
import json { Json }
import ./practice/still_life
import ./rules/names
import ./rules/painting { AreaId, Outcome, Painting, unused_id }
import ./rules/shelf { Shelf }

part collection_proofs

pub type PaintingId = Int

pub const practice_id = 0

pub type Collection {
  practice: Painting = still_life.untouched(),
  pub readonly own: Map<PaintingId, Painting> = Map(),
  // This is kept beside the paintings, so that no file can say where it came from.
  from_files: List<PaintingId> = [],
  // Ids are never used twice, so a tab that hasn't heard of a deletion can't write to another.
  last_id: PaintingId = practice_id,
}
  // A painting stays just as it is, unless she changes it, deletes it or starts it over.
  claim every method except [change, remove, restart_practice] {
    every id: PaintingId { old @find(id) is none or identical(@find(id), old @find(id)) }
  }

  claim every method { @last_id >= old @last_id }

  // Nothing that's done later changes whether a painting came from a file.
  claim every method {
    every id, _ in old @own { @from_files.has(id) == old @from_files.has(id) }
  }

pub Collection is Json

pub fn Collection.new() -> Collection { Collection {} }

pub fn Collection.find(self, id: PaintingId) -> read Painting? {
  if id == practice_id { some(@practice) } else { @own.get(id) }
}

// The result is none if that painting has gone, and no other is changed in its place.
pub fn Collection.change<R: Owned>(
  edit self,
  id: PaintingId,
  make_change: pure fn(edit Painting) -> R,
) -> R? {
  claim (result is none) == (old @find(id) is none)
  claim if result is none { identical(self, old self) }
  claim every other: PaintingId { other == id or identical(@find(other), old @find(other)) }

  if id == practice_id { return some(make_change(edit @practice)) }
  edit found = @own.get(id) else return none
  some(make_change(edit found))
}

fn Collection.add(edit self, painting: Painting) -> PaintingId {
  claim old @find(result) is none and old @last_id < result and result == @last_id
  claim identical(@find(result), some(painting))
  claim not @from_files.has(result)

  // The counter is only as good as what was saved, so the ids that are in use count too.
  @last_id = unused_id(@own.keys() + @from_files + [@last_id, practice_id])
  @own[@last_id] = painting
  @last_id
}

// The painting whose solvents a new one starts with. Those of the practice or a file aren't hers.
pub fn Collection.latest_begun(self) -> read Painting? {
  claim (result is none) == every id, _ in @own { @from_files.has(id) }
  claim every i, id in @own.keys() {
    if not @from_files.has(id) and @own.keys()[i + 1..].all(later => @from_files.has(later)) {
      identical(result, @own.get(id))
    }
  }

  @own.get(try @own.keys().last_where(id => not @from_files.has(id)))
}

pub fn Collection.begin(edit self, title: Str) -> PaintingId {
  claim old @find(result) is none and old @last_id < result and result == @last_id
  claim @find(result) is some(painting)
    and painting.title == title
    and painting.areas.is_empty()
    and painting.jar_size is none
    and painting.shelf == (old @latest_begun()?.shelf else Shelf {})
  claim identical(@latest_begun(), @find(result))

  shelf = @latest_begun()?.shelf else Shelf {}
  @add(Painting(title, shelf))
}

// A record from a file never replaces one that's here, which may have later trials.
pub fn Collection.adopt(edit self, take record: Painting) -> PaintingId {
  claim old @find(result) is none and old @last_id < result and result == @last_id
  claim @find(result) is some(painting)
    and identical(painting.areas, old record.areas)
    and identical(painting.shelf, old record.shelf)
    and painting.jar_size == old record.jar_size
  claim @from_files.has(result) and identical(@latest_begun(), old @latest_begun())

  titles = @own.map((_, other) => other.title)
  while names.problem(record.title, titles) is not none { record.mark_as_from_a_file() }

  id = @add(record)
  @from_files.push(id)

  // So the search for the latest that she began ends where it did before.
  prove @own.keys().find_last_where(it => not @from_files.has(it))
    == (old @own).keys().find_last_where(it => not old @from_files.has(it))

  id
}

// These two are outdated unless the trials are those of the painting that she was shown.
pub fn Collection.remove(edit self, id: PaintingId, shown: Painting) -> Outcome {
  spec has_changed = old @own.get(id) is some(was) and not was.has_same_trials(shown)
  claim result == if has_changed { :outdated } else { :saved }
  claim if result == :saved { not @own.has(id) } else { identical(self, old self) }
  claim loses_only(shown, old self, self)
  claim every other: PaintingId { other == id or identical(@find(other), old @find(other)) }

  if @own.get(id) is some(painting) and not painting.has_same_trials(shown) { return :outdated }
  @own.retain((other, _) => other != id)
  :saved
}

pub fn Collection.restart_practice(edit self, shown: Painting) -> Outcome {
  claim result == if old @practice.has_same_trials(shown) { :saved } else { :outdated }
  claim identical(@own, old @own)
  claim if result == :saved {
    @practice == still_life.untouched()
  } else {
    identical(self, old self)
  }

  claim loses_only(shown, old self, self)

  if not @practice.has_same_trials(shown) { return :outdated }
  @practice = still_life.untouched()
  :saved
}

// Each color of each painting keeps its trials, unless they're just the ones that she was shown.
spec fn loses_only(shown: Painting, before: Collection, after: Collection) -> Bool {
  every id: PaintingId {
    if before.find(id) is some(was) {
      every area: AreaId {
        was.trials_on(area) == shown.trials_on(area)
          or (after.find(id) is some(now) and now.trials_on(area) == was.trials_on(area))
      }
    }
  }
}
