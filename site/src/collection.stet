// All that's saved: the practice painting, and the conservator's own.
import json { Json }
import ./rules/names
import ./practice/still_life
import ./rules/painting { Painting }
import ./rules/shelf { Shelf }

pub type PaintingId = Int

pub const practice_id = 0

pub data Collection {
  practice: Painting = still_life.untouched(),
  own: Map<PaintingId, Painting> = Map(),
  // Ids are never used twice, so a tab that's behind can't write to the wrong painting.
  last_id: PaintingId = practice_id,
}

pub Collection is Json

pub fn Collection.find(self, id: PaintingId) -> edit Painting? {
  if id == practice_id { some(@practice) } else { @own.get(id) }
}

fn Collection.add(edit self, painting: Painting) -> PaintingId {
  @last_id += 1
  @own[@last_id] = painting
  @last_id
}

// A new painting starts with the solvents of her latest one. The practice solvents aren't hers.
pub fn Collection.begin(edit self, title: Str) -> PaintingId {
  shelf = @own.values().last()?.shelf else Shelf {}
  @add(Painting(title, shelf))
}

// A record from a file never replaces one that's here, which may have later trials.
pub fn Collection.adopt(edit self, take record: Painting) -> PaintingId {
  titles = @own.map((_, other) => other.title)
  while names.problem(record.title, titles) is not none {
    record.retitle("{record.title} (from a file)")
  }

  @add(record)
}

pub fn Collection.remove(edit self, id: PaintingId) { @own.retain((other, _) => other != id) }
