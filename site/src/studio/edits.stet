// Each change that she can make to the paintings.
import colors { Color }
import ../collection { PaintingId, practice_id }
import ../rules/blend { Blend, SolventId }
import ../rules/jar { JarSize }
import ../rules/painting { Area, AreaId, Outcome, Painting }
import ../rules/shelf { Solvent }
import ../rules/trial { Trial }
import ../studio
import ./own_blends
import ./saving { save }

pub fn begin_painting(title: Str) { studio.open_painting(save(it => it.begin(title))) }

pub fn adopt_painting(record: Painting) { studio.open_painting(save(it => it.adopt(record))) }

pub fn remove_painting(id: PaintingId, shown: Painting) -> Outcome {
  save(it => it.remove(id, shown))
}

pub fn restart_practice(shown: Painting) -> Outcome {
  outcome = save(it => it.restart_practice(shown))
  if outcome == :saved {
    own_blends.forget_all_on(practice_id)
    studio.open_painting(practice_id)
  }

  outcome
}

// Changes the newest saved version of a painting. It's none if another tab has deleted that.
fn change<R: Owned>(id: PaintingId, make_change: pure fn(edit Painting) -> R) -> ignorable R? {
  save(it => it.change(id, make_change))
}

// What she enters has nowhere to go once its painting has been deleted, and she has to be told.
fn enter(id: PaintingId, make_change: pure fn(edit Painting) -> Outcome) -> Outcome {
  change(id, make_change) else :outdated
}

// What she wants rid of has gone with its painting if that has been deleted, so it counts as done.
fn erase(id: PaintingId, make_change: pure fn(edit Painting) -> Outcome) -> Outcome {
  change(id, make_change) else :saved
}

pub fn retitle(painting: PaintingId, shown: Str, title: Str) -> Outcome {
  enter(painting, it => it.retitle(shown, title))
}

pub fn set_jar_size(shown: JarSize?, size: JarSize?) -> Outcome {
  enter(studio.painting_id, it => it.set_jar_size(shown, size))
}

pub fn record(area: AreaId, trial: Trial) -> Outcome {
  enter(studio.painting_id, it => it.record(area, trial))
}

// It's never refused. The result is whether it counts now, as it may not after a change in another
// tab.
pub fn settle(area: AreaId, blend: Blend) -> Bool {
  change(studio.painting_id, it => it.settle(area, blend))
  studio.assessments.get(area)?.advice is some(:recommend(found)) and found.is_same_as(blend)
}

pub fn keep_looking(area: AreaId) { change(studio.painting_id, it => it.keep_looking(area)) }

// These two follow a question, and another painting may be open by the time that it's answered.
pub fn strike(painting: PaintingId, area: AreaId, position: Int, shown: [Trial]) -> Outcome {
  erase(painting, it => it.strike(area, position, shown))
}

pub fn remove_area(painting: PaintingId, area: AreaId, shown: [Trial]) -> Outcome {
  erase(painting, it => it.remove_area(area, shown))
}

pub fn add_area(name: Str, color: Color) -> Outcome {
  added = change(studio.painting_id, it => it.add_area(name, color)) else return :outdated
  studio.choose_area(added else return :name_taken)
  :saved
}

pub fn relabel_area(id: AreaId, shown: Area, name: Str, color: Color) -> Outcome {
  enter(studio.painting_id, it => it.relabel_area(id, shown, name, color))
}

pub fn add_solvent(solvent: Solvent) -> Outcome {
  enter(studio.painting_id, it => it.add_solvent(solvent))
}

// This may follow a question too.
pub fn correct_solvent(
  painting: PaintingId,
  id: SolventId,
  shown: Solvent,
  solvent: Solvent,
  agreed: Int = 0,
) -> Outcome {
  enter(painting, it => it.correct_solvent(id, shown, solvent, agreed: agreed))
}

pub fn set_on_hand(id: SolventId, is_on_hand: Bool) {
  change(studio.painting_id, it => it.set_on_hand(id, is_on_hand))
}

pub fn remove_solvent(id: SolventId) -> Outcome {
  erase(studio.painting_id, it => it.remove_solvent(id))
}
