// The page's state: the paintings that are saved in this browser, and which area is on the bench.
import colors { Color }
import json { Json }
import storage
import ./collection { Collection, PaintingId, practice_id }
import ./guide/assessment { assess_all, recommendations }
import ./practice/still_life
import ./rules/blend { Blend, SolventId }
import ./rules/jar { JarSize }
import ./rules/painting { Area, AreaId, Outcome, Painting }
import ./rules/shelf { Solvent }
import ./rules/trial { Trial }

data Bookmark { painting: PaintingId = practice_id, area: AreaId = 1 }
Bookmark is Json

data OwnBlends { by_area: Map<(PaintingId, AreaId), Blend> = Map() }
OwnBlends is Json

// A lost trial could mean repeating one that did damage, so this area outlasts a browser's crash.
live saved = storage.slot("studio", Collection(), area: :unsent, shows_notice: false)

// While `saved` holds changes that it couldn't save, it takes in no other tab's, and won't save
// over them. This goes on following what the browser holds, to tell when that has happened.
live saved_text = storage.slot("studio", "", from_text: as_found, to_text: as_is, area: :unsent)
var text_before_unsaved = ""

// Where a slot puts text that it couldn't read, as it saves over it.
live set_aside =
  storage.slot("studio.unread", "", from_text: as_found, to_text: as_is, area: :unsent)

fn as_is(text: Text) -> Text { text }

fn as_found(text: Str) -> Text? { Text(text) }

// The page opens where it was left, but after that each tab keeps its own place.
live last_bookmark = storage.slot("bookmark", Bookmark {}, shows_notice: false)
var bookmark = @last_bookmark.value

// The blends that she has set out herself and not yet recorded. A phone may drop the tab while a
// swab dries, so they outlast a reload.
live own_blends = storage.slot("own-blends", OwnBlends {}, area: :session, shows_notice: false)

pub live has_unsaved_changes = @saved.has_failed
pub live is_behind = @has_unsaved_changes and @saved_text.value != @text_before_unsaved
pub live is_unreadable = @saved.is_unreadable
pub live has_set_aside = not @set_aside.value.is_empty()
pub live own_titles = @saved.value.own.map((id, it) => (id, it.title))
pub live latest_begun_title = @saved.value.latest_begun()?.title

pub live painting_id = if @saved.value.own.has(@bookmark.painting) {
  @bookmark.painting
} else {
  practice_id
}

pub live is_practice = @painting_id == practice_id
pub live current = @saved.value.find(@painting_id) else panic("the id is one that's there")
pub live shelf = @current.shelf
pub live assessments = assess_all(@current, @is_behind)
pub live recommended = recommendations(@assessments)

// This is none only while the painting has no areas.
pub live area_id = if @current.areas.has(@bookmark.area) {
  some(@bookmark.area)
} else {
  @current.areas.keys().first()
}

pub fn unreadable_text() -> Text {
  if @is_unreadable { Storage.get(:unsent, "studio") else "" } else { @set_aside.value }
}

// It's outdated if other text has been set aside since she was asked about this.
pub fn erase_set_aside(shown: Str) -> Outcome {
  @set_aside.change(it => {
    if it == shown { it.clear() }
    if it.is_empty() { :saved } else { :outdated }
  })
}

pub fn own_blend(area: AreaId) -> Blend? {
  blend = try @own_blends.value.by_area.get((@painting_id, area))
  if @shelf.can_mix(blend) { blend } else { none }
}

// With none, the area goes back to the guide's advice.
pub fn set_own_blend(area: AreaId, blend: Blend?) {
  place = (@painting_id, area)
  @own_blends.change(it => {
    if blend is some(mixed) { it.by_area[place] = mixed } else { _ = it.by_area.swap_remove(place) }
  })
}

// What's really under the varnish, which is known only for the practice painting.
pub live true_layers = if @is_practice and @area_id is some(id) {
  still_life.subject_of(id)?.layers()
} else {
  none
}

fn go_to(place: Bookmark) {
  @bookmark = place
  @last_bookmark.set(place)
}

pub fn open_painting(id: PaintingId) { go_to(Bookmark { painting: id }) }

pub fn choose_area(id: AreaId) { go_to(Bookmark { painting: @painting_id, area: id }) }

// Every change to the paintings goes through here.
fn save<R: Owned>(make_change: pure fn(edit Collection) -> R) -> R {
  @saved_text.read_again()
  if not @has_unsaved_changes { @text_before_unsaved = @saved_text.value }
  @saved.change(make_change)
}

pub fn begin_painting(title: Str) { open_painting(save(it => it.begin(title))) }

pub fn adopt_painting(record: Painting) { open_painting(save(it => it.adopt(record))) }

pub fn remove_painting(id: PaintingId, shown: Painting) -> Outcome {
  save(it => it.remove(id, shown))
}

pub fn restart_practice(shown: Painting) -> Outcome {
  outcome = save(it => it.restart_practice(shown))
  if outcome == :saved {
    @own_blends.change(it => it.by_area.retain((place, _) => place.0 != practice_id))
    open_painting(practice_id)
  }

  outcome
}

// Changes the newest saved version of a painting. It's none if another tab has deleted that.
// It's private, since a closure could replace the whole painting and so go around its claims.
fn change<R: Owned>(id: PaintingId, make_change: pure fn(edit Painting) -> R) -> ignorable R? {
  save(it => it.change(id, make_change))
}

// What she enters has nowhere to go once its painting has been deleted, and she has to be told.
fn enter(id: PaintingId, make_change: pure fn(edit Painting) -> Outcome) -> Outcome {
  change(id, make_change) else :outdated
}

// What she wants rid of has gone with its painting if that has been deleted, so it counts as done.
fn erase(id: PaintingId, make_change: pure fn(edit Painting) -> Outcome) -> Outcome {
  change(id, make_change) else :saved
}

pub fn retitle(painting: PaintingId, shown: Str, title: Str) -> Outcome {
  enter(painting, it => it.retitle(shown, title))
}

pub fn set_jar_size(shown: JarSize?, size: JarSize?) -> Outcome {
  enter(@painting_id, it => it.set_jar_size(shown, size))
}

pub fn record(area: AreaId, trial: Trial) -> Outcome {
  enter(@painting_id, it => it.record(area, trial))
}

// It's never refused. The result is whether it counts now, as it may not after a change in another
// tab.
pub fn settle(area: AreaId, blend: Blend) -> Bool {
  change(@painting_id, it => it.settle(area, blend))
  @assessments.get(area)?.advice is some(:recommend(found)) and found.is_same_as(blend)
}

pub fn keep_looking(area: AreaId) { change(@painting_id, it => it.keep_looking(area)) }

// These two follow a question, and another painting may be open by the time that it's answered.
pub fn strike(painting: PaintingId, area: AreaId, position: Int, shown: [Trial]) -> Outcome {
  erase(painting, it => it.strike(area, position, shown))
}

pub fn remove_area(painting: PaintingId, area: AreaId, shown: [Trial]) -> Outcome {
  erase(painting, it => it.remove_area(area, shown))
}

pub fn add_area(name: Str, color: Color) -> Outcome {
  added = change(@painting_id, it => it.add_area(name, color)) else return :outdated
  choose_area(added else return :name_taken)
  :saved
}

pub fn relabel_area(id: AreaId, shown: Area, name: Str, color: Color) -> Outcome {
  enter(@painting_id, it => it.relabel_area(id, shown, name, color))
}

pub fn add_solvent(solvent: Solvent) -> Outcome {
  enter(@painting_id, it => it.add_solvent(solvent))
}

// This may follow a question too.
pub fn correct_solvent(
  painting: PaintingId,
  id: SolventId,
  shown: Solvent,
  solvent: Solvent,
  agreed: Int = 0,
) -> Outcome {
  enter(painting, it => it.correct_solvent(id, shown, solvent, agreed: agreed))
}

pub fn set_on_hand(id: SolventId, is_on_hand: Bool) {
  change(@painting_id, it => it.set_on_hand(id, is_on_hand))
}

pub fn remove_solvent(id: SolventId) -> Outcome { erase(@painting_id, it => it.remove_solvent(id)) }
