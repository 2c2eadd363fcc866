// The page's state: the paintings that are saved in this browser, and which area is on the bench.
import json { Json }
import storage
import ./guide/assessment { assess }
import ./practice/still_life
import ./rules/painting { AreaId, Painting }
import ./rules/trial { Trial }

data Saved { practice: Painting = still_life.untouched() }
Saved is Json

// A lost trial could mean repeating one that did damage, so this area outlasts a browser's crash.
live saved = storage.slot("studio", Saved {}, area: :unsent)

var chosen_area: AreaId = 1

pub live current = @saved.value.practice
pub live shelf = @current.shelf
pub live assessments = Map.of(@current.areas.keys(), id => (id, assess(@current, id)))

// This is none only while the painting has no areas.
pub live area_id = if @current.areas.has(@chosen_area) {
  some(@chosen_area)
} else {
  @current.areas.keys().first()
}

// What's really under the varnish, which is known only for the practice painting.
pub live true_layers = still_life.subject_of(@area_id else 0)?.layers()

pub fn choose_area(id: AreaId) { @chosen_area = id }

// Every change goes through here, and is made to the newest saved version of the painting.
fn change<R: Owned>(make_change: pure fn(edit Painting) -> R) -> R {
  @saved.change(it => make_change(edit it.practice))
}

pub fn record(area: AreaId, trial: Trial) -> Bool { change(it => it.record(area, trial)) }

pub fn strike(area: AreaId, position: Int, trial: Trial) {
  change(it => it.strike(area, position, trial))
}
