// Which painting and color this tab has open, and the advice for them. The rest of the page's state
// is in studio/.
import json { Json }
import storage
import ./collection { PaintingId, practice_id }
import ./guide/assessment { assess_all, recommendations }
import ./practice/still_life
import ./rules/painting { AreaId }
import ./studio/saving

data Bookmark { painting: PaintingId = practice_id, area: AreaId = 1 }
Bookmark is Json

// The page opens where it was left, but after that each tab keeps its own place.
live last_bookmark = storage.slot("bookmark", Bookmark {}, shows_notice: false)
var bookmark = @last_bookmark.value

pub live own_titles = saving.paintings.own.map((id, it) => (id, it.title))
pub live latest_begun_title = saving.paintings.latest_begun()?.title

pub live painting_id = if saving.paintings.own.has(@bookmark.painting) {
  @bookmark.painting
} else {
  practice_id
}

pub live is_practice = @painting_id == practice_id
pub live current = saving.paintings.find(@painting_id) else panic("the id is one that's there")
pub live shelf = @current.shelf
pub live assessments = assess_all(@current, saving.is_behind)
pub live recommended = recommendations(@assessments)

// This is none only while the painting has no areas.
pub live area_id = if @current.areas.has(@bookmark.area) {
  some(@bookmark.area)
} else {
  @current.areas.keys().first()
}

// What's really under the varnish, which is known only for the practice painting.
pub live true_layers = if @is_practice and @area_id is some(id) {
  still_life.subject_of(id)?.layers()
} else {
  none
}

fn go_to(place: Bookmark) {
  @bookmark = place
  @last_bookmark.set(place)
}

pub fn open_painting(id: PaintingId) { go_to(Bookmark { painting: id }) }

pub fn choose_area(id: AreaId) { go_to(Bookmark { painting: @painting_id, area: id }) }
