// The blends that she has set out herself in this tab, and not yet recorded.
import json { Json }
import storage
import ../collection { PaintingId }
import ../rules/blend { Blend }
import ../rules/painting { AreaId }
import ../studio

data OwnBlends { by_area: Map<(PaintingId, AreaId), Blend> = Map() }
OwnBlends is Json

// A phone may drop the tab while a swab dries, so they outlast a reload.
live blends = storage.slot("own-blends", OwnBlends {}, area: :session, shows_notice: false)

pub fn get(area: AreaId) -> Blend? {
  blend = try @blends.value.by_area.get((studio.painting_id, area))
  if studio.shelf.can_mix(blend) { blend } else { none }
}

// With none, the area goes back to the guide's advice.
pub fn set(area: AreaId, blend: Blend?) {
  place = (studio.painting_id, area)
  @blends.change(it => {
    if blend is some(mixed) { it.by_area[place] = mixed } else { _ = it.by_area.swap_remove(place) }
  })
}

internal fn forget_all_on(painting: PaintingId) {
  @blends.change(it => it.by_area.retain((place, _) => place.0 != painting))
}
