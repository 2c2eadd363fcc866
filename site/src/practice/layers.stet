// The true regions of a make-believe patch of painting, which answer a swab as a real one would.
import ../estimate/forecast { fringe }
import ../estimate/plane
import ../estimate/region { Region }
import ../rules/blend { Blend }
import ../rules/shelf { Shelf }
import ../rules/trial { Trial }

pub data Layers { varnish: Region, paint: Region }

pub fn Layers.swab(self, shelf: Shelf, blend: Blend) -> Trial {
  spot = plane.spot_of(shelf.place_of(blend))
  (in_varnish, in_paint) = (@varnish.depth_at(spot), @paint.depth_at(spot))
  Trial {
    blend,
    varnish: if in_varnish > 0.0 {
      :lifted
    } else if in_varnish > -fringe {
      :softened
    } else {
      :untouched
    },
    paint: if in_paint > fringe { :on_swab } else if in_paint > 0.0 { :swelled } else { :sound },
  }
}
