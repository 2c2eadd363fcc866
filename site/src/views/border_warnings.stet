// The colors that a blend has to be kept off.
import ../guide/borders
import ../guide/reasons
import ../rules/blend { Blend }
import ../rules/painting { AreaId }
import ../studio

// `besides` is the color that she's testing it on, whose card has a warning of its own.
pub view BorderWarnings(blend: Blend, besides: AreaId? = none) {
  for id in borders.colors_at_risk(studio.current, blend) {
    if besides == id { continue }
    <p class="alert danger border">
      {reasons.against_straying(studio.shelf, studio.current.area(id), blend)}
    </p>
  }
}
