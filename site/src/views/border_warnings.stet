// The colors that a blend has to be kept off.
import ../guide/borders
import ../guide/reasons
import ../rules/blend { Blend }
import ../studio

pub view BorderWarnings(blend: Blend) {
  for id in borders.colors_at_risk(studio.current, blend) {
    <p class="alert danger border">
      {reasons.against_straying(studio.shelf, studio.current.area(id), blend)}
    </p>
  }
}
