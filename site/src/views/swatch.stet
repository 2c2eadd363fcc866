import ../rules/painting { Color }

pub fn channels(color: Color) -> (Int, Int, Int) { (color >> 16, (color >> 8) & 255, color & 255) }

// A dab of an area's color.
pub view Swatch(color: Color, ...span) {
  (red, green, blue) = channels(color)

  <span class="swatch" style.background-color="rgb({red} {green} {blue})" ...></span>
}
