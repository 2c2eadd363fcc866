import colors { Color }

// A dab of an area's color.
pub view Swatch(color: Color, ...span) {
  <span class="swatch" style.background-color={color} ...></span>
}
