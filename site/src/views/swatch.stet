import ../rules/painting { Color }

// A dab of an area's color.
pub view Swatch(color: Color, ...span) {
  <span
    class="swatch"
    style.background-color="rgb({color >> 16} {(color >> 8) & 255} {color & 255})"
    ...
  ></span>
}
