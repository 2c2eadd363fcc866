// A cotton swab, stained as the answers say, beside a sentence on what that looks like.
import colors { Color }
import ../rules/trial { PaintResult, VarnishResult }

table varnish_signs(result: VarnishResult) -> Str {
  :untouched => "The varnish looks as it did."
  :softened  => "The varnish turns tacky or cloudy, but stays."
  :lifted    => "The varnish comes away, amber on the cotton."
}

table paint_signs(result: PaintResult) -> Str {
  :sound   => "The paint is firm."
  :swelled => "The paint has gone soft or dull."
  :on_swab => "There's pigment on the swab."
}

// `children` stands in for the sentence until there's an answer.
pub view Swab(
  varnish: VarnishResult?,
  paint: PaintResult?,
  color: Color,
  is_rolling: Bool,
  children: view(),
) {
  <div class="swab" class.rolling={is_rolling} data-varnish={varnish} data-paint={paint}>
    <svg viewBox="0 0 64 48" aria-hidden="true">
      <g class="stick">
        <path d="M24 30L62 4" stroke="#b98f5a" stroke-width="2.6" stroke-linecap="round"/>
        <g transform="translate(17 35) rotate(-34)">
          <path class="cotton" d="M-13 0C-13 -9 2 -9 14 -2V2C2 9 -13 9 -13 0Z"/>
          <ellipse class="resin" cx="-4" rx="8.5" ry="6"/>
          <ellipse class="pigment" cx="-7" cy="1" rx="5.5" ry="4.4" fill={color}/>
        </g>
      </g>
    </svg>
    <div class="signs" aria-live="polite">
      if varnish is none and paint is none { children() }
      if varnish is some(result) { "{varnish_signs(result)} " }
      if paint is some(result) { {paint_signs(result)} }
    </div>
  </div>
}
