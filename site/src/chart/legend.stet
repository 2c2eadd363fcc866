pub view Legend(shows_truth: Bool = false) {
  <ul class="legend" aria-label="Key to the chart">
    <li><i class="wash"></i>"Varnish dissolves"</li>
    <li><i class="hatching"></i>"Paint moves"</li>
    <li class="note">"Outlined at 25, 50 and 75%"</li>
    <li><i class="dot ring"></i>"Blend to mix"</li>
    <li><i class="dot"></i>"Did nothing"</li>
    <li><i class="dot softened"></i>"Softened varnish"</li>
    <li><i class="dot lifted"></i>"Lifted cleanly"</li>
    <li><i class="dot damage"></i>"Moved paint"</li>
    if shows_truth { <li><i class="truth"></i>"The true edges"</li> }
  </ul>
}
