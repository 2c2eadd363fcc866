// The Teas triangle for one color area: its two regions, the solvents and the trials.
import ../estimate/field { Field }
import ../estimate/forecast { Forecast }
import ../estimate/plane { Spot }
import ../estimate/region { Region }
import ../practice/layers { Layers }
import ../rules/blend { Blend }
import ../rules/shelf { Shelf }
import ../rules/trial { Trial }
import ./geometry { drawn }
import ./labels
import ./solvent_key { SolventKey }

// A region gets one more layer of wash or hatching at each of these chances.
const percents = [25, 50, 75]

// `size` scales the marks, so that they can keep their size on screen while the chart is zoomed.
// A caller that leaves out the key has to draw a SolventKey of its own.
pub view Triangle(
  shelf: Shelf,
  trials: [Trial] = [],
  forecast: Forecast? = none,
  blend: Blend? = none,
  truth: Layers? = none,
  size: F64 = 1.0,
  shows_key: Bool = true,
  ...svg,
) {
  <svg
    class="triangle"
    viewBox="{geometry.left} {geometry.top} {geometry.width} {geometry.height}"
    role="img"
    ...
  >
    <path class="ground" d={geometry.triangle()}/>
    <path class="grid" d={geometry.grid()}/>
    if forecast is some(regions) {
      <g clip-path="url(#inside-triangle)">
        <g class="region varnish"><Contours chances={regions.varnish}/></g>
        <g class="region paint"><Contours chances={regions.paint}/></g>
        if truth is some(layers) {
          <TrueEdge class="varnish" region={layers.varnish}/>
          <TrueEdge class="paint" region={layers.paint}/>
        }
      </g>
    }
    <Axes/>
    <Recipes shelf={shelf} size={size}/>
    if blend is some(chosen) { <Mixture shelf={shelf} blend={chosen} size={size}/> }
    <Solvents shelf={shelf} trials={trials} blend={blend} size={size}/>
    for i, trial in trials key i {
      <Mark trial={trial} number={i + 1} at={drawn(shelf.place_of(trial.blend))} size={size}/>
    }
  </svg>
  if shows_key {
    <SolventKey shelf={shelf} trials={trials} blend={blend} size={size}/>
  }
}

// What every triangle on the page shares. The first two hatchings interleave, and the third crosses
// them.
pub view Definitions() {
  <svg class="definitions" aria-hidden="true">
    <clipPath id="inside-triangle"><path d={geometry.triangle()}/></clipPath>
    for (percent, line) in [(25, "M0.5 0V2"), (50, "M1.5 0V2"), (75, "M0 0.5H2M0 1.5H2")]
        key percent {
      <pattern
        id="hatch-{percent}"
        width="2"
        height="2"
        patternUnits="userSpaceOnUse"
        patternTransform="rotate(45)"
      >
        <path class="hatch" d={line}/>
      </pattern>
    }
  </svg>
}

view Contours(chances: Field) {
  for percent in percents {
    <path data-percent={percent} d={geometry.outline(chances, F64(percent) / 100.0)}/>
  }
}

view TrueEdge(region: Region, ...g) {
  center = geometry.flip(region.center)

  <g transform="translate({geometry.pair(center)}) rotate({-region.angle.to_degrees()})" ...>
    <ellipse class="true-edge" rx={region.long_radius} ry={region.short_radius}/>
  </g>
}

view Axes() {
  <g class="axes">
    <path class="edge" d={geometry.triangle()}/>
    for i, (value, spot) in geometry.ticks() key i {
      <text dy="0.35em" x={spot.x} y={spot.y}>"{value}"</text>
    }
    <text class="title" x="50" y="94.6">"Dispersion, fd →"</text>
    <text class="title" transform="translate(81 39.8) rotate(60)">"← Polar, fp"</text>
    <text class="title" transform="translate(18.5 39.5) rotate(-60)">"← Hydrogen bonding, fh"</text>
  </g>
}

view Recipes(shelf: Shelf, size: F64) {
  live path = geometry.dots(shelf.recipes().map(recipe => shelf.place_of(recipe)))

  <path class="recipes" d={@path} stroke-width={0.42 * size}/>
}

view Solvents(shelf: Shelf, trials: [Trial], blend: Blend?, size: F64) {
  live placed = labels.place(shelf, trials, blend, size)

  for i, solvent in shelf.solvents.values() key i {
    (dot, box) = (@placed[i].dot, @placed[i].box)
    text = if @placed[i].number is some(number) { "{number}" } else { solvent.name }
    <g class="solvent" data-name={solvent.name} class.run-out={not solvent.is_on_hand}>
      if @placed[i].line_end(size) is some(end) {
        <path class="leader" d={geometry.line(dot, end)}/>
      }
      <circle cx={dot.x} cy={dot.y} r={0.85 * size}/>
      // A browser rounds a letter's outline to whole units, so this is set large and scaled down.
      <text
        dy="0.35em"
        transform="translate({geometry.pair(box.middle)}) scale({size / 10.0})"
        font-size={labels.font_size * 10.0}
        textLength={labels.width_of(text, 10.0)}
        lengthAdjust="spacingAndGlyphs"
      >
        {text}
      </text>
    </g>
  }
}

// The blend under discussion, tied to each solvent that goes into it.
view Mixture(shelf: Shelf, blend: Blend, size: F64) {
  live at = drawn(shelf.place_of(blend))
  live ties = blend.portions.map(it => geometry.line(@at, drawn(shelf.solvent(it.solvent).place)))

  <path class="ties" d={@ties.join("")}/>
  <g class="target" transform="translate({geometry.pair(@at)}) scale({size})">
    <circle class="pulse" r="2.5"/>
    <circle class="ring" r="2.5"/>
    <circle r="0.55"/>
  </g>
}

// Damage has a shape of its own, so that it doesn't rely on color.
view Mark(trial: Trial, number: Int, at: Spot, size: F64) {
  <g
    class="mark {trial.varnish.name}"
    class.damage={trial.moved_paint()}
    transform="translate({geometry.pair(at)}) scale({size})"
  >
    if trial.moved_paint() { <path d="M0 -2.1L2.1 0L0 2.1L-2.1 0Z"/> } else { <circle r="1.55"/> }
    <text dy="0.35em">"{number}"</text>
  </g>
}
