// The triangle at the bench, which can be zoomed and pointed at, and which moves with each answer.
import extra/zoomable { Zoom, Zoomable }
import ../estimate/forecast { Forecast }
import ../practice/layers { Layers }
import ../rules/blend { Blend }
import ../rules/shelf { Shelf }
import ../rules/teas { Point }
import ../rules/trial { Trial }
import ./geometry
import ./legend { Legend }
import ./lookup { Lookup, Reading }
import ./single_click { single_click }
import ./solvent_key { SolventKey }
import ./triangle { Triangle }

const reshaping_ms = 700.0

fn place_of(event: PointerEvent) -> Point? {
  geometry.place_under(event.x / event.width, event.y / event.height)
}

pub view ChartPanel(
  name: Str,
  shelf: Shelf,
  trials: [Trial],
  forecast: Forecast,
  blend: Blend?,
  truth: Layers?,
  is_picking: Bool,
  on.pick: Point,
) {
  var shown = forecast
  var zoom = Zoom()
  var pointed: Point? = none
  var is_narrow = false

  live latest = forecast
  live is_zoomed = @zoom.scale > 1.0
  live clicks = single_click<Point>(on.single: on.pick(value))

  // Marks are drawn larger on a phone, and grow less than the chart does, so that zooming parts
  // them.
  live mark_size = (if @is_narrow { 1.35 } else { 1.0 }) / @zoom.scale.pow(0.75)

  // A click is meant for the card that she saw, and not for one that has taken its place.
  task forget_click {
    restart on name, blend, is_picking

    @clicks.forget()
  }

  task follow_width {
    loop {
      @is_narrow = Window.matches_media("(max-width: 30rem)")
      await Window.wait_for(["resize"])
    }
  }

  // The button zooms in on the middle, but the trials are usually off in a corner.
  task zoom_on_trials {
    run while @is_zoomed

    if @zoom.x != 0.5 or @zoom.y != 0.5 { return }
    focus = blend else (trials.last()?.blend else return)
    (x, y) = geometry.shares_of(shelf.place_of(focus))
    half = 0.5 / @zoom.scale
    @zoom = Zoom(scale: @zoom.scale, x: x.clamp(half, 1.0 - half), y: y.clamp(half, 1.0 - half))
  }

  task reshape {
    restart on @latest

    start = copy @shown
    if start != @latest and not Window.matches_media("(prefers-reduced-motion: reduce)") {
      began = await Window.next_frame()
      loop {
        progress = (await Window.next_frame() - began) / reshaping_ms
        if progress >= 1.0 { break }
        @shown = start.toward(@latest, 1.0 - (1.0 - progress).powi(3))
      }
    }

    @shown = @latest
  }

  <div class="chart-panel">
    <Zoomable
      class="frame"
      label="Chart"
      zoom={edit @zoom}
      most={4.0}
      on.pointerdown={@clicks.press(event)}
      on.pointerup={@clicks.lift(event)}
    >
      // The mixer and the lookup do for the keyboard what a pointer does here.
      <div
        role="presentation"
        class="surface"
        on.pointermove={@pointed = place_of(event)}
        class.picking={is_picking}
        on.click={if is_picking { @clicks.click(place_of(event) else return) }}
        on.pointerleave={@pointed = none}
      >
        <Triangle
          aria-label="Teas triangle for {name}"
          shelf={shelf}
          trials={trials}
          forecast={@shown}
          blend={blend}
          truth={truth}
          size={@mark_size}
          shows_key={false}
        />
      </div>
    </Zoomable>
    <SolventKey shelf={shelf} trials={trials} blend={blend} size={@mark_size}/>
    <div class="key" class.zoomed={@is_zoomed}>
      <Legend shows_truth={truth is not none}/>
    </div>
    if @pointed is some(place) {
      <ul class="readout"><Reading forecast={forecast} place={place}/></ul>
    }
    <Lookup forecast={forecast}/>
  </div>
}
