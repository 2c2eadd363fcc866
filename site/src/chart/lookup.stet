// What the chart says about one place, for a pointer or for values that she types.
import ../estimate/forecast { Forecast }
import ../rules/teas { Point, Tenths }
import ../wording

type Value = Decimal(1)

fn place_at(dispersion: Value, polar: Value) -> Point? {
  (d, p) = (try Tenths.of(dispersion.units), try Tenths.of(polar.units))
  teas.from_fractions(d, p, teas.whole - d - p)
}

pub view Lookup(forecast: Forecast) {
  var dispersion: Value? = none
  var polar: Value? = none

  <details class="lookup">
    <summary>"Look up a place"</summary>
    <div class="fields">
      <label>"fd to look up" <input inputmode="decimal" value={edit @dispersion}/></label>
      <label>"fp to look up" <input inputmode="decimal" value={edit @polar}/></label>
      <div role="status">
        if @dispersion is some(d) and @polar is some(p) {
          if place_at(d, p) is some(place) {
            <ul><Reading forecast={forecast} place={place}/></ul>
          } else {
            "They're each 0 or more, and add up to 100 at most."
          }
        }
      </div>
    </div>
  </details>
}

// The items of a list.
pub view Reading(forecast: Forecast, place: Point) {
  odds = forecast.odds_at(place)

  <li>{wording.values(place)}</li>
  <li>"Lifts varnish " <b>{wording.chance(odds.lift)}</b></li>
  <li>"Moves paint " <b>{wording.chance(odds.harm)}</b></li>
}
