// Tells her of a blend that's recommended on another color, and is worth a trial on this one.
import ../guide/offer { Offer }
import ../studio
import ../wording
import ./border_warnings { BorderWarnings }

// `name` is this color's. The offer is on the card if it's the proposal, or she has taken it.
pub view OfferNote(offer: Offer, name: Str, is_on_card: Bool, on.accept) {
  recipe = wording.recipe(studio.shelf, offer.blend)
  others = wording.list_of(offer.recommended_on.map(id => studio.current.area(id).name))

  <aside class="offer" aria-label="A blend from another color">
    <p>
      <b>{recipe}</b>
      " is recommended on {others}. That doesn't clear “{name}”, which needs its own trial."
    </p>
    <BorderWarnings blend={offer.blend}/>
    if not is_on_card {
      <button on.click={on.accept()}>"Try {recipe} first"</button>
    }
  </aside>
}
