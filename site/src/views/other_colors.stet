// What the other colors say of a blend that she may try on this one: which of them recommend it,
// and which it has to be kept off.
import ../guide/offer { Offer }
import ../rules/blend { Blend }
import ../rules/painting { AreaId }
import ../studio
import ../wording
import ./border_warnings { BorderWarnings }

// `id` and `name` are this color's. The warnings go by the blend, whether or not it's on offer.
pub view OtherColors(id: AreaId, name: Str, blend: Blend, offer: Offer?, children: view()) {
  live its_offer = if offer is some(it) and it.blend.is_same_as(blend) { it } else { none }

  <aside
    class.offer={@its_offer is not none}
    aria-label={if @its_offer is not none { "A blend from another color" }}
  >
    if @its_offer is some(offered) {
      others = wording.list_of(offered.recommended_on.map(it => studio.current.area(it).name))
      <p>
        <b>{wording.recipe(studio.shelf, offered.blend)}</b>
        " is recommended on {others}. That doesn't clear “{name}”, which needs its own trial."
      </p>
    }
    <BorderWarnings blend={blend} besides={id}/>
    children()
  </aside>
}
