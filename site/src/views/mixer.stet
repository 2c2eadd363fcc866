// Sets out a blend of her own choosing, a part at a time.
import icons { Icon }
import ../rules/blend { Blend, SolventId }
import ../rules/shelf { Shelf }
import ../wording

pub view Mixer(shelf: Shelf, blend: Blend, on.change: Blend) {
  fn adjusted(id: SolventId, by: Int) -> Blend? {
    next = try blend.with_parts(id, blend.parts_of(id) + by)
    if shelf.can_mix(next) { next } else { none }
  }

  <div class="mixer">
    <ul>
      for id in shelf.on_hand() {
        name = shelf.solvent(id).name
        <li class.unused={not blend.uses(id)}>
          <span>{name}</span>
          // No run of steps leads to a solvent that won't mix with what's in the jar.
          <button class="small" aria-label="Only {name}" on.click={on.change(Blend.neat(id))}>
            "Only"
          </button>
          <Step label="Less {name}" to={adjusted(id, -1)} on.change={on.change(value)}>
            <Icon name={icons.minus}/>
          </Step>
          <output aria-label="Parts of {name}">"{blend.parts_of(id)}"</output>
          <Step label="More {name}" to={adjusted(id, 1)} on.change={on.change(value)}>
            <Icon name={icons.plus}/>
          </Step>
        </li>
      }
    </ul>
    <p class="values">{wording.values(shelf.place_of(blend))}</p>
  </div>
}

view Step(label: Str, to: Blend?, on.change: Blend, children: view()) {
  <button
    class="icon small"
    aria-label={label}
    disabled={to is none}
    on.click={on.change(to else return)}
  >
    children()
  </button>
}
