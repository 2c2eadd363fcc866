// A blend, set out for mixing: a drop for each part of each solvent.
import ../estimate/forecast { Odds }
import ../rules/blend { Blend }
import ../rules/shelf { Shelf }
import ../wording

pub view Recipe(shelf: Shelf, blend: Blend) {
  <div class="recipe">
    <ul>
      for i, portion in blend.portions key i {
        <li>
          <span class="amount">
            <b>"{portion.parts}"</b>
            <small>
              if portion.parts == 1 { " part " } else { " parts " }
            </small>
          </span>
          <span class="name">{shelf.solvent(portion.solvent).name}</span>
          <span class="drops" aria-hidden="true">
            for _ in 0..portion.parts { <i></i> }
          </span>
        </li>
      }
    </ul>
    <p class="values">{wording.values(shelf.place_of(blend))}</p>
  </div>
}

pub view Chances(odds: Odds) {
  <dl class="chances">
    <div class="varnish" style.--chance="{odds.lift * 100.0}%">
      <dt>"Lifts varnish"</dt>
      <dd>{wording.chance(odds.lift)}</dd>
    </div>
    <div class="paint" style.--chance="{odds.harm * 100.0}%">
      <dt>"Moves paint"</dt>
      <dd>{wording.chance(odds.harm)}</dd>
    </div>
  </dl>
}
