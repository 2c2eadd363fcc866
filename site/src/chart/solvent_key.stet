import ../rules/blend { Blend }
import ../rules/shelf { Shelf }
import ../rules/trial { Trial }
import ./labels

// Names the solvents that have only a number on the triangle that's drawn from these same values.
pub view SolventKey(shelf: Shelf, trials: [Trial], blend: Blend?, size: F64) {
  live numbered = labels.place(shelf, trials, blend, size)
    .filter_map(it => it.number.map(number => (number, it.name)))

  if not @numbered.is_empty() {
    <div class="solvent-key">
      <span class="muted">"Solvents:"</span>
      <ul>
        for (number, name) in @numbered key number { <li><b>"{number}"</b>" {name}"</li> }
      </ul>
    </div>
  }
}
