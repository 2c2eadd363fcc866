// The size of her jars, and how much of each solvent to pour into one. It's all in whole ml.
import ./blend { Blend, SolventId }
import ./measures { all_parts }

pub const smallest = 5
pub const largest = 1000

pub type JarSize = Int where smallest <= it <= largest

pub data Amount { solvent: SolventId, ml: Int }

// Every part gets the same number of ml, even if that leaves room. Rounding each solvent by itself
// would make another blend, which no swab has tested, or which may even have moved paint.
// The result is none if the jar can't hold 1 ml for each part.
pub fn amounts_for(blend: Blend, size: JarSize) -> List<Amount>? {
  claim (result is none) == (size < all_parts(blend))

  // The jar never overflows, and has no room for the recipe once more.
  claim if result is some(amounts) { size - all_parts(blend) < amounts.sum(it => it.ml) <= size }

  // What she pours is the very blend that was tested, in the order of its recipe.
  claim if result is some(amounts) {
    amounts.size == blend.portions.size and every i, portion in blend.portions {
      amounts[i].solvent == portion.solvent
        and amounts[i].ml > 0
        and amounts[i].ml * all_parts(blend) == portion.parts * amounts.sum(it => it.ml)
    }
  }

  ml_per_part = size / blend.total()
  if ml_per_part == 0 { return none }
  blend.portions.map(it => Amount { solvent: it.solvent, ml: it.parts * ml_per_part })
}
