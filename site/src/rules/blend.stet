// A blend is a recipe: so many whole parts of each of a few solvents.
import json { Json }
import ./measures
import ./promises

pub const most_parts = 20

pub type SolventId = Int
pub type Parts = Int where 1 <= it <= most_parts

pub data Portion { solvent: SolventId, parts: Parts }
pub Portion is Json

pub data Blend { portions: List<Portion> } where portions.size > 0
pub Blend is Json

pub fn Blend.neat(solvent: SolventId) -> Blend {
  Blend { portions: [Portion { solvent, parts: 1 }] }
}

pub fn Blend.total(self) -> Int {
  claim result == measures.all_parts(self)

  @portions.sum(portion => Int(portion.parts))
}

pub fn Blend.parts_of(self, solvent: SolventId) -> Int {
  claim result == measures.parts_of(self, solvent)

  @portions.sum(portion => if portion.solvent == solvent { Int(portion.parts) } else { 0 })
}

pub fn Blend.uses(self, solvent: SolventId) -> Bool {
  @portions.any(portion => portion.solvent == solvent)
}

pub fn Blend.has_repeat(self) -> Bool {
  for i, portion in @portions {
    if @portions[..i].any(earlier => earlier.solvent == portion.solvent) { return true }
  }

  false
}

// None of a solvent takes it out. The result is none if that leaves nothing, or parts is too many.
pub fn Blend.with_parts(self, solvent: SolventId, parts: Int) -> Blend? {
  claim if result is some(blend) {
    every id: SolventId {
      measures.parts_of(blend, id)
        == if id == solvent { parts } else { measures.parts_of(self, id) }
    }
  }

  claim if result is some(blend) and promises.lists_each_solvent_once(self) {
    promises.lists_each_solvent_once(blend)
  }

  var portions = @portions.filter(portion => portion.solvent != solvent)
  if parts != 0 {
    portions.push(Portion { solvent, parts: try Parts.of(parts) })
  }

  if portions.is_empty() { return none }
  Blend { portions: portions.sorted_by(portion => portion.solvent) }
}

pub fn Blend.in_lowest_terms(self) -> Blend {
  claim any factor: Int { measures.is_multiple(self, result, factor) }
  claim promises.is_in_lowest_terms(result)

  var lowest = copy self
  spec var removed = 1
  loop {
    invariant measures.is_multiple(self, lowest, removed)

    factor = shared_factor(lowest.portions.map(it => Int(it.parts))) else return lowest
    lowest = Blend {
      portions: lowest.portions.map(it => Portion { ..it, parts: Parts(it.parts / factor) }),
    }

    spec removed *= factor
  }
}

// A number above 1 that divides all of these parts. There's none if they're in lowest terms.
pub fn shared_factor(parts: [Int]) -> Int? {
  require parts.size > 0 and parts[0] > 0
  claim if result is some(factor) {
    factor > 1 and every count in parts { count % factor == 0 }
  } else {
    every factor: Int {
      if factor > 1 {
        any count in parts { count % factor != 0 }
      }
    }
  }

  for factor in 2..=parts[0] {
    if parts.all(count => count % factor == 0) { return factor }
  }

  none
}

// Two recipes make the same liquid if every solvent has the same share in both. So 2 : 4 is the
// same as 1 : 2, in whichever order it's written.
pub fn Blend.is_same_as(self, other: Blend) -> Bool {
  claim result == measures.is_same_liquid(self, other)

  @portions.all(portion => has_same_share(self, other, portion.solvent))
    and other.portions.all(portion => has_same_share(self, other, portion.solvent))
}

fn has_same_share(a: Blend, b: Blend, solvent: SolventId) -> Bool {
  a.parts_of(solvent) * b.total() == b.parts_of(solvent) * a.total()
}
