// Solvents and blends that the tests share.
import ./blend { Blend, Parts, Portion, SolventId }
import ./reference { common_solvents }
import ./shelf { Shelf, Solvent }
import ./teas { Point, Tenths }
import ./trial { Trial }

pub const isooctane = 1
pub const acetone = 2
pub const ethanol = 3

pub fn solvent(name: Str, dispersion: Tenths, polar: Tenths, hydrogen: Tenths) -> Solvent {
  Solvent { name, place: Point { dispersion, polar, hydrogen } }
}

pub fn three_solvents() -> Shelf {
  var shelf = Shelf {}
  shelf.solvents[isooctane] = solvent("Isooctane", 1000, 0, 0)
  shelf.solvents[acetone] = solvent("Acetone", 470, 320, 210)
  shelf.solvents[ethanol] = solvent("Ethanol", 360, 180, 460)
  shelf
}

// Those three, and then the other common solvents in the order that they're offered.
pub fn twelve_solvents() -> Shelf {
  var shelf = three_solvents()
  for common in common_solvents {
    if shelf.solvents.values().has(common) { continue }
    id = shelf.solvents.size + 1
    shelf.solvents[id] = common
  }

  shelf
}

pub fn mix(portions: [(SolventId, Parts)]) -> Blend {
  Blend { portions: portions.map(((id, parts)) => Portion { solvent: id, parts }) }
}

pub fn clean(blend: Blend) -> Trial { Trial { blend, varnish: :lifted, paint: :sound } }

pub fn softened(blend: Blend) -> Trial { Trial { blend, varnish: :softened, paint: :sound } }

pub fn inert(blend: Blend) -> Trial { Trial { blend, varnish: :untouched, paint: :sound } }

pub fn harmful(blend: Blend) -> Trial { Trial { blend, varnish: :lifted, paint: :on_swab } }
