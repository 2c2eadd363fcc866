// Solvents and blends that the tests share.
import colors
import ./blend { Blend, Parts, Portion, SolventId }
import ./painting { Painting }
import ./reference { common_solvents }
import ./shelf { Shelf, Solvent }
import ./teas { Point, Tenths }
import ./trial { Trial }

pub const isooctane = 1
pub const acetone = 2
pub const ethanol = 3

pub fn solvent(name: Str, dispersion: Tenths, polar: Tenths, hydrogen: Tenths) -> Solvent {
  Solvent { name, place: Point { dispersion, polar, hydrogen } }
}

pub fn three_solvents() -> Shelf {
  var shelf = Shelf {}
  shelf.solvents[isooctane] = solvent("Isooctane", 1000, 0, 0)
  shelf.solvents[acetone] = solvent("Acetone", 470, 320, 210)
  shelf.solvents[ethanol] = solvent("Ethanol", 360, 180, 460)
  shelf
}

// Those three, and then the other common solvents in the order that they're offered.
pub fn twelve_solvents() -> Shelf {
  var shelf = three_solvents()
  for common in common_solvents {
    if shelf.solvents.values().has(common) { continue }
    id = shelf.solvents.size + 1
    shelf.solvents[id] = common
  }

  shelf
}

pub fn mix(portions: [(SolventId, Parts)]) -> Blend {
  Blend { portions: portions.map(((id, parts)) => Portion { solvent: id, parts }) }
}

pub fn clean(blend: Blend) -> Trial { Trial { blend, varnish: :lifted, paint: :sound } }

pub fn softened(blend: Blend) -> Trial { Trial { blend, varnish: :softened, paint: :sound } }

pub fn inert(blend: Blend) -> Trial { Trial { blend, varnish: :untouched, paint: :sound } }

pub fn harmful(blend: Blend) -> Trial { Trial { blend, varnish: :lifted, paint: :on_swab } }

pub fn swelled(trial: Trial) -> Trial { Trial { ..trial, paint: :swelled } }

// So many parts of Isooctane to so many of Ethanol.
pub fn ratio(mild: Parts, strong: Parts) -> Blend { mix([(isooctane, mild), (ethanol, strong)]) }

pub data Log { name: Text, trials: List<Trial> }

pub fn color(name: Str, trials: [Trial]) -> Log { Log { name, trials } }

// A color that recommends 3 : 1, from its third trial.
pub fn jug(later: [Trial] = []) -> Log {
  color("Jug", [inert(ratio(5, 1)), softened(ratio(4, 1)), clean(ratio(3, 1))] + later)
}

// Its areas' ids count from 1.
pub fn painting_of(logs: [Log], shelf: Shelf = three_solvents()) -> Painting {
  var painting = Painting("Study", shelf)
  for log in logs {
    id = painting.add_area(log.name, colors.rgb(136, 170, 221)) else panic("the name is taken")
    for trial in log.trials { expect painting.record(id, trial) == :saved }
  }

  painting
}
