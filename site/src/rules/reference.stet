// Commonly published Teas fractions, offered to save typing. Sources differ by a few points.
import ./shelf { Solvent }
import ./teas { Point }

pub const common_solvents: List<Solvent> = [
  listed("Isooctane", 100, 0, 0),
  listed("White spirit", 90, 4, 6),
  listed("Xylene", 83, 5, 12),
  listed("Toluene", 80, 7, 13),
  listed("Butyl acetate", 60, 13, 27),
  listed("Methyl ethyl ketone", 53, 30, 17),
  listed("Ethyl acetate", 51, 18, 31),
  listed("Benzyl alcohol", 48, 16, 36),
  listed("Acetone", 47, 32, 21),
  listed("Diacetone alcohol", 45, 24, 31),
  listed("Isopropanol", 41, 18, 41),
  listed("Ethanol", 36, 18, 46),
]

fn listed(name: Str, dispersion: Int, polar: Int, hydrogen: Int) -> Solvent {
  Solvent {
    name,
    place: Point { dispersion: dispersion * 10, polar: polar * 10, hydrogen: hydrogen * 10 },
  }
}
