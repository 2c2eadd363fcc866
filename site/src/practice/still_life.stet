// The practice painting, whose true regions are hidden until an area is concluded.
import colors { Color }
import ../estimate/plane
import ../estimate/region { Region }
import ../rules/painting { AreaId, Painting }
import ../rules/reference { common_solvents }
import ../rules/shelf { Shelf }
import ./layers { Layers }

// In the order of their area ids, which start at 1.
pub table Subject | label: Str     | color: Color {
  jug             | "White jug"    | colors.rgb(233, 228, 214)
  curtain         | "Blue curtain" | colors.rgb(44, 85, 150)
  lemons          | "Lemons"       | colors.rgb(238, 200, 58)
  cloth           | "Red cloth"    | colors.rgb(168, 36, 50)
  wall            | "Umber wall"   | colors.rgb(74, 58, 44)
}

pub fn Subject.area(self) -> AreaId { Int(self) + 1 }

pub fn subject_of(area: AreaId) -> Subject? { Subject.all.get(area - 1) }

// The varnish has aged a little differently over each color. Lead white is tough, the umber is
// thin and rich in medium, and the red is a glaze that was bound in resin like the varnish itself.
pub table Subject.layers(self) -> Layers {
  :jug     => Layers { varnish: region(52.0, 22.0, 25.0, 18.0, -0.3), paint: region(38.0, 42.0, 13.0, 9.0, 0.0) }
  :curtain => Layers { varnish: region(48.0, 24.0, 20.0, 16.0, 0.2), paint: region(43.0, 33.0, 15.0, 11.0, -0.4) }
  :lemons  => Layers { varnish: region(56.0, 20.0, 27.0, 19.0, -0.5), paint: region(33.0, 22.0, 14.0, 10.0, 0.6) }
  :cloth   => Layers { varnish: region(50.0, 23.0, 21.0, 16.0, -0.2), paint: region(51.0, 23.0, 24.0, 19.0, -0.2) }
  :wall    => Layers { varnish: region(50.0, 17.0, 19.0, 15.0, 0.0), paint: region(52.0, 31.0, 14.0, 11.0, -0.9) }
}

fn region(dispersion: F64, polar: F64, long_radius: F64, short_radius: F64, angle: F64) -> Region {
  Region(plane.at(dispersion, polar), long_radius, short_radius, angle)
}

pub fn untouched() -> Painting {
  var canvas = Painting("Still Life with Lemons", Shelf {})
  for solvent in common_solvents {
    if solvent.name is "Isooctane" | "Acetone" | "Ethanol" { _ = canvas.add_solvent(solvent) }
  }

  for subject in Subject.all { _ = canvas.add_area(subject.label, subject.color) }
  canvas
}
