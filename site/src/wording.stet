// How blends, values and chances are put into words.
import ./rules/blend { Blend }
import ./rules/shelf { Shelf }
import ./rules/teas { Point }

pub fn recipe(shelf: Shelf, blend: Blend) -> Text {
  if blend.portions is [only] { return "{shelf.solvent(only.solvent).name}, neat" }
  blend.portions.map(it => "{it.parts} {shelf.solvent(it.solvent).name}").join(" : ")
}

pub fn list_of(names: [Text]) -> Text {
  quoted = names.map(name => "“{name}”")
  if quoted.size < 2 { return quoted.join("") }
  "{quoted[..quoted.size - 1].join(", ")} and {quoted[quoted.size - 1]}"
}

pub fn points(tenths: Int) -> Text {
  if tenths % 10 == 0 { "{tenths / 10}" } else { "{tenths / 10}.{tenths % 10}" }
}

pub fn values(place: Point) -> Text {
  "fd {points(place.dispersion)} · fp {points(place.polar)} · fh {points(place.hydrogen)}"
}

// The estimate is rough, so it's given to the nearest 5%, and never as a certainty.
pub fn chance(probability: F64) -> Text {
  if probability < 0.05 { return "<5%" }
  if probability > 0.95 { return ">95%" }
  "{(probability * 20.0).round().to_int_clamped() * 5}%"
}

expect [points(0), points(788), points(1000)] == ["0", "78.8", "100"]
expect [0.0, 0.05, 0.374, 0.376, 1.0].map(chance) == ["<5%", "5%", "35%", "40%", ">95%"]
expect list_of(["Jug"]) == "“Jug”" and list_of(["Jug", "Sky", "Sea"]) == "“Jug”, “Sky” and “Sea”"
