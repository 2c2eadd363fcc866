// How blends, values and chances are put into words.
import ./rules/blend { Blend }
import ./rules/shelf { Shelf }
import ./rules/teas { Point }

pub fn recipe(shelf: Shelf, blend: Blend) -> Text {
  if blend.portions is [only] { return "{isolated(shelf.solvent(only.solvent).name)}, neat" }
  blend.portions.map(it => "{it.parts} {isolated(shelf.solvent(it.solvent).name)}").join(" : ")
}

// A name that runs from right to left would turn the numbers and names after it round, so it goes
// between Unicode's two invisible marks that isolate it. No script before Hebrew needs them.
fn isolated(name: Str) -> Text {
  if name.chars.all(c => c < '\u{590}') { return name }

  var inside = ""
  for c in name.chars {
    match c {
      // The name's own isolates, or the end of a paragraph, would break out of these.
      '\u{2066}'..='\u{2069}' => continue
      '\n' | '\r' | '\u{1c}'..='\u{1e}' | '\u{85}' | '\u{2029}' => inside.push(' ')
      else => inside.push_char(c)
    }
  }

  "\u{2068}{inside}\u{2069}"
}

pub fn list_of(names: [Text]) -> Text {
  quoted = names.map(name => "“{name}”")
  if quoted.size < 2 { return quoted.join("") }
  "{quoted[..quoted.size - 1].join(", ")} and {quoted[quoted.size - 1]}"
}

pub fn points(tenths: Int) -> Text {
  if tenths % 10 == 0 { "{tenths / 10}" } else { "{tenths / 10}.{tenths % 10}" }
}

pub fn values(place: Point) -> Text {
  "fd {points(place.dispersion)} · fp {points(place.polar)} · fh {points(place.hydrogen)}"
}

// The estimate is rough, so it's given to the nearest 5%, and never as a certainty.
pub fn chance(probability: F64) -> Text {
  if probability < 0.05 { return "<5%" }
  if probability > 0.95 { return ">95%" }
  "{(probability * 20.0).round().to_int_clamped() * 5}%"
}

expect isolated("Éthanol") == "Éthanol" and isolated("אתנול") == "\u{2068}אתנול\u{2069}"
expect [points(0), points(788), points(1000)] == ["0", "78.8", "100"]
expect [0.0, 0.05, 0.374, 0.376, 1.0].map(chance) == ["<5%", "5%", "35%", "40%", ">95%"]
expect list_of(["Jug"]) == "“Jug”" and list_of(["Jug", "Sky", "Sea"]) == "“Jug”, “Sky” and “Sea”"
