// Two areas or two solvents with one name could be mistaken for each other at the bench.
import unicode

// What's wrong with a name that was typed, if anything.
pub fn problem(typed: Str, taken: [Text]) -> Text? {
  name = unicode.trim(typed)
  if name.is_empty() { return "Give it a name." }
  same = try taken.first_where(other => are_same(other, name))
  already_listed(same)
}

pub fn already_listed(name: Str) -> Text { "“{name}” is already on the list." }

pub fn are_same(a: Str, b: Str) -> Bool { unicode.name_key(a) == unicode.name_key(b) }

expect problem(" ", []) == "Give it a name."
expect problem(" ACETONE", ["Ethanol", "Acetone"]) == "“Acetone” is already on the list."
expect problem("Acetone 2", ["Acetone"]) is none
