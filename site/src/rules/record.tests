import colors
import ./jar { JarSize }
import ./samples { acetone, harmful, isooctane, mix, three_solvents }
import ./shelf { Solvent }
import ./trial { PaintResult, VarnishResult }

// As the page has always saved it.
const saved = `
  {"title":"Harbor","shelf":{"solvents":[
  [1,{"name":"Isooctane","place":{"dispersion":1000,"polar":0,"hydrogen":0},"is_on_hand":false,"wont_mix_with":[2]}],
  [2,{"name":"Acetone","place":{"dispersion":470,"polar":320,"hydrogen":210},"is_on_hand":true,"wont_mix_with":[]}]]},
  "areas":[
  [1,{"name":"Sky","color":"#88aadd","trials":[{"blend":{"portions":[{"solvent":1,"parts":3},{"solvent":2,"parts":1}]},"varnish":"lifted","paint":"on_swab"}]}],
  [2,{"name":"Sea","color":"#2255aa","trials":[]}]]}
  `

fn edited(from: Str, to: Str) -> Text {
  expect saved.contains(from)
  saved.replace(from, to)
}

test "a saved file opens with all that it holds" {
  painting = parse(saved)
  expect painting.trials_on(1) == [harmful(mix([(isooctane, 3), (acetone, 1)]))]
  expect painting.areas.has(2) and painting.trials_on(2).is_empty()
  expect painting.shelf.on_hand() == [acetone] and painting.shelf.would_separate(isooctane, acetone)
  expect parse(write(painting)) == painting
}

test "a file from before she could settle opens with nothing settled" {
  expect parse(saved).areas.all((_, area) => area.settled_for.is_empty())
}

fn with_jar_size(written: Str) -> Text { edited(`"areas":`, "\"jar_size\":{written},\"areas\":") }

test "a file keeps its jar size, and one from before there were sizes has none" {
  size = each(5, 40, 1000)
  expect parse(with_jar_size("{size}")).jar_size == JarSize(size)
  expect parse(saved).jar_size is none
}

test "a file is refused if its jar size isn't a whole number from 5 to 1000" {
  written =
    each("4", "1001", "0", "-20", "12.5", "1e30", "true", `""`, `"large"`, `0,"jar_size":40`)
  expect parse(with_jar_size(written)) fails Refusal.damaged
}

test "a file is refused if an area has lost its list of trials" {
  expect parse(edited(`,"trials":[]`, "")) fails Refusal.damaged
  expect parse(edited(`"trials":[]`, `"trials":null`)) fails Refusal.damaged
  expect parse(edited(`"trials":[{`, `"trails":[{`)) fails Refusal.damaged
}

test "a file is refused if a later entry would hide an area's trials" {
  expect parse(edited(`"on_swab"}]`, `"on_swab"}],"trials":[]`)) fails Refusal.damaged
  expect parse(edited(`[2,{"name":"Sea"`, `[1,{"name":"Sea"`)) fails Refusal.damaged
}

test "a file is refused if it no longer says what's on hand, or what won't mix" {
  expect parse(edited(`,"is_on_hand":false`, "")) fails Refusal.damaged
  expect parse(edited(`,"wont_mix_with":[2]`, "")) fails Refusal.damaged
}

test "a file is refused if two solvents or two areas have one name" {
  expect parse(edited("Isooctane", each("Acetone", " ACETONE"))) fails Refusal.repeated_name
  expect parse(edited("Sea", "sky")) fails Refusal.repeated_name
  expect parse(edited("Sea", "Acetone")) succeeds
}

test "a file is refused if a blend lists a solvent twice" {
  expect parse(edited(`"solvent":1`, `"solvent":2`)) fails Refusal.repeated_solvent
}

test "a file is refused if it leaves no id for a new area or solvent" {
  expect parse(
    edited(`[2,{"name":"Sea"`, `[9223372036854775807,{"name":"Sea"`)
  ) fails Refusal.damaged
}

test "whatever ids a file has, it's refused or takes a new area and a new solvent" {
  id = each(Int.min_value(), -1, 1_000_000, Int.max_value() - 1, Int.max_value())
  text = each(
    edited(`[2,{"name":"Sea"`, "[{id},\{\"name\":\"Sea\""),
    edited(`[2,{"name":"Acetone"`, "[{id},\{\"name\":\"Acetone\"")
      .replace(`"solvent":2`, "\"solvent\":{id}"),
    edited(`"areas":`, "\"highest_removed\":{id},\"areas\":"),
  )

  var painting = parse(text) catch refusal {
    expect refusal == :damaged and id > 1_000_000
    return
  }

  for name in ["One", "Two"] {
    expect painting.add_area(name, colors.rgb(136, 170, 221)) is not none
    expect painting.add_solvent(samples.solvent(name, 830, 50, 120)) == :saved
  }
}

// With so few ids and names, the changes often meet.
type Id = Int where 1 <= it <= 4

table Name | text: Str {
  plain    | "Acetone"
  shouted  | "ACETONE"
  quoted   | `"Sky" \ 空`
  other    | "Sea"
}

type Change =
  | add_area(Name)
  | relabel(Id, Name)
  | remove_area(Id)
  | add_solvent(Name, Id)
  | correct(Id, Name)
  | set_on_hand(Id, Bool)
  | remove_solvent(Id)
  | record(Id, u8, VarnishResult, PaintResult)
  | settle(Id, u8)
  | keep_looking(Id)
  | set_jar_size(JarSize?)

test "whatever she does to a painting, its file opens just as it was" (changes: List<Change>) {
  var painting = Painting("Study", three_solvents())
  color = colors.rgb(136, 170, 221)
  _ = painting.add_area("Sky", color)
  for change in changes {
    match change {
      :add_area(name) => _ = painting.add_area(name.text, color)
      :relabel(id, name) => if copy painting.areas.get(id) is some(shown) {
        _ = painting.relabel_area(id, shown, name.text, color)
      }
      :remove_area(id) => _ = painting.remove_area(id, painting.trials_on(id).list())
      :add_solvent(name, id) => _ = painting.add_solvent(Solvent {
        ..samples.solvent(name.text, 830, 50, 120),
        wont_mix_with: [id],
      })
      :correct(id, name) => if painting.shelf.entry(id) is some(shown) {
        _ = painting.correct_solvent(id, shown, samples.solvent(name.text, 530, 300, 170))
      }
      :set_on_hand(id, is_on_hand) => painting.set_on_hand(id, is_on_hand)
      :remove_solvent(id) => _ = painting.remove_solvent(id)
      :record(id, choice, varnish, paint) => if painting.shelf.recipes().get(choice)
          is some(blend) {
        _ = painting.record(id, Trial { blend, varnish, paint })
      }
      :settle(id, choice) => if painting.shelf.recipes().get(choice) is some(blend) {
        painting.settle(id, blend)
      }
      :keep_looking(id) => painting.keep_looking(id)
      :set_jar_size(size) => expect painting.set_jar_size(copy painting.jar_size, size) == :saved
    }

    expect parse(write(painting)) == painting
  }
}
