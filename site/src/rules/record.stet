// A painting's record as a file. What's read may have been damaged, or edited by hand.
import json { Json }
import ./blend { SolventId }
import ./painting { Painting }
import ./promises
import ./trial { Trial }

pub table Refusal  | message: Str {
  damaged          | "That file isn't a record that this page saved, or it's damaged."
  repeated_name    | "That file has two solvents or two color areas with the same name."
  repeated_solvent | "That file has a blend that lists one solvent twice."
}

// A new id is one more than the highest, so a file has to leave room for more than she could add.
type FileId = Int where it < 1 << 62

// A Painting fills in these fields if they're missing, and an area that had lost its trials would
// pass for untested. The page has always written them, so a file has to have them.
data Essentials is Json {
  shelf: ShelfEssentials,
  areas: Map<FileId, AreaEssentials>,
  highest_removed: FileId = 0,  // Only older files lack this.
}

data ShelfEssentials is Json { solvents: Map<FileId, SolventEssentials> }
data SolventEssentials is Json { is_on_hand: Bool, wont_mix_with: List<SolventId> }
data AreaEssentials is Json { trials: List<Trial> }

pub fn write(painting: Painting) -> Text { json.encode(painting) }

pub fn parse(text: Str) -> Painting {
  claim if succeeds {
    promises.has_distinct_names(result) and promises.has_plain_blends(result)
  }

  // The strict reader refuses a field that's given twice, where the other would drop the first.
  _ = json.decode_strict<Essentials>(text, ignores_unknown_names: true) catch _ {
    fail Refusal.damaged
  }

  painting = json.try_decode<Painting>(text) else fail Refusal.damaged
  if ambiguity_in(painting) is some(refusal) { fail refusal }
  painting
}

// This isn't a claim on Painting, because a browser may hold such a record from before files were
// checked, and all of her paintings would then be unreadable.
fn ambiguity_in(painting: Painting) -> Refusal? {
  claim (result is none)
    == (promises.has_distinct_names(painting) and promises.has_plain_blends(painting))

  if painting.shelf.solvents.any((id, it) => painting.has_solvent_named(it.name, besides: id))
      or painting.areas.any((id, it) => painting.has_area_named(it.name, besides: id)) {
    return :repeated_name
  }

  has_repeat = painting.areas.any((_, area) => area.trials.any(trial => trial.blend.has_repeat()))
  if has_repeat { :repeated_solvent } else { none }
}
