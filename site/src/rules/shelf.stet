// The conservator's solvents, and what can be mixed from them.
import json { Json }
import ./blend { Blend, Portion, SolventId, shared_factor }
import ./measures { of_solvent }
import ./promises
import ./teas { Point, Tenths }

pub data Solvent {
  name: Text,
  place: Point,
  // One that has run out stays on the shelf, since earlier trials may name it.
  is_on_hand: Bool = true,
  wont_mix_with: List<SolventId> = [],
} where place.is_on_triangle()

pub Solvent is Json

pub data Shelf { solvents: Map<SolventId, Solvent> = Map() }
pub Shelf is Json

// Two solvents are mixed in up to ten parts, and three in up to six, which is still easy to
// measure.
const most_parts_of_two = 10
const most_parts_of_three = 6

// On a longer shelf, pairs already reach nearly everywhere, and there are too many triples to
// weigh.
const longest_shelf_for_triples = 12

pub fn Shelf.solvent(self, id: SolventId) -> read Solvent {
  @solvents.get(id) else panic("this solvent isn't on the shelf")
}

pub fn Shelf.has_on_hand(self, id: SolventId) -> Bool {
  @solvents.get(id) is some(solvent) and solvent.is_on_hand
}

pub fn Shelf.on_hand(self) -> List<SolventId> {
  claim every id: SolventId { result.has(id) == (@solvents.get(id)?.is_on_hand == true) }

  @solvents.keys().filter(id => @has_on_hand(id))
}

pub fn Shelf.mildest_solvent(self) -> Blend? {
  Blend.neat(try @on_hand().max_by(id => @solvent(id).place.dispersion))
}

// Whether the two would separate in the jar. It's enough for one of them to say so.
pub fn Shelf.would_separate(self, a: SolventId, b: SolventId) -> Bool {
  a != b and (@refuses(a, b) or @refuses(b, a))
}

pub fn Shelf.separating_from(self, id: SolventId) -> List<SolventId> {
  @solvents.keys().filter(other => @would_separate(id, other))
}

// A solvent as its form shows it, with all that it won't mix with, whichever of the two said so.
pub fn Shelf.entry(self, id: SolventId) -> Solvent? {
  claim (result is none) == not @solvents.has(id)
  claim if result is some(shown) and @solvents.get(id) is some(kept) {
    shown == Solvent { ..kept, wont_mix_with: shown.wont_mix_with }
      and every other, partner in @solvents {
        shown.wont_mix_with.has(other)
          == (other != id and (kept.wont_mix_with.has(other) or partner.wont_mix_with.has(id)))
      }
  }

  solvent = try @solvents.get(id)
  Solvent { ..solvent, wont_mix_with: @separating_from(id) }
}

pub fn Shelf.forget_separation_from(edit self, id: SolventId) {
  for _, edit solvent in @solvents { solvent.wont_mix_with.retain(other => other != id) }
}

fn Shelf.refuses(self, id: SolventId, other: SolventId) -> Bool {
  @solvents.get(id) is some(solvent) and solvent.wont_mix_with.has(other)
}

pub fn Shelf.lists(self, blend: Blend) -> Bool {
  claim result == every portion in blend.portions { @solvents.has(portion.solvent) }

  blend.portions.all(portion => @solvents.has(portion.solvent))
}

pub fn Shelf.can_mix(self, blend: Blend) -> Bool {
  claim result == promises.is_from_the_shelf(self, blend)

  blend.portions.all(a => {
    @has_on_hand(a.solvent) and not blend.portions.any(b => @would_separate(a.solvent, b.solvent))
  })
}

// A blend lies at the average of its solvents, weighted by their parts.
pub fn Shelf.place_of(self, blend: Blend) -> Point {
  claim measures.at(result) == measures.of_blend(self, blend)

  var dispersion = 0, polar = 0, hydrogen = 0
  for i, portion in blend.portions {
    invariant dispersion
      == blend.portions[..i].sum(it => it.parts * of_solvent(self, it.solvent).fd)
    invariant polar == blend.portions[..i].sum(it => it.parts * of_solvent(self, it.solvent).fp)
    invariant hydrogen == blend.portions[..i].sum(it => it.parts * of_solvent(self, it.solvent).fh)

    place = @solvent(portion.solvent).place
    parts = Int(portion.parts)
    dispersion += parts * place.dispersion
    polar += parts * place.polar
    hydrogen += parts * place.hydrogen
  }

  total = blend.total()
  Point {
    dispersion: Tenths(teas.divide_rounding(dispersion, total)),
    polar: Tenths(teas.divide_rounding(polar, total)),
    hydrogen: Tenths(teas.divide_rounding(hydrogen, total)),
  }
}

// Every recipe that the guide considers, each in its lowest terms.
pub fn Shelf.recipes(self) -> List<Blend> {
  claim every recipe in result { @can_mix(recipe) }
  claim every recipe in result { promises.lists_each_solvent_once(recipe) }
  claim result.size >= @on_hand().size

  ids = @on_hand()
  ids.map(id => Blend.neat(id)) + mixtures(ids).filter(recipe => @can_mix(recipe))
}

fn mixtures(ids: [SolventId]) -> List<Blend> {
  proved require every j, id in ids { not ids[..j].has(id) }
  claim every blend in result { promises.lists_each_solvent_once(blend) }

  pairs = ratios(2, most_parts_of_two)
  triples = if ids.size <= longest_shelf_for_triples { ratios(3, most_parts_of_three) } else { [] }

  var found = List<Blend>()
  for i, first in ids {
    for j in i + 1..ids.size {
      for ratio in pairs { found.push(in_ratio([first, ids[j]], ratio)) }
      for third in ids[j + 1..] {
        for ratio in triples { found.push(in_ratio([first, ids[j], third], ratio)) }
      }
    }
  }

  found
}

fn in_ratio(ids: [SolventId], ratio: [Int]) -> Blend {
  Blend { portions: List.filled_by(ids.size, i => Portion { solvent: ids[i], parts: ratio[i] }) }
}

// The ways to share at most `most` parts among `count` solvents, in lowest terms.
fn ratios(count: Int, most: Int) -> List<List<Int>> {
  var found: List<List<Int>> = [[]]
  for _ in 0..count {
    found = found.flat_map(start => List.filled_by(most - start.sum(), i => start + [i + 1]))
  }

  found.filter(ratio => shared_factor(ratio) is none)
}
