// The arithmetic of blends, as it would be done on paper. The promises are stated in these terms,
// and the code is proved to agree. Nothing here may call that code, or one slip could change both.
import ./blend { Blend, SolventId }
import ./shelf { Shelf }
import ./teas { Point }

// A place's three values, in tenths.
pub spec data Place { fd: Int, fp: Int, fh: Int }

pub spec fn at(point: Point) -> Place {
  Place { fd: point.dispersion, fp: point.polar, fh: point.hydrogen }
}

pub spec fn all_parts(blend: Blend) -> Int {
  claim result > 0

  blend.portions.sum(portion => portion.parts)
}

pub spec fn parts_of(blend: Blend, id: SolventId) -> Int {
  blend.portions.filter(portion => portion.solvent == id).sum(portion => portion.parts)
}

// Every solvent has the same share in both.
pub spec fn is_same_liquid(a: Blend, b: Blend) -> Bool {
  every id: SolventId {
    parts_of(a, id) * all_parts(b) == parts_of(b, id) * all_parts(a)
  }
}

// It has the same solvents in the same order, with so many times the parts of each.
pub spec fn is_multiple(large: Blend, small: Blend, factor: Int) -> Bool {
  large.portions.size == small.portions.size and every i, portion in large.portions {
    portion.solvent == small.portions[i].solvent
      and portion.parts == factor * small.portions[i].parts
  }
}

pub spec fn of_solvent(shelf: Shelf, id: SolventId) -> Place {
  if shelf.solvents.get(id) is some(solvent) {
    at(solvent.place)
  } else {
    Place { fd: 0, fp: 0, fh: 0 }
  }
}

// Each value is the average over all the parts.
pub spec fn of_blend(shelf: Shelf, blend: Blend) -> Place {
  (portions, count) = (blend.portions, all_parts(blend))
  Place {
    fd: average(portions.sum(it => it.parts * of_solvent(shelf, it.solvent).fd), count),
    fp: average(portions.sum(it => it.parts * of_solvent(shelf, it.solvent).fp), count),
    fh: average(portions.sum(it => it.parts * of_solvent(shelf, it.solvent).fh), count),
  }
}

// To the nearest tenth, with a half going up.
pub spec fn average(sum: Int, count: Int) -> Int {
  require count > 0

  sum / count + if 2 * (sum % count) >= count { 1 } else { 0 }
}

// Two corners of the triangle are 1000 tenths apart, and they differ by 1000 in two values. So a
// distance's square is half of the sum of the squared differences.
pub spec fn are_within(tenths: Int, a: Place, b: Place) -> Bool {
  square(a.fd - b.fd) + square(a.fp - b.fp) + square(a.fh - b.fh) <= 2 * square(tenths)
}

spec fn square(n: Int) -> Int { n * n }

// The lemmas below are facts about mixing and measuring that a slip in the formulas above would
// break.

pub proof fn one_solvent_lies_at_its_own_place(shelf: Shelf, blend: Blend) {
  require blend.portions.size == 1

  claim of_blend(shelf, blend) == of_solvent(shelf, blend.portions[0].solvent)
}

pub proof fn no_blend_is_milder_or_stronger_than_all_its_solvents(
  shelf: Shelf,
  blend: Blend,
  least: Int,
  most: Int,
) {
  require every portion in blend.portions { least <= of_solvent(shelf, portion.solvent).fd <= most }

  claim least <= of_blend(shelf, blend).fd <= most

  spec portions = blend.portions
  sum_scaled(portions, least, it => it.parts, it => least * it.parts)
  sum_scaled(portions, most, it => it.parts, it => most * it.parts)
  sum_le(portions, it => least * it.parts, it => it.parts * of_solvent(shelf, it.solvent).fd)
  sum_le(portions, it => it.parts * of_solvent(shelf, it.solvent).fd, it => most * it.parts)
}

pub proof fn the_order_of_a_recipe_is_ignored(shelf: Shelf, a: Blend, b: Blend) {
  require is_permutation(a.portions, b.portions)

  claim is_same_liquid(a, b) and of_blend(shelf, a) == of_blend(shelf, b)
}

pub proof fn a_multiple_is_the_same_liquid(large: Blend, small: Blend, factor: Int, other: Blend) {
  require is_multiple(large, small, factor)

  claim is_same_liquid(other, large) == is_same_liquid(other, small)

  prove factor > 0

  sum_of_multiple(large, small, factor, _ => 1)
  prove all_parts(large) == factor * all_parts(small)
  prove every id: SolventId { parts_of(large, id) == factor * parts_of(small, id) } by {
    sum_of_multiple(large, small, factor, solvent => Int(solvent == id))

    // Weighing this solvent as 1 and the others as 0 counts its parts, in both recipes.
    parts_as_a_sum(large, id)
    parts_as_a_sum(small, id)
  }
}

pub proof fn a_multiple_lies_at_the_same_place(
  shelf: Shelf,
  large: Blend,
  small: Blend,
  factor: Int,
) {
  require is_multiple(large, small, factor)

  claim of_blend(shelf, large) == of_blend(shelf, small)

  sum_of_multiple(large, small, factor, _ => 1)
  sum_of_multiple(large, small, factor, id => of_solvent(shelf, id).fd)
  sum_of_multiple(large, small, factor, id => of_solvent(shelf, id).fp)
  sum_of_multiple(large, small, factor, id => of_solvent(shelf, id).fh)
  average_of_multiple(
    small.portions.sum(it => it.parts * of_solvent(shelf, it.solvent).fd),
    all_parts(small),
    factor,
  )
  average_of_multiple(
    small.portions.sum(it => it.parts * of_solvent(shelf, it.solvent).fp),
    all_parts(small),
    factor,
  )
  average_of_multiple(
    small.portions.sum(it => it.parts * of_solvent(shelf, it.solvent).fh),
    all_parts(small),
    factor,
  )
}

proof fn sum_of_multiple(large: Blend, small: Blend, factor: Int, value: fn(SolventId) -> Int) {
  require is_multiple(large, small, factor)

  claim large.portions.sum(it => it.parts * value(it.solvent))
    == factor * small.portions.sum(it => it.parts * value(it.solvent))

  prove every n in 0..=large.portions.size {
    large.portions[..n].sum(it => it.parts * value(it.solvent))
      == factor * small.portions[..n].sum(it => it.parts * value(it.solvent))
  }
}

proof fn parts_as_a_sum(blend: Blend, id: SolventId) {
  claim parts_of(blend, id) == blend.portions.sum(it => it.parts * Int(it.solvent == id))
}

proof fn average_of_multiple(sum: Int, count: Int, factor: Int) {
  require sum >= 0 and count > 0 and factor > 0

  claim average(factor * sum, factor * count) == average(sum, count)
}

pub proof fn distance_is_the_same_both_ways(tenths: Int, a: Place, b: Place) {
  claim are_within(tenths, a, b) == are_within(tenths, b, a)
}

// Moving some tenths from one value to another is a distance of just that many.
pub proof fn distance_follows_the_grid(tenths: Int, from: Place, moved: Int) {
  require tenths >= 0 and moved >= 0

  spec is_near = moved <= tenths
  claim are_within(tenths, from, Place { ..from, fd: from.fd - moved, fp: from.fp + moved })
    == is_near
  claim are_within(tenths, from, Place { ..from, fp: from.fp - moved, fh: from.fh + moved })
    == is_near
  claim are_within(tenths, from, Place { ..from, fh: from.fh - moved, fd: from.fd + moved })
    == is_near
}
