// Rules that compare several calls. These functions exist only to be proved, and nothing runs them.
part of collection

// Whatever is in a file, opening it makes no difference to the solvents of her next painting.
pub fn a_file_leaves_the_next_shelf(collection: Collection, record: Painting, title: Str) -> Bool {
  claim result

  var without_file = copy collection, with_file = copy collection
  _ = with_file.adopt(record)
  (one, other) = (without_file.begin(title), with_file.begin(title))
  without_file.find(one)?.shelf == with_file.find(other)?.shelf
}
