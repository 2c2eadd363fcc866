import ./rules/samples { three_solvents }

fn as_shown(collection: Collection, id: PaintingId) -> Painting {
  collection.find(id) else panic("it's there")
}

test "a deleted painting's id isn't given to the next, so a late change finds nothing" {
  var collection = Collection()
  harbor = collection.begin("Harbor")
  expect collection.remove(harbor, as_shown(collection, harbor)) == :saved
  portrait = collection.begin("Portrait")
  expect collection.change(harbor, it => it.retitle("Harbor", "Harbor at Dawn")) is none
  expect collection.find(portrait)?.title == "Portrait"
}

test "a new painting replaces none, even if the saved counter has been lost" {
  var collection = Collection()
  harbor = collection.begin("Harbor")
  var damaged = json.decode<Collection>(json.encode(collection).replace(`,"last_id":1`, ""))
  expect damaged.last_id == 0
  expect damaged.begin("Portrait") != harbor and damaged.find(harbor)?.title == "Harbor"
}

test "a record that's opened again and again gets a title of its own each time" {
  var collection = Collection()
  for _ in 0..3 { _ = collection.adopt(Painting("Harbor", three_solvents())) }
  expect collection.own.map((_, it) => it.title)
    == ["Harbor", "Harbor (from a file)", "Harbor (from a file) (from a file)"]
}

type Step = begin | open_file | add_solvent(u8) | delete(u8) | restart_practice | reload

test "in any order, a new painting has the shelf of the latest that she began and still has" (
  steps: List<Step>,
) {
  var collection = Collection()
  var begun = List<PaintingId>()
  for i, step in steps.first_items(20) + [:begin] {
    ids = [practice_id] + collection.own.keys()
    match step {
      :begin => {
        expected = collection.own.get(begun.last() else practice_id)?.shelf else Shelf {}
        id = collection.begin("Painting {i}")
        expect collection.find(id)?.shelf == expected
        begun.push(id)
      }
      :open_file => _ = collection.adopt(Painting("Painting 0", three_solvents()))
      :add_solvent(choice) => _ = collection.change(ids[choice % ids.size], it => {
        it.add_solvent(samples.solvent("Solvent {i}", 830, 50, 120))
      })
      :delete(choice) => {
        deleted = ids[choice % ids.size]
        expect collection.remove(deleted, as_shown(collection, deleted)) == :saved
        begun.retain(id => id != deleted)
      }
      :restart_practice =>
        expect collection.restart_practice(as_shown(collection, practice_id)) == :saved
      :reload => collection = json.decode<Collection>(json.encode(collection))
    }
  }
}

test "paintings that were saved before files were told apart count as begun here" {
  var collection = Collection()
  _ = collection.begin("Harbor")
  _ = collection.adopt(Painting("Portrait", three_solvents()))
  var older = json.decode<Collection>(json.encode(collection).replace(`,"from_files":[2]`, ""))
  expect older.own == collection.own and older.latest_begun()?.title == "Portrait"
  study = older.begin("Study")
  expect older.find(study)?.shelf == three_solvents()
}
