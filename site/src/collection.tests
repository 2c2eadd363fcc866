import ./rules/samples { three_solvents }

test "a deleted painting's id isn't given to the next, so a late change finds nothing" {
  var collection = Collection()
  harbor = collection.begin("Harbor")
  collection.remove(harbor)
  portrait = collection.begin("Portrait")
  expect collection.change(harbor, it => it.retitle("Harbor at Dawn")) is none
  expect collection.find(portrait)?.title == "Portrait"
}

test "a new painting replaces none, even if the saved counter has been lost" {
  var collection = Collection()
  harbor = collection.begin("Harbor")
  var damaged = json.decode<Collection>(json.encode(collection).replace(`,"last_id":1`, ""))
  expect damaged.last_id == 0
  expect damaged.begin("Portrait") != harbor and damaged.find(harbor)?.title == "Harbor"
}

test "a record that's opened again and again gets a title of its own each time" {
  var collection = Collection()
  for _ in 0..3 { _ = collection.adopt(Painting("Harbor", three_solvents())) }
  expect collection.own.map((_, it) => it.title)
    == ["Harbor", "Harbor (from a file)", "Harbor (from a file) (from a file)"]
}
