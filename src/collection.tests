test "a title that's in use gets a number" {
  var collection = Collection.new()
  collection.add_note("a", "Ideas")
  collection.add_note("b", "ideas")
  collection.add_note("c", "Ideas")
  expect collection.notes.all().values().map(note => note.title)
    == ["Ideas", "ideas (2)", "Ideas (3)"]
}
