import ./helpers as do { Desk, desk_with_bees }

test "a title that's in use gets a number" {
  var desk = desk_with_bees()
  desk.tablet(do.create("b", "bees"))
  desk.laptop(do.create("c", "Bees"))
  expect desk.read("b") == "bees (2): "
  expect desk.read("c") == "Bees (3): "
}

test "conflicting rewrites are both kept, until a device that has seen both rewrites them" {
  var desk = desk_with_bees()
  desk.laptop(do.rewrite("a1", "laptop's"))
  desk.tablet(do.rewrite("a1", "tablet's draft"))
  desk.tablet(do.rewrite("a1", "tablet's"))
  expect desk.read("a") == "Bees: laptop's | tablet's / two"

  desk.laptop(do.rewrite("a1", "agreed"))
  expect desk.read("a") == "Bees: agreed / two"
}

test "identical rewrites are shown once" {
  var desk = desk_with_bees()
  desk.laptop(do.rewrite("a1", "same"))
  desk.tablet(do.rewrite("a1", "same"))
  expect desk.read("a") == "Bees: same / two"
}

test "a rewrite outlives a removal that hadn't seen it, whichever arrives first" {
  var desk = desk_with_bees()
  desk.laptop(do.remove("a1"))
  desk.laptop(do.rewrite("a2", "laptop's"))
  expect desk.read("a") == "Bees: laptop's"

  desk.tablet(do.rewrite("a1", "tablet's"))
  desk.tablet(do.remove("a2"))
  expect desk.read("a") == "Bees: tablet's / laptop's"
}

test "a new paragraph goes after its neighbor, even one that has been removed" {
  var desk = desk_with_bees()
  desk.laptop(do.remove("a1"))
  desk.laptop(do.insert("a", none, "top", "first"))
  desk.tablet(do.insert("a", "a1", "new", "between"))
  expect desk.read("a") == "Bees: first / between / two"
}

test "offline edits follow their paragraphs through a split" {
  var desk = desk_with_bees()
  desk.laptop(do.split(["a2"], "b", "Hives"))
  desk.tablet(do.rewrite("a2", "second"))
  desk.tablet(do.insert("a", "a2", "new", "third"))
  expect desk.read("a") == "Bees: one"
  expect desk.read("b") == "Hives: second / third"
}

test "a paragraph that two devices split off goes with the later split" {
  var desk = desk_with_bees()
  desk.laptop(do.split(["a1", "a2"], "b", "Hives"))
  desk.tablet(do.split(["a2"], "c", "Honey"))
  expect [desk.read("a"), desk.read("b"), desk.read("c")] == ["Bees: ", "Hives: one", "Honey: two"]
}

test "paragraphs can be put in another order" {
  var desk = desk_with_bees()
  desk.laptop(do.move(["a1"], "a", "a2"))
  expect desk.read("a") == "Bees: two / one"
  expect desk.laptop(do.move(["a1"], "a", "a1")) fails :repeated_paragraph
  expect desk.laptop(do.move(["a1", "a1"], "a", none)) fails :repeated_paragraph
  expect desk.laptop(do.move(["a3"], "a", none)) fails :unknown_paragraph
}

test "offline edits to a merged note go to the note that took it in" {
  var desk = desk_with_bees()
  desk.laptop(do.create("b", "Insects", ["ants"]))
  desk.laptop(do.merge("a", "b"))
  desk.tablet(do.rewrite("a2", "second"))
  desk.tablet(do.insert("a", none, "new", "top"))
  expect [desk.read("a"), desk.read("b")] == ["gone", "Insects: top / ants / one / second"]

  desk.tablet(do.rename("a", "Apis"))
  desk.tablet(do.delete("a", ["a1", "a2", "new"]))
  expect desk.read("b") == "Insects: top / ants / one / second"
}

test "two notes that are merged into each other become one" {
  var desk = desk_with_bees()
  desk.tablet(do.create("b", "Insects", ["ants"]))
  desk.laptop(do.merge("a", "b"))
  desk.tablet(do.merge("b", "a"))
  expect [desk.read("a"), desk.read("b")] == ["gone", "Insects: ants / one / two"]
}

test "a second merge of a note is confirmed, and changes no note" {
  var desk = desk_with_bees()
  desk.laptop(do.create("i", "Inbox", ["new"]))
  desk.laptop(do.create("t", "Taxes", ["due"]))
  desk.laptop(do.create("l", "Log", ["[[Inbox]] [[Bees]]"]))
  desk.sync_tablet()
  desk.laptop(do.merge("i", "a"))
  if each(false, true) { desk.sync_tablet() }
  desk.tablet(do.merge("i", "t"))
  expect [desk.read("a"), desk.read("t"), desk.read("l")]
    == ["Bees: one / two / new", "Taxes: due", "Log: [[Bees]] [[Bees]]"]
  expect desk.last_texts_sent().is_empty()
}

test "a merge of a note into itself is confirmed, and changes nothing" {
  var desk = Desk.new()
  desk.laptop(do.create("b", "Bees", ["dance"]))
  desk.laptop(do.create("l", "Log", ["[[Bees]]"]))
  desk.laptop(do.merge("b", "b"))
  expect desk.entries("b") == ["1 laptop create"] and desk.trash().is_empty()

  desk.laptop(do.rename("b", "Apis"))
  expect [desk.read("b"), desk.read("l")] == ["Apis: dance", "Log: [[Apis]]"]
}

test "an edit that names something unknown, or reuses an id, is refused" {
  var desk = desk_with_bees()
  expect desk.laptop(do.create("a", "Wasps")) fails :id_taken
  expect desk.laptop(do.insert("a", none, "a2", "")) fails :id_taken
  expect desk.laptop(do.insert("b", none, "new", "")) fails :unknown_note
  expect desk.laptop(do.insert("a", "new", "new", "")) fails :unknown_paragraph
  expect desk.laptop(do.rewrite("a3", "")) fails :unknown_paragraph
  expect desk.laptop(do.remove("a3")) fails :unknown_paragraph
}
