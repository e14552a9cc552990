import ./helpers as do { Desk }

test "no edit can take a note over 4 MiB" {
  var desk = Desk.new()
  desk.laptop(do.create("a", "Full", ["x".repeat(4_194_304 - 500), "[[Full]]"]))
  desk.laptop(do.create("b", "Other", ["y"]))
  expect desk.laptop(do.rewrite("a2", "[[Full]]!")) fails :too_large
  expect desk.laptop(do.insert("a", none, "new", "")) fails :too_large
  expect desk.laptop(do.move(["b1"], "a", none)) fails :too_large
  expect desk.laptop(do.merge("a", "b")) fails :too_large
  expect desk.laptop(do.rename("a", "A longer title")) succeeds
}

test "deleted text takes no room until it's brought back" {
  var desk = Desk.new()
  desk.laptop(do.create("a", "Large", ["x".repeat(3 << 20)]))
  desk.laptop(do.create("b", "Other", ["y".repeat(2 << 20)]))
  desk.sync_tablet()
  desk.laptop(do.delete("a", ["a1"]))
  expect desk.tablet(do.move(["a1"], "b", none)) fails :too_large
  expect desk.tablet(do.move(["b1"], "a", none)) succeeds
}

test "a conflicting rewrite that doesn't fit is saved once its device has made room" {
  var desk = Desk.new()
  (laptops, tablets) = ("l".repeat(1_500_000), "t".repeat(1_500_000))
  desk.laptop(do.create("b", "Big", ["x", "q".repeat(2_000_000)]))
  desk.sync_tablet()
  desk.laptop(do.rewrite("b1", laptops))
  expect desk.tablet(do.rewrite("b1", tablets)) fails :too_large
  expect desk.state.receipts.next_number("tablet") == 1

  desk.tablet(do.split(["b2"], "o", "Other"))
  desk.tablet(do.rewrite("b1", tablets))
  expect desk.texts_of("b1") == [laptops, tablets]
}

test "a revert is refused if the old text doesn't fit beside what has been moved in" {
  var desk = Desk.new()
  desk.laptop(do.create("a", "Large", ["x".repeat(3 << 20)]))
  desk.laptop(do.create("b", "Other", ["y".repeat(2 << 20)]))
  desk.laptop(do.remove("a1"))
  desk.laptop(do.merge("b", "a"))
  expect desk.tablet(do.revert("a", 1)) fails :unseen_change
  expect desk.laptop(do.revert("a", 1)) fails :too_large
}

test "a label's bytes count on top of its link's" {
  var desk = Desk.new()
  desk.laptop(do.create("b", "Bees", ["dance"]))
  link = "{each("[[Bees", "[[#note:b", "[[Elk", "[[#b1", "![[#b1")}|{"é".repeat(100)}]]"
  expect desk.laptop(do.create("l", "Log", [link + "x".repeat(4_193_705)])) fails :too_large
  expect desk.laptop(do.create("l", "Log", [link + "x".repeat(4_193_704)])) succeeds
}

test "a link's label takes from the room for embeds, and an embed's doesn't" {
  var desk = Desk.new()
  filler = "x".repeat(4_194_304 - 801)
  desk.laptop(do.create("b", "Big", [filler]))
  desk.laptop(do.create("m", "Middle", ["[[Big|a]]![[#b1|quote]]"]))
  desk.laptop(do.create("r", "Reader", ["![[#m1|quote]]"]))
  expect desk.shown("r") == ["[[Big|a]]{filler}"]

  desk.laptop(do.rewrite("m1", "[[Big|ab]]![[#b1]]"))
  expect desk.shown("r") == ["[[Big|ab]][embed too large]"]
}
