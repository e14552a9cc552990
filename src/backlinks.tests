import ./helpers as do { Desk }

fn Desk.last_backlinks_sent(self) -> List<NoteId> {
  @state.feed.backlinks_since(@state.revision - 1)
}

fn desk_with_backlinks() -> Desk {
  var desk = Desk.new()
  desk.laptop(do.create("a", "Bees", ["[[Bees]]", "two"]))
  desk.laptop(do.create("j", "Journal", ["[[Bees]]", "[[Bees]]"]))
  desk.laptop(do.create("s", "essay", ["![[Bees#a2]]"]))
  desk
}

test "each other note that links to a note or embeds it is listed once" {
  var desk = desk_with_backlinks()
  expect desk.backlinks("a") == "essay, Journal"

  desk.laptop(do.rename("j", "Diary"))
  expect desk.backlinks("a") == "Diary, essay"
  expect desk.last_backlinks_sent().has("a")

  desk.laptop(do.delete("j", ["j1", "j2"]))
  expect desk.backlinks("a") == "essay"
  expect desk.last_backlinks_sent().has("a")
}

test "backlinks follow splits and merges" {
  var desk = desk_with_backlinks()
  desk.laptop(do.split(["a2"], "b", "Hives"))
  expect [desk.backlinks("a"), desk.backlinks("b")] == ["Journal", "essay"]
  expect desk.last_backlinks_sent() == ["a", "b"]

  desk.laptop(do.merge("a", "b"))
  expect desk.backlinks("b") == "essay, Journal"
  expect desk.last_backlinks_sent().has("b")
}

test "a rewrite that keeps its links sends no backlinks" {
  var desk = desk_with_backlinks()
  desk.laptop(do.rewrite("j1", "more on [[Bees]]"))
  expect desk.last_backlinks_sent().is_empty()
}

test "a revert that takes a paragraph back, and drops the last link to it, updates its old note" {
  var desk = Desk.new()
  desk.laptop(do.create("a", "Bees", ["one", "two"]))
  desk.laptop(do.split(["a2"], "b", "Hives"))
  desk.laptop(do.rewrite("a1", "[[Hives#a2]]"))
  desk.laptop(do.remove("a2"))
  expect desk.backlinks("b") == "Bees"

  desk.laptop(do.revert("a", 1))
  expect desk.backlinks("b") == "" and desk.last_backlinks_sent().has("b")
}
