// The server starts on data that an earlier release saved.
import ./helpers as do { Desk }
import ./paragraphs { Link, Passage }
import ./state { forget_history, store_content }

// ## From before there was a history

fn upgraded_desk() -> Desk {
  var desk = Desk.new()
  desk.laptop(do.create("a", "Bees", ["dance", "[[Unwritten]]"]))
  desk.laptop(do.create("o", "Old", ["lost"]))
  desk.laptop(do.delete("o", ["o1"]))
  forget_history(edit desk.state)
  desk.start(0)
  expect desk.admit("laptop", 3)
  desk
}

test "an upgrade gives each live note one entry, which a restart doesn't repeat" {
  var desk = upgraded_desk()
  desk.laptop(do.create("n", "New"))
  desk.restart()
  expect desk.entries("a") == ["3 - start"]
  expect desk.entries("n") == ["4 laptop create"]
  expect desk.entries("o").is_empty() and desk.entries("~1").is_empty()
  expect desk.state.history.trash(desk.state.collection).is_empty()
}

test "a note can be put back as it was at an upgrade" {
  var desk = upgraded_desk()
  desk.laptop(do.rewrite("a1", "waggle"))
  desk.laptop(do.move(["a2"], "a", none))
  desk.laptop(do.rename("a", "Apis"))
  desk.laptop(do.revert("a", 3))
  expect desk.read("a") == "Bees: dance / [[Unwritten#missing:~1]]"
  expect desk.laptop(do.revert("o", each(2, 3))) fails :unknown_past
}

test "a note from before an upgrade can be taken out of the trash, and a newer one has no start" {
  var desk = upgraded_desk()
  desk.laptop(do.delete("a", ["a1", "a2"]))
  desk.laptop(do.create("n", "New"))
  desk.laptop(do.rewrite("o1", "back"))
  expect desk.entries("a") == ["4 laptop delete", "3 - start"]
  expect [3, 4].map(below => desk.state.history.newest(desk.state.collection, "a", below, 9).size)
    == [0, 1]
  expect desk.state.history.trash(desk.state.collection).map(it => it.last_live) == [3]
  expect desk.laptop(do.revert(each("n", "o"), 3)) fails :unknown_past

  desk.laptop(do.revert("a", 3))
  expect desk.read("a") == "Bees: dance / [[Unwritten#missing:~1]]"
}

// ## From before labels were read as they are now

test "text that an earlier release saved gains no labels until it's rewritten" {
  var desk = Desk.new()
  desk.laptop(do.create("b", "Bees", ["dance"]))
  desk.laptop(do.create("l", "Log", [""]))
  store_content(edit desk.state, "l1", [:words("[[Bees#b1|here]]")])
  desk.laptop(do.rename("b", "Apis"))
  expect desk.read("l") == "Log: [[Bees#b1|here]]"

  desk.laptop(do.rewrite("l1", "[[Bees#b1|here]]"))
  expect desk.read("l") == "Log: [[Apis#b1|here]]"

  desk.laptop(do.revert("l", 2))
  expect desk.read("l") == "Log: [[Bees#b1|here]]"
}

test "a label with a # that an earlier release misread stays as it was saved until it's rewritten" {
  var desk = Desk.new()
  desk.laptop(do.create("b", "Bees", ["dance"]))
  desk.laptop(do.create("l", "Log", [""]))
  misread = Passage { paragraph: "4", typed_title: "Bees|hive" }
  store_content(edit desk.state, "l1", [:words("[[Bees#b1|fig #4]] "), :passage(misread)])
  desk.laptop(do.rename("b", "Apis"))
  expect desk.read("l") == "Log: [[Bees#b1|fig #4]] [[Bees|hive#4]]"

  desk.laptop(do.rewrite("l1", "[[Bees#b1|fig #4]] [[Bees|hive#4]]"))
  expect desk.read("l") == "Log: [[Apis#b1|fig #4]] [[Bees|hive#4]]"
}

test "a label after a spaced bar that an earlier release saved is still a label" {
  var desk = Desk.new()
  desk.laptop(do.create("l", "Log", ["[[Elk| an elk]]"]))  // It stored this for [[Elk | an elk]].
  (seen, text) = each((1, "[[Elk#missing:~1| an elk]] ran"), (0, "[[Elk | an elk]] ran"))
  desk.submit("laptop", seen, do.rewrite("l1", text))
  desk.laptop(do.create("e", "Elk"))
  expect desk.read("l") == "Log: [[Elk| an elk]] ran"
}

test "a label that an earlier release took for a missing note's title works when it's typed again" {
  var desk = Desk.new()
  desk.laptop(do.create("b", "Bees"))

  // The second paragraph makes the placeholder that such a release would have made.
  desk.laptop(do.create("l", "Log", ["", "[[Bees|the bees#missing:~0]]"]))
  store_content(edit desk.state, "l1", [:link(Link { note: "~2", typed: "bees|the bees" })])
  desk.submit(
    "laptop",
    each(1, 2),
    do.rewrite("l1", "[[Bees|the bees#missing:~2]] [[Bees|the bees]]"),
  )
  desk.laptop(do.rename("b", "Apis"))
  expect desk.read("l").starts_with("Log: [[Bees|the bees#missing:~2]] [[Apis|the bees]] / ")
}
