import ./helpers as do { Desk }

test "an edit adds an entry to the notes that it changes, and not to those that link to them" {
  var desk = Desk.new()
  desk.laptop(do.create("a", "Bees", ["dance"]))
  desk.laptop(do.create("l", "Log", ["[[Bees]] ![[Bees#a1]]"]))
  desk.sync_tablet()
  desk.tablet(do.rewrite("a1", "waggle"))
  desk.laptop(do.rename("a", "Apis"))
  desk.restart()
  expect desk.entries("a") == ["4 laptop rename", "3 tablet rewrite", "1 laptop create"]
  expect desk.entries("l") == ["2 laptop create"]
}

test "an edit that carries text adds an entry at both ends" {
  var desk = Desk.new()
  desk.laptop(do.create("a", "Bees", ["one", "two"]))
  desk.laptop(do.split(["a2"], "b", "Hives"))
  desk.laptop(do.move(["a1"], "b", none))
  desk.laptop(do.move(["a1"], "b", "a2"))
  desk.laptop(do.merge("b", "a"))
  expect desk.entries("a")
    == ["5 laptop merge", "3 laptop move", "2 laptop split", "1 laptop create"]
  expect desk.entries("b") == ["5 laptop merge", "4 laptop move", "3 laptop move", "2 laptop split"]
}

test "an edit that leaves a note reading as it did adds no entry" {
  var desk = Desk.new()
  desk.laptop(do.create("a", "Bees", ["[[Bees]] ![[#a3]]", "two", "three"]))
  desk.laptop(do.remove("a2"))
  desk.laptop(do.create("e", "Empty"))
  desk.tablet(
    each(
      do.rename("a", "Bees"),
      do.rewrite("a1", "[[#note:a]] ![[Bees#a3]]"),
      do.move(["a3"], "a", "a1"),
      do.move(["a2"], "e", none),
      do.merge("e", "a"),
      do.remove("a1"),
      do.delete("a", ["a1", "a3"]),
    )
  )
  desk.laptop(do.rewrite("a3", "three"))
  expect desk.entries("a") == ["2 laptop remove", "1 laptop create"]
}

test "a rewrite that turns words into a link adds an entry, though they're spelled alike" {
  var desk = Desk.new()
  desk.laptop(do.create("l", "Log", ["[[Bees#deleted:a]]"]))
  desk.laptop(do.create("a", "Bees"))
  desk.laptop(do.delete("a", []))
  desk.laptop(do.rewrite("l1", "[[Bees#deleted:a]]"))
  expect desk.entries("l") == ["4 laptop rewrite", "1 laptop create"]
}

test "an entry takes room for what changed, however long its note is" {
  var desk = Desk.new()
  desk.laptop(do.create("a", "Bees", List.filled(200, "words"[..])))
  desk.laptop(
    each(
      do.rename("a", "Apis"),
      do.rewrite("a7", "other words"),
      do.insert("a", none, "new", "more words"),
      do.remove("a7"),
      do.move(["a2"], "a", "a190"),
      do.split(["a100"], "b", "Hives"),
    )
  )
  kept = desk.state.history
  expect kept.past_versions.size() + kept.contents.size() + kept.past_followers.size() <= 3
}

test "a text that stays as it is through many rewrites is kept once" {
  var desk = Desk.new()
  desk.laptop(do.create("a", "Bees", ["long"]))
  for _ in 0..5 { desk.laptop(do.rewrite("a1", "long")) }
  for i in 0..5 { desk.tablet(do.rewrite("a1", "draft {i}")) }
  expect desk.past("a", 9) == "Bees: long | draft 2"
  expect desk.state.history.contents.all().values().count(it => it == [:words("long")]) == 1
}

// This breaks the rule on purpose, which no edit does.
test "nothing can be dropped from the history" {
  var desk = Desk.new()
  desk.laptop(do.create("a", "Bees", ["one", "two"]))
  desk.laptop(do.rewrite("a1", "first"))
  desk.laptop(do.move(["a2"], "a", none))

  var after = copy desk.state.history, tx = saved_state.fake_tx("", Moment.epoch())
  match each(0..4) {
    0 => after.entries.remove(("a", 1))
    1 => after.past_versions.remove(("a1", 2))
    2 => after.contents.put(0, [])
    else => after.past_followers.remove(("a", "", 3))
  }

  after.guard_rules(desk.state.history, edit tx)
  expect tx.broken_rule is not none
}
