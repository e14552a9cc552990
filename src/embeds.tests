import ./helpers as do { Desk }

// The journal embeds a summary, which embeds a paragraph about bees.
fn desk_with_embeds() -> Desk {
  var desk = Desk.new()
  desk.laptop(do.create("a", "Bees", ["one", "they dance"]))
  desk.laptop(do.create("s", "Summary", ["<![[Bees#a2]]>"]))
  desk.laptop(do.create("j", "Journal", ["so ![[#s1]]"]))
  desk.sync_tablet()
  desk
}

test "embeds are refreshed when their source changes, however deep it is" {
  var desk = desk_with_embeds()
  expect desk.read("j") == "Journal: so ![[Summary#s1]]"
  expect desk.shown("j") == ["so <they dance>"]

  desk.laptop(do.create("w", "Waggle"))
  desk.laptop(do.rewrite("a2", "they [[Waggle]]"))
  expect desk.last_texts_sent() == ["a", "j", "s"]

  desk.laptop(do.rename("w", "Dance"))
  expect desk.last_texts_sent() == ["a", "j", "s", "w"]
  expect desk.shown("j") == ["so <they [[Dance]]>"]
}

test "an embed follows its source through a split and a merge" {
  var desk = desk_with_embeds()
  desk.laptop(do.split(["a2"], "d", "Dances"))
  expect desk.read("s") == "Summary: <![[Dances#a2]]>"

  desk.laptop(do.create("b", "Behavior"))
  desk.laptop(do.merge("d", "b"))
  desk.tablet(do.create("t", "Tablet", ["![[Bees#a2]]"]))
  expect desk.read("t") == "Tablet: ![[Behavior#a2]]"
  expect desk.shown("t") == ["they dance"]
}

test "an embed shows that its source is in conflict, removed or missing" {
  var desk = desk_with_embeds()
  desk.laptop(do.rewrite("a2", "they sting"))
  desk.tablet(do.rewrite("a2", "they hum"))
  expect desk.shown("s") == ["<[conflict: they sting | they hum]>"]

  desk.laptop(do.remove("a2"))
  desk.laptop(do.insert("s", "s1", "s2", "![[#later]]"))
  expect desk.shown("s") == ["<[removed paragraph]>", "[missing paragraph]"]
}

test "a circle of embeds stops with a marker, but a repeat isn't a circle" {
  var desk = desk_with_embeds()
  desk.laptop(do.rewrite("a1", "![[#a1]] ![[#a2]] ![[#a2]]"))
  expect desk.shown("a") == ["[circular embed] they dance they dance"]

  desk.tablet(do.rewrite("a2", "and ![[Journal#j1]]"))
  expect desk.shown("j") == ["so <and [circular embed]>"]
}

// The note "a" embeds the first of a chain, in which each paragraph embeds the next `copies` times.
fn shown_chain(length: Int, copies: Size, last: Str) -> Text {
  var desk = Desk.new()
  texts = List.filled_by(length - 1, i => "![[#c{i + 2}]]".repeat(copies)) + [Text(last)]
  desk.laptop(do.create("c", "Chain", texts.map(text => text[..])))
  desk.laptop(do.create("a", "Reader", ["![[#c1]]"]))
  desk.shown("a")[0]
}

test "embeds that are too deep or too large stop with a marker" {
  expect shown_chain(100, 1, "end") == "end"
  expect shown_chain(101, 1, "end") == "[embed too deep]"

  doubled = shown_chain(60, 2, "x".repeat(10_000))
  expect doubled.starts_with("xxx") and doubled.ends_with("[embed too large]")
  expect doubled.size <= 4 << 20
}

test "a link is shown with its label, and an embed as it would be without one" {
  var desk = Desk.new()
  desk.laptop(do.create("h", "Hive"))
  desk.laptop(do.create("b", "Bees", ["dance", "in the [[Hive|hive]]"]))
  desk.laptop(do.create("l", "Log", ["[[#b2|here]]: ![[Bees#b2|quote]]"]))
  desk.laptop(do.split(["b2"], "s", "Stings"))
  expect desk.read("l") == "Log: [[Stings#b2|here]]: ![[Stings#b2|quote]]"
  expect desk.shown("l") == ["[[Stings#b2|here]]: in the [[Hive|hive]]"]

  desk.laptop(do.remove("b2"))
  expect desk.read("l") == "Log: [[Stings#removed:b2|here]]: ![[Stings#removed:b2|quote]]"
  expect desk.shown("l") == ["[[Stings#removed:b2|here]]: [removed paragraph]"]

  desk.laptop(do.rewrite("l1", "![[Later#p|quote]]"))
  expect desk.read("l") == "Log: ![[Later#p|quote]]" and desk.shown("l") == ["[missing paragraph]"]
}
