import ./helpers as do { desk_with_link }

test "a link is rewritten when its note is renamed" {
  var desk = desk_with_link()
  expect desk.read("j") == "Journal: see [[Bees]]"

  desk.laptop(do.rename("a", "Honeybees"))
  expect desk.read("j") == "Journal: see [[Honeybees]]"
  expect desk.last_texts_sent() == ["a", "j"]
}

test "a link that was written offline doesn't go to a note that has since taken its title" {
  var desk = desk_with_link()
  desk.laptop(do.rename("a", "Honeybees"))
  desk.laptop(do.create("b", "Bees"))
  desk.tablet(do.create("t", "Tablet", ["[[Bees]]"]))
  expect desk.read("t") == "Tablet: [[Honeybees]]"

  desk.sync_tablet()
  desk.tablet(do.rewrite("t1", "[[Honeybees]] [[Bees]]"))
  desk.laptop(do.rename("b", "Spelling bees"))
  expect desk.read("t") == "Tablet: [[Honeybees]] [[Spelling bees]]"
}

test "an offline device's link to its own new note follows that note to a numbered title" {
  var desk = desk_with_link()
  desk.laptop(do.create("l", "Ideas"))
  desk.tablet(do.create("t", "Ideas"))
  desk.tablet(do.rewrite("a1", "[[Ideas]]"))
  desk.sync_tablet()
  desk.tablet(do.rewrite("a2", "[[Ideas]]"))
  expect desk.read("a") == "Bees: [[Ideas (2)]] / [[Ideas]]"
}

test "a title that a device borrows offline and gives back still means the note that shows it" {
  var desk = desk_with_link()
  desk.laptop(do.create("b", "Ants"))
  desk.sync_tablet()
  if each(true, false) { desk.laptop(do.rename("a", "Honeybees")) }

  borrower: NoteId = each("b", "new")
  desk.tablet(if borrower == "b" { do.rename("b", "Bees") } else { do.create("new", "Bees") })
  desk.tablet(each(do.rename(borrower, "Ants"), do.delete(borrower, []), do.merge(borrower, "j")))
  desk.tablet(do.create("t", "Tablet", ["[[Bees]]"]))
  expect desk.read("t") == "Tablet: [[{desk.state.collection.heading("a").title}]]"
}

test "a title that no note on the screen has means the last note that had it there" {
  var desk = desk_with_link()
  desk.laptop(do.rename("a", "Honeybees"))
  if each(true, false) { desk.sync_tablet() } else { desk.tablet(do.rename("a", "Apis")) }
  desk.tablet(do.create("b", "Bees"))
  desk.tablet(do.rename("b", "Spelling"))
  desk.tablet(do.create("t", "Tablet", ["[[Bees]]"]))
  expect desk.read("t") == "Tablet: [[Spelling]]"
}

test "the later of two renames wins, and links by every one of the titles find the note" {
  var desk = desk_with_link()
  desk.laptop(do.rename("a", "Apis"))
  desk.tablet(do.rename("a", "BEES"))
  desk.laptop(do.rewrite("j1", "[[Apis]] [[Bees]]"))
  expect desk.read("j") == "Journal: [[BEES]] [[BEES]]"
}

test "after a split, a link to the note stays and a link to a paragraph follows it" {
  var desk = desk_with_link()
  desk.laptop(do.split(["a2"], "b", "Hives"))
  desk.tablet(do.rewrite("j1", "[[Bees]] [[Bees#a1]] [[Bees#a2]]"))
  expect desk.read("j") == "Journal: [[Bees]] [[Bees#a1]] [[Hives#a2]]"

  desk.laptop(do.rename("b", "Combs"))
  expect desk.last_texts_sent() == ["b", "j"]
}

test "a link to a paragraph that hasn't arrived is left as it was typed" {
  var desk = desk_with_link()
  desk.laptop(do.rewrite("j1", "[[Later#b1]]"))
  expect desk.read("j") == "Journal: [[Later#b1]]"

  desk.laptop(do.create("b", "Hives", ["here"]))
  expect desk.read("j") == "Journal: [[Hives#b1]]"
  expect desk.last_texts_sent() == ["b", "j"]
}

test "links follow a note through merges" {
  var desk = desk_with_link()
  desk.laptop(do.create("b", "Insects"))
  desk.laptop(do.create("c", "Animals"))
  desk.laptop(do.merge("a", "b"))
  desk.laptop(do.merge("b", "c"))
  expect desk.last_texts_sent() == ["b", "c", "j"]

  desk.laptop(do.create("d", "Bees"))
  desk.tablet(do.rename("a", "Apis"))
  desk.tablet(do.insert("j", "j1", "j2", "[[Bees#a1]] [[Apis]]"))
  expect desk.read("j") == "Journal: see [[Animals]] / [[Animals#a1]] [[Animals]]"
}

test "a link to a deleted note says so, and doesn't go to the next note with its title" {
  var desk = desk_with_link()
  desk.laptop(do.delete("a", ["a1", "a2"]))
  desk.laptop(do.create("b", "Bees"))
  expect desk.read("j") == "Journal: see [[Bees#deleted:a]]"

  text = "[[Bees#deleted:a]] [[Bees#removed:a1]] [[Bees]]"
  desk.laptop(do.rewrite("j1", text))
  expect desk.read("j") == "Journal: {text}"

  desk.tablet(do.rewrite("a1", "back"))
  expect desk.read("j") == "Journal: [[Bees (2)]] [[Bees (2)#a1]] [[Bees]]"
}

test "a link to a paragraph is refreshed when that's removed" {
  var desk = desk_with_link()
  desk.laptop(do.rewrite("j1", "[[Bees#a1]]"))
  desk.laptop(do.remove("a1"))
  expect desk.read("j") == "Journal: [[Bees#removed:a1]]"
  expect desk.last_texts_sent() == ["a", "j"]
}

test "a link can name its note by id" {
  var desk = desk_with_link()
  desk.laptop(do.rewrite("j1", "[[#note:a]] [[Journal#note:a]] [[ x #note:nothing]]"))
  expect desk.read("j") == "Journal: [[Bees]] [[Bees]] [[ x #note:nothing]]"
}

test "a paragraph's links don't switch when their own device reuses the title offline" {
  var desk = desk_with_link()
  desk.tablet(do.rename("a", "Honeybees"))
  desk.tablet(do.create("b", "Bees"))
  desk.tablet(do.rewrite("j1", "do see [[Bees]]"))
  desk.tablet(do.insert("j", "j1", "j2", "new [[Bees]]"))
  expect desk.read("j") == "Journal: do see [[Honeybees]] / new [[Bees]]"

  desk.tablet(do.rename("b", "Spelling bees"))
  desk.tablet(do.create("c", "Bees"))
  desk.tablet(do.rewrite("j1", "[[Bees]]!"))
  desk.tablet(do.rewrite("j2", "[[Bees]]!"))
  expect desk.read("j") == "Journal: [[Honeybees]]! / [[Spelling bees]]!"
}

test "a paragraph's links don't switch, even if another device replaces them and merges their note" {
  var desk = desk_with_link()
  desk.laptop(do.rewrite("j1", "nothing"))
  desk.laptop(do.create("i", "Insects"))
  desk.laptop(do.merge("a", "i"))
  desk.tablet(do.rename("a", "Honeybees"))
  desk.tablet(do.create("b", "Bees"))
  desk.tablet(do.rewrite("j1", "do see [[Bees]]"))
  expect desk.read("j") == "Journal: nothing | do see [[Insects]]"
}

test "a title that a paragraph no longer shows is free to mean a new note" {
  var desk = desk_with_link()
  desk.laptop(do.rename("a", "Honeybees"))
  desk.sync_tablet()
  desk.tablet(do.create("b", "Bees"))
  desk.tablet(do.rewrite("j1", "[[Honeybees]] and [[Bees]]"))
  expect desk.read("j") == "Journal: [[Honeybees]] and [[Bees]]"
}

test "a title that's taken out offline is free again, even if another device replaces that text" {
  var desk = desk_with_link()
  desk.tablet(do.rewrite("j1", "no link"))
  desk.laptop(do.rewrite("j1", "laptop's"))
  desk.tablet(do.rename("a", "Honeybees"))
  desk.tablet(do.create("b", "Bees"))
  desk.tablet(do.rewrite("j1", "[[Bees]]"))
  expect desk.read("j") == "Journal: laptop's | [[Bees]]"
}

const fragments = [
  "[[", "]]", "[", "]", "!", "#", " ", "é", "Bees", "a1", "note:a", "[[Bees]]", "[[New]]", "|",
  "|é]]",
]

type Fragment = Int where 0 <= it < fragments.size

test "a text that's sent back as it was received doesn't change" (parts: List<Fragment>) {
  var desk = desk_with_link()
  desk.laptop(do.rewrite("j1", parts.map(part => fragments[part]).join("")))
  if each(true, false) { desk.laptop(do.delete("a", ["a1", "a2"])) }
  desk.laptop(do.create("b", "Bees"))

  received = desk.read("j")
  desk.laptop(do.rewrite("j1", received.trim_prefix("Journal: ")))
  expect desk.read("j") == received
}
