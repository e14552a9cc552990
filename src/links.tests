import ./helpers as do { Desk }
import ./names { Label, Title }
import ./spelling
import ./stamps { Device }

// Both devices have seen these notes.
fn desk_with_link() -> Desk {
  var desk = Desk.new()
  desk.laptop(do.create("a", "Bees", ["one", "two"]))
  desk.laptop(do.create("j", "Journal", ["see [[bees]]"]))
  desk.sync_tablet()
  desk
}

test "a link is rewritten when its note is renamed" {
  var desk = desk_with_link()
  expect desk.read("j") == "Journal: see [[Bees]]"

  desk.laptop(do.rename("a", "Honeybees"))
  expect desk.read("j") == "Journal: see [[Honeybees]]"
  expect desk.last_texts_sent() == ["a", "j"]
}

test "a link that was written offline doesn't go to a note that has since taken its title" {
  var desk = desk_with_link()
  desk.laptop(do.rename("a", "Honeybees"))
  desk.laptop(do.create("b", "Bees"))
  desk.tablet(do.create("t", "Tablet", ["[[Bees]]"]))
  expect desk.read("t") == "Tablet: [[Honeybees]]"

  desk.sync_tablet()
  desk.tablet(do.rewrite("t1", "[[Honeybees]] [[Bees]]"))
  desk.laptop(do.rename("b", "Spelling bees"))
  expect desk.read("t") == "Tablet: [[Honeybees]] [[Spelling bees]]"
}

test "an offline device's link to its own new note follows that note to a numbered title" {
  var desk = desk_with_link()
  desk.laptop(do.create("l", "Ideas"))
  desk.tablet(do.create("t", "Ideas"))
  desk.tablet(do.rewrite("a1", "[[Ideas]]"))
  desk.sync_tablet()
  desk.tablet(do.rewrite("a2", "[[Ideas]]"))
  expect desk.read("a") == "Bees: [[Ideas (2)]] / [[Ideas]]"
}

test "a title that a device borrows offline and gives back still means the note that shows it" {
  var desk = desk_with_link()
  desk.laptop(do.create("b", "Ants"))
  desk.sync_tablet()
  if each(true, false) { desk.laptop(do.rename("a", "Honeybees")) }

  borrower: NoteId = each("b", "new")
  desk.tablet(if borrower == "b" { do.rename("b", "Bees") } else { do.create("new", "Bees") })
  desk.tablet(each(do.rename(borrower, "Ants"), do.delete(borrower, []), do.merge(borrower, "j")))
  desk.tablet(do.create("t", "Tablet", ["[[Bees]]"]))
  expect desk.read("t") == "Tablet: [[{desk.state.collection.heading("a").title}]]"
}

test "a title that no note on the screen has means the last note that had it there" {
  var desk = desk_with_link()
  desk.laptop(do.rename("a", "Honeybees"))
  if each(true, false) { desk.sync_tablet() } else { desk.tablet(do.rename("a", "Apis")) }
  desk.tablet(do.create("b", "Bees"))
  desk.tablet(do.rename("b", "Spelling"))
  desk.tablet(do.create("t", "Tablet", ["[[Bees]]"]))
  expect desk.read("t") == "Tablet: [[Spelling]]"
}

test "the later of two renames wins, and links by every one of the titles find the note" {
  var desk = desk_with_link()
  desk.laptop(do.rename("a", "Apis"))
  desk.tablet(do.rename("a", "BEES"))
  desk.laptop(do.rewrite("j1", "[[Apis]] [[Bees]]"))
  expect desk.read("j") == "Journal: [[BEES]] [[BEES]]"
}

test "after a split, a link to the note stays and a link to a paragraph follows it" {
  var desk = desk_with_link()
  desk.laptop(do.split(["a2"], "b", "Hives"))
  desk.tablet(do.rewrite("j1", "[[Bees]] [[Bees#a1]] [[Bees#a2]]"))
  expect desk.read("j") == "Journal: [[Bees]] [[Bees#a1]] [[Hives#a2]]"

  desk.laptop(do.rename("b", "Combs"))
  expect desk.last_texts_sent() == ["b", "j"]
}

test "a link to a paragraph that hasn't arrived is left as it was typed" {
  var desk = desk_with_link()
  desk.laptop(do.rewrite("j1", "[[Later#b1]]"))
  expect desk.read("j") == "Journal: [[Later#b1]]"

  desk.laptop(do.create("b", "Hives", ["here"]))
  expect desk.read("j") == "Journal: [[Hives#b1]]"
  expect desk.last_texts_sent() == ["b", "j"]
}

test "links follow a note through merges" {
  var desk = desk_with_link()
  desk.laptop(do.create("b", "Insects"))
  desk.laptop(do.create("c", "Animals"))
  desk.laptop(do.merge("a", "b"))
  desk.laptop(do.merge("b", "c"))
  expect desk.last_texts_sent() == ["b", "c", "j"]

  desk.laptop(do.create("d", "Bees"))
  desk.tablet(do.rename("a", "Apis"))
  desk.tablet(do.insert("j", "j1", "j2", "[[Bees#a1]] [[Apis]]"))
  expect desk.read("j") == "Journal: see [[Animals]] / [[Animals#a1]] [[Animals]]"
}

test "a link to a deleted note says so, and doesn't go to the next note with its title" {
  var desk = desk_with_link()
  desk.laptop(do.delete("a", ["a1", "a2"]))
  desk.laptop(do.create("b", "Bees"))
  expect desk.read("j") == "Journal: see [[Bees#deleted:a]]"

  text = "[[Bees#deleted:a]] [[Bees#removed:a1]] [[Bees]]"
  desk.laptop(do.rewrite("j1", text))
  expect desk.read("j") == "Journal: {text}"

  desk.tablet(do.rewrite("a1", "back"))
  expect desk.read("j") == "Journal: [[Bees (2)]] [[Bees (2)#a1]] [[Bees]]"
}

test "a link to a paragraph is refreshed when that's removed" {
  var desk = desk_with_link()
  desk.laptop(do.rewrite("j1", "[[Bees#a1]]"))
  desk.laptop(do.remove("a1"))
  expect desk.read("j") == "Journal: [[Bees#removed:a1]]"
  expect desk.last_texts_sent() == ["a", "j"]
}

test "a link can name its note by id" {
  var desk = desk_with_link()
  desk.laptop(do.rewrite("j1", "[[#note:a]] [[Journal#note:a]] [[ x #note:nothing]]"))
  expect desk.read("j") == "Journal: [[Bees]] [[Bees]] [[ x #note:nothing]]"
}

test "a link to a missing note waits for someone who knows of it to supply the note" {
  var desk = desk_with_link()
  desk.tablet(do.rewrite("j1", "[[Wasps]] [[wasps]]"))
  expect desk.read("j") == "Journal: [[Wasps#missing:~2]] [[Wasps#missing:~2]]"
  expect desk.last_texts_sent() == ["j"]

  desk.laptop(do.rewrite("j1", "[[Wasps#missing:~2]]"))
  change = each(do.create("b", "Wasps"), do.rename("a", "Wasps"))
  if each(true, false) { desk.laptop(change) } else { desk.tablet(change) }
  expect desk.read("j") == "Journal: [[Wasps]]"
  expect desk.last_texts_sent().has("j")
}

test "a link to a missing note ignores one that was made without knowing of it" {
  var desk = desk_with_link()
  desk.laptop(do.create("l", "Ideas"))
  desk.tablet(do.rewrite("j1", "[[Ideas]]"))
  expect desk.read("j") == "Journal: [[Ideas#missing:~3]]"

  desk.laptop(do.rewrite("a1", "[[Plans]]"))
  desk.tablet(do.create("p", "Plans"))
  expect desk.read("a") == "Bees: [[Plans#missing:~4]] / two"

  desk.tablet(do.create("t", "Ideas"))
  expect desk.read("j") == "Journal: [[Ideas (2)]]"
}

test "a second link to a missing note finds it, whether it arrives before or after the note" {
  var desk = Desk.new()
  desk.laptop(do.create("l", "Log", ["[[Elk]]"]))
  desk.laptop(do.create("d", "Deer"))
  desk.sync_tablet()

  is_link_first = each(true, false)
  link = do.create("t", "Tablet", ["[[elk]]"])
  if is_link_first { desk.tablet(link) }
  desk.submit("laptop", 2, each(do.create("e", "Elk"), do.rename("d", "Elk")))
  if not is_link_first { desk.tablet(link) }
  expect [desk.read("l"), desk.read("t")] == ["Log: [[Elk]]", "Tablet: [[Elk]]"]
}

test "a missing note that two devices supply stays with the first" {
  var desk = Desk.new()
  desk.laptop(do.create("l", "Log", ["[[Elk]]"]))
  desk.sync_tablet()
  desk.laptop(do.create("e", "Elk"))
  desk.tablet(do.create("t", "Elk", ["[[Elk]]"]))
  expect [desk.read("l"), desk.read("t")] == ["Log: [[Elk]]", "Elk (2): [[Elk (2)]]"]
}

test "a link joins the oldest of the missing links that its writer knew by that title" {
  var desk = Desk.new()
  for i in 0..8 { desk.laptop(do.create(NoteId("n{i}"), "Filler")) }
  desk.laptop(do.create("l", "Log", ["[[Elk]]"]))
  desk.tablet(do.create("t", "Tablet", ["[[Elk]]"]))
  desk.laptop(do.insert("t", "t1", "t2", "[[Elk]]"))
  expect desk.read("t") == "Tablet: [[Elk#missing:~11]] / [[Elk#missing:~9]]"
}

// The laptop links to the planet, while the tablet writes about the metal.
fn crossings_of_mercury(log_text: Str) -> List<Desk> {
  var start = Desk.new()
  start.laptop(do.create("l", "Log", ["[[Mercury]]"]))
  start.laptop(do.rewrite("l1", log_text))
  start.every_crossing(
    [do.create("s", "Sky", ["[[Mercury|the planet]]"])],
    [do.create("m", "Mercury"), do.rename("m", "Quicksilver")],
  )
}

test "a link that had been taken out doesn't make a device know of a later one" {
  for desk in crossings_of_mercury("nothing") {
    expect desk.read("s").starts_with("Sky: [[Mercury#missing:~")
    expect desk.read("s").ends_with("|the planet]]")
    expect desk.backlinks("m") == ""
    expect desk.past("l", 1) == "Log: [[Quicksilver]]"
  }
}

test "a missing link that both devices still showed makes one know of the other's later link" {
  for desk in crossings_of_mercury("still [[Mercury]]") {
    expect desk.read("s") == "Sky: [[Quicksilver|the planet]]"
    expect desk.backlinks("m") == "Log, Sky"
  }
}

test "a device that still showed a missing link keeps it for its own note, and not another's" {
  var desk = Desk.new()
  desk.laptop(do.create("l", "Log", ["[[Mercury]]"]))
  missing_link = desk.texts_of("l1")[0]
  desk.laptop(do.rewrite("l1", "nothing"))
  desk.sync_tablet()
  desk.tablet(do.create("m", "Mercury"))
  desk.submit("phone", 1, do.create("p", "Mercury"))
  desk.submit("phone", 1, do.create("s", "Sky", [missing_link]))
  expect desk.read("s") == "Sky: [[Mercury (2)]]"
  expect [desk.backlinks("p"), desk.backlinks("m")] == ["Sky", ""]
  expect desk.past("l", 1) == "Log: [[Mercury]]"
}

test "a revert that gives a note its old title supplies a missing link to that title" {
  var desk = Desk.new()
  desk.laptop(do.create("e", "Elk", ["antlers"]))
  desk.laptop(do.rename("e", "Deer"))
  desk.tablet(do.create("l", "Log", ["[[Elk|an elk]]"]))
  expect desk.read("l") == "Log: [[Elk#missing:~2|an elk]]"

  desk.laptop(do.revert("e", 1))
  expect desk.read("l") == "Log: [[Elk|an elk]]" and desk.backlinks("e") == "Log"
}

// How a link leaves Log, and how another comes to be written.
type Exit = rewrite | remove | delete | delete_and_restore
type Entrance = by_title | by_id | in_place | revert

test "a device that shows no link to a title never supplies one that it hasn't seen" {
  var desk = Desk.new()
  desk.laptop(do.create("l", "Log", ["[[Mercury]]"]))
  exit = each(Exit.all)
  desk.laptop(match exit {
    :rewrite => do.rewrite("l1", "nothing")
    :remove => do.remove("l1")
    :delete | :delete_and_restore => do.delete("l", ["l1"])
  })

  desk.sync_tablet()
  if exit is :delete_and_restore {
    desk.submit("phone", 1, do.split(["l1"], "p", "Saved"))
    if each(true, false) { desk.submit("phone", 1, do.remove("l1")) }
  }

  // The writer may or may not have seen the first link go.
  writer: Device = each("laptop", "watch")
  seen = each(1, 2)
  later = match each(Entrance.all) {
    :by_title => do.create("s", "Sky", ["the planet [[mercury]]"])
    :by_id => do.create("s", "Sky", ["the planet [[Mercury#missing:~1]]"])
    :in_place => do.rewrite("l1", "the planet [[Mercury#missing:~1]]")
    :revert => do.revert("l", 1)
  }

  is_link_first = each(true, false)
  naming = each(do.create("m", "Mercury"), do.rename("x", "Mercury"))
  desk.tablet(do.create("x", "Metals"))
  if not is_link_first { desk.tablet(naming) }
  desk.submit(writer, seen, later) catch :unseen_change { return }
  revision = desk.state.revision
  if is_link_first { desk.tablet(naming) }

  collection = copy desk.state.collection
  for id in collection.paragraphs.all().keys() {
    for version in collection.paragraph(id).versions {
      if version.stamp.revision == revision {
        expect spelling.spell(collection, version.content).contains("#missing:")
      }
    }
  }
}

test "correcting the title of a missing link changes the note that it waits for" {
  var desk = desk_with_link()
  desk.laptop(do.rewrite("j1", "[[Wsaps]]"))
  desk.laptop(do.rewrite("j1", "[[Wasps#missing:~2]] [[Bees#missing:~2]]"))
  desk.laptop(do.create("b", "Wasps"))
  expect desk.read("j") == "Journal: [[Wasps]] [[Bees]]"
}

test "a placeholder can't be edited, and its id can't be taken" {
  var desk = desk_with_link()
  desk.laptop(do.rewrite("j1", "[[Wasps]]"))
  expect desk.laptop(do.insert("~2", none, "new", "")) fails :unknown_note
  expect desk.laptop(do.create("~3", "Ants")) fails :id_taken
}

test "a paragraph's links don't switch when their own device reuses the title offline" {
  var desk = desk_with_link()
  desk.tablet(do.rename("a", "Honeybees"))
  desk.tablet(do.create("b", "Bees"))
  desk.tablet(do.rewrite("j1", "do see [[Bees]]"))
  desk.tablet(do.insert("j", "j1", "j2", "new [[Bees]]"))
  expect desk.read("j") == "Journal: do see [[Honeybees]] / new [[Bees]]"

  desk.tablet(do.rename("b", "Spelling bees"))
  desk.tablet(do.create("c", "Bees"))
  desk.tablet(do.rewrite("j1", "[[Bees]]!"))
  desk.tablet(do.rewrite("j2", "[[Bees]]!"))
  expect desk.read("j") == "Journal: [[Honeybees]]! / [[Spelling bees]]!"
}

test "a paragraph's links don't switch, even if another device replaces them and merges their note" {
  var desk = desk_with_link()
  desk.laptop(do.rewrite("j1", "nothing"))
  desk.laptop(do.create("i", "Insects"))
  desk.laptop(do.merge("a", "i"))
  desk.tablet(do.rename("a", "Honeybees"))
  desk.tablet(do.create("b", "Bees"))
  desk.tablet(do.rewrite("j1", "do see [[Bees]]"))
  expect desk.read("j") == "Journal: nothing | do see [[Insects]]"
}

test "a title that a paragraph no longer shows is free to mean a new note" {
  var desk = desk_with_link()
  desk.laptop(do.rename("a", "Honeybees"))
  desk.sync_tablet()
  desk.tablet(do.create("b", "Bees"))
  desk.tablet(do.rewrite("j1", "[[Honeybees]] and [[Bees]]"))
  expect desk.read("j") == "Journal: [[Honeybees]] and [[Bees]]"
}

test "a title that's taken out offline is free again, even if another device replaces that text" {
  var desk = desk_with_link()
  desk.tablet(do.rewrite("j1", "no link"))
  desk.laptop(do.rewrite("j1", "laptop's"))
  desk.tablet(do.rename("a", "Honeybees"))
  desk.tablet(do.create("b", "Bees"))
  desk.tablet(do.rewrite("j1", "[[Bees]]"))
  expect desk.read("j") == "Journal: laptop's | [[Bees]]"
}

const fragments = [
  "[[", "]]", "[", "]", "!", "#", " ", "é", "Bees", "a1", "note:a", "[[Bees]]", "[[New]]", "|",
  "|é]]",
]

type Fragment = Int where 0 <= it < fragments.size

test "a text that's sent back as it was received doesn't change" (parts: List<Fragment>) {
  var desk = desk_with_link()
  desk.laptop(do.rewrite("j1", parts.map(part => fragments[part]).join("")))
  if each(true, false) { desk.laptop(do.delete("a", ["a1", "a2"])) }
  desk.laptop(do.create("b", "Bees"))

  received = desk.read("j")
  desk.laptop(do.rewrite("j1", received.trim_prefix("Journal: ")))
  expect desk.read("j") == received
}

test "code comes back as it was typed, and a backtick without a partner doesn't start any" {
  var desk = desk_with_link()
  start = each(
    "`x[[1]]` and `[[Bees]]`, but",
    "```\nif [[ -f x ]]; then echo `date` ![[#a1]]; fi\n```",
    "5` from",
  )
  desk.laptop(do.rewrite("j1", "{start} [[Bees]]"))
  desk.laptop(do.rename("a", "Apis"))
  expect desk.read("j") == "Journal: {start} [[Apis]]"
  expect desk.shown("j").is_empty()
}

test "a backtick in a title doesn't turn its link into code" {
  var desk = desk_with_link()
  desk.laptop(do.rewrite("j1", "5` from [[Bees]]"))
  desk.laptop(do.rename("a", "Hawai`i"))
  expect desk.read("j") == "Journal: 5` from [[Hawai`i]]"

  desk.laptop(do.rewrite("j1", "6` from [[Hawai`i]]"))
  desk.laptop(do.rename("a", "Maui"))
  expect desk.read("j") == "Journal: 6` from [[Maui]]"
  expect desk.backlinks("a") == "Journal"
}

// The parts of a text. Outside code, one reads as `linked`, with its note's title in place of "@".
table Part        | typed: Str     | linked: Str {
  tick            | "`"            | "`"
  two_ticks       | "``"           | "``"
  words           | "é [x] [[y] "  | "é [x] [[y] "
  line_break      | "\\\n\n"       | "\\\n\n"
  link            | "[[ bees ]]"   | "[[@]]"
  ticked_link     | "[[``B`]]"     | "[[@]]"
  pinned          | "[[`#note:a]]" | "[[@]]"
  passage         | "[[``#a1]]"    | "[[@#a1]]"
  embedding       | "![[#a1]]"     | "![[@#a1]]"
  labeled         | "[[bees|`B ]]" | "[[@|`B ]]"
  labeled_passage | "[[#a1|``]]"   | "[[@#a1|``]]"
}

fn Part.is_ticks(self) -> Bool { self is :tick | :two_ticks }

fn expected_text(parts: [Part]) -> Text {
  groups = parts.chunks_by(part => part.is_ticks()).list()
  typed = groups.map(group => group.map(part => part.typed).join(""))
  var text = "", code_end = -1
  for i, group in groups {
    if i > code_end and group[0].is_ticks() and typed[i + 1..].find(typed[i]) is some(offset) {
      code_end = i + 1 + offset
    }

    for part in group {
      text.add(if i <= code_end { part.typed } else { part.linked })
    }
  }

  text
}

test "through renames and rewrites, code stays as typed and every other link stays a link" (
  parts: List<Part>,
) {
  var desk = desk_with_link()
  desk.laptop(do.create("e", "Embedder", ["![[#j1]]"]))
  desk.laptop(do.rename("a", "``B`"))
  desk.laptop(do.rewrite("j1", parts.map(part => part.typed).join("")))

  expected = expected_text(parts)
  titles: List<Title> = ["`", "a``b", "`c`", "Maui"]
  for title in titles {
    desk.laptop(do.rename("a", title))
    text = expected.replace("@", title)
    expect desk.read("j") == "Journal: {text}"
    expect desk.shown("j").size == if expected.contains("![[@") { 1 } else { 0 }
    expect desk.shown("e") == [expected.replace("![[@#a1]]", "one").replace("@", title)]
    expect desk.backlinks("a") == if expected.has('@') { "Journal" } else { "" }
    desk.laptop(do.rewrite("j1", text))
  }
}

// ## Labels

test "a label stays as it was typed when its note is renamed" {
  var desk = desk_with_link()
  desk.laptop(do.rewrite("j1", "many [[bees|bees]] fly, [[Bees|THEY  hum ]], see [[bees]]"))
  desk.laptop(do.rename("a", "Apis"))
  expect desk.read("j") == "Journal: many [[Apis|bees]] fly, [[Apis|THEY  hum ]], see [[Apis]]"
  expect desk.backlinks("a") == "Journal"
}

test "a labeled link that was written offline leads to the note that was meant" {
  var desk = desk_with_link()
  desk.laptop(do.rename("a", "Apis"))
  desk.laptop(do.create("b", "Bees"))
  desk.tablet(do.create("l", "Log", ["[[Bees|the bees]] [[Any#note:a|them]]"]))
  expect desk.read("l") == "Log: [[Apis|the bees]] [[Apis|them]]"
  expect desk.backlinks("b") == ""
}

test "a label stays while its note is missing, written and deleted" {
  var desk = Desk.new()
  desk.laptop(do.create("l", "Log", ["[[Elk|an elk]]"]))
  expect desk.read("l") == "Log: [[Elk#missing:~1|an elk]]"

  desk.laptop(do.rewrite("l1", "[[Elk#missing:{each("~1", "~9")}|an elk]] ran"))
  desk.laptop(do.create("e", "Elk"))
  expect desk.read("l") == "Log: [[Elk|an elk]] ran"

  desk.laptop(do.delete("e", []))
  expect desk.read("l") == "Log: [[Elk#deleted:e|an elk]] ran"
}

test "what isn't a labeled link stays as it was typed" {
  var desk = desk_with_link()
  longest = "x".repeat(200)
  other = each("[[Bees|{longest}x]]", "[[Bees|a\nb]]", "`[[Bees|code]]`", "[[ Bees #note:no| b ]]")
  desk.laptop(do.create("l", "Log", ["[[Bees|{longest}]]", other]))
  desk.laptop(do.rename("a", "Apis"))
  expect desk.read("l") == "Log: [[Apis|{longest}]] / {other}"
}

test "a label may have a # after a space, and any other # still begins an id" {
  var desk = Desk.new()
  desk.laptop(do.create("b", "Bees", ["dance"]))
  desk.laptop(do.create("t", "Taxes"))
  desk.laptop(do.insert("t", none, "3", "due"))
  desk.laptop(do.create("p", "P(A|B)", ["Bayes"]))
  texts = ["[[Bees|hive #3]] ![[Bees#b1|fig #4]]", "[[P(A|B)#p1]] [[Bees|C#]]", "[[Bees|hive #4]]"]
  desk.laptop(do.create("l", "Log", texts))
  desk.laptop(do.rename("b", "Apis"))
  desk.laptop(do.rename("p", "Bayes"))
  expect desk.read("l")
    == "Log: [[Apis|hive #3]] ![[Apis#b1|fig #4]] / [[Bayes#p1]] [[Bees|C#]] / [[Apis|hive #4]]"
  expect desk.shown("l") == ["[[Apis|hive #3]] dance"]
  expect desk.backlinks("t") == ""
}

// Most of these would mean something in another part of a link.
const label_parts = [" #", "a1", "note:j", "missing:~2", "removed:", "Journal", " ", "!", "`", "é"]

type LabelPart = Int where 0 <= it < label_parts.size

test "whatever a label looks like, it comes back as typed, on a link to what was meant" (
  first: LabelPart,
  rest: [LabelPart?; 3],
) {
  label = label_parts[first] + rest.filter_map(part => label_parts[try part]).join("")
  form = each("[[@", "[[@#a2", "![[@#a2")
  var desk = desk_with_link()
  desk.laptop(do.rewrite("j1", "{form.replace("@", "Bees")}|{label}]]"))
  desk.laptop(do.rename("a", "Apis"))
  expect desk.read("j") == "Journal: {form.replace("@", "Apis")}|{label}]]"
}

test "a change to a label alone adds an entry, can conflict, and can be put back" {
  var desk = Desk.new()
  desk.laptop(do.create("b", "Bees"))
  desk.laptop(do.create("l", "Log", ["[[Bees|one]]"]))
  desk.sync_tablet()
  desk.laptop(do.rewrite("l1", "[[Bees|two]]"))
  desk.tablet(do.rewrite("l1", "[[Bees|Two]]"))
  expect desk.read("l") == "Log: [[Bees|two]] | [[Bees|Two]]"
  expect desk.entries("l") == ["4 tablet rewrite", "3 laptop rewrite", "2 laptop create"]

  desk.laptop(do.create("a", "Apis"))
  desk.laptop(do.merge("b", "a"))
  expect desk.past("l", 2) == "Log: [[Apis|one]]"

  desk.laptop(do.revert("l", 2))
  expect desk.read("l") == "Log: [[Apis|one]]"
}

// ## Titles that have a bar

test "a link keeps its note when that's given a title with a bar, and the text is sent back" {
  var desk = desk_with_link()
  desk.laptop(do.create("c", "Cats"))
  title: Title = each("Cats|Dogs", "Bees | Wikipedia", "a|b|c", "Cats|", "|Cats", "|")
  desk.laptop(do.rename("a", title))
  expect desk.read("j") == "Journal: see [[{title}]]"

  desk.laptop(do.rewrite("j1", "do see [[{title}]]"))
  desk.laptop(do.insert("j", "j1", "j2", "[[{title}]] [[{title}|them]]"))
  desk.laptop(do.rename("a", "Apis"))
  expect desk.read("j") == "Journal: do see [[Apis]] / [[Apis]] [[Apis|them]]"
}

test "an offline link to a title with a bar finds its note, whoever has renamed that since" {
  var desk = desk_with_link()
  desk.tablet(do.create("w", "Bees|Wasps"))
  if each(true, false) { desk.sync_tablet() }
  rename = do.rename("w", "Both")
  if each(true, false) { desk.laptop(rename) } else { desk.tablet(rename) }
  desk.tablet(do.rewrite("j1", "[[Bees]] [[bees|wasps]]"))
  expect desk.read("j") == "Journal: [[Bees]] [[Both]]"
}

test "a label isn't taken for a title that its writer hadn't seen, or had seen given up" {
  var desk = desk_with_link()
  desk.laptop(do.create("w", "Bees|Wasps"))
  desk.tablet(do.rewrite("j1", "[[Bees|wasps]]"))
  desk.laptop(each(do.rename("w", "Both"), do.delete("w", []), do.merge("w", "j")))
  desk.laptop(do.insert("j", "j1", "j2", "[[Bees|Wasps]]"))
  desk.laptop(do.rename("a", "Apis"))
  expect desk.read("j") == "Journal: [[Apis|wasps]] / [[Apis|Wasps]]"
}

test "a labeled link carries its note's id for as long as it would read as another's title" {
  var desk = desk_with_link()
  label = each("Guêpes", "GUE\u{302}PES \u{a0}")
  desk.laptop(do.rewrite("j1", "[[Bees|{label}]]"))
  desk.laptop(do.create("e", "Embedder", ["![[#j1]]"]))
  desk.laptop(do.create("w", "Bees|Guêpes"))
  pinned = "[[Bees#note:a|{label}]]"
  expect desk.read("j") == "Journal: {pinned}" and desk.last_texts_sent() == ["e", "j", "w"]

  desk.laptop(do.insert("j", "j1", "j2", pinned))
  desk.laptop(do.rewrite("j2", "{pinned} [[Bees|Guêpes]]"))
  expect desk.read("j") == "Journal: {pinned} / {pinned} [[Bees|Guêpes]]"

  desk.laptop(do.remove("j2"))
  desk.laptop(each(do.rename("w", "Both"), do.delete("w", [])))
  expect desk.read("j") == "Journal: [[Bees|{label}]]" and desk.last_texts_sent() == ["e", "j", "w"]
}

test "a paragraph's labeled link doesn't switch when its own device gives that title offline" {
  var desk = desk_with_link()
  desk.tablet(do.rewrite("j1", "[[Bees|Wasps]]"))
  if each(true, false) { desk.sync_tablet() }
  desk.tablet(do.create("w", "Bees|Wasps"))
  desk.tablet(do.insert("j", "j1", "j2", "[[Bees|Wasps]] [[Bees |Wasps]]"))
  for _ in 0..2 {
    desk.tablet(do.rewrite("j1", "[[Bees|Wasps]]!"))
    desk.tablet(do.rewrite("j2", "[[Bees|Wasps]] [[Bees |Wasps]]!"))
  }

  desk.laptop(do.rename("w", "Both"))
  expect desk.read("j") == "Journal: [[Bees|Wasps]]! / [[Both]] [[Bees|Wasps]]!"
}

test "a labeled link doesn't switch to a title that's given offline, even beside a link to that" {
  var desk = desk_with_link()
  desk.tablet(do.rewrite("j1", "[[Bees|Wasps]]"))
  desk.tablet(do.create("w", "Bees|Wasps"))
  for _ in 0..2 {
    desk.tablet(do.rewrite("j1", "[[Bees|Wasps]] [[Bees|Wasps|both]]"))
  }

  desk.laptop(do.rename("w", "Both"))
  expect desk.read("j") == "Journal: [[Bees|Wasps]] [[Both|both]]"
}

test "a title that's given offline isn't taken for a label that has a space in front" {
  var desk = desk_with_link()
  desk.tablet(do.rewrite("j1", "[[Bees| Wasps]]"))
  if each(true, false) { desk.sync_tablet() }
  desk.tablet(do.create("w", "Bees|Wasps"))
  desk.tablet(do.rewrite("j1", "[[Bees| Wasps]] [[Bees|Wasps]]"))
  desk.laptop(do.rename("w", "Both"))
  expect desk.read("j") == "Journal: [[Bees| Wasps]] [[Both]]"
}

test "a paragraph keeps a title that it showed, even on a link that the server gave an id" {
  var desk = desk_with_link()
  desk.laptop(do.rewrite("j1", "[[Bees|Wasps]]"))
  if each(true, false) { desk.laptop(do.create("w", "Bees|Wasps")) }
  desk.sync_tablet()
  desk.tablet(do.rename("a", "Apis"))
  desk.tablet(do.create("b", "Bees"))
  desk.tablet(do.rewrite("j1", "[[Bees]] [[Bees|them]]"))
  expect desk.read("j") == "Journal: [[Apis]] [[Apis|them]]"
}

test "a web page's title is read whole, while it's missing and once it has been given up" {
  var desk = Desk.new()
  desk.laptop(do.create("l", "Log", ["[[Waggle dance | Nature]]"]))
  expect desk.read("l") == "Log: [[Waggle dance | Nature#missing:~1]]"

  desk.laptop(do.create("n", "Waggle dance | Nature"))
  expect desk.read("l") == "Log: [[Waggle dance | Nature]]"

  desk.laptop(do.rename("n", "Riley 2005"))
  desk.laptop(do.create("w", "Waggle dance"))
  desk.laptop(do.create("r", "Reading", ["[[Waggle dance | Nature]] [[Waggle dance | a review]]"]))
  desk.laptop(do.rename("w", "Dances"))
  expect desk.read("l") == "Log: [[Riley 2005]]"
  expect desk.read("r") == "Reading: [[Riley 2005]] [[Dances| a review]]"
}

// What has become of a title, as far as the tablet can know.
table Fate | leads_to_note: Bool {
  unused   | false
  awaited  | false
  unseen   | false
  live     | true
  renamed  | true
  deleted  | true
  offline  | true
}

test "brackets with a space before the bar have a label only if just their first part has a note" {
  (whole, part) = (each(Fate.all), each(Fate.all))
  titles: List<(NoteId, Title, Fate)> = [("w", "Bees | Wiki", whole), ("p", "Bees", part)]
  var desk = Desk.new()
  for (id, title, fate) in titles {
    if fate is :awaited {
      desk.laptop(do.create(id, "Log", ["[[{title}#missing:~99]]"]))
    }

    if fate is :live | :renamed | :deleted { desk.laptop(do.create(id, title)) }
    if fate is :renamed { desk.laptop(do.rename(id, "Other")) }
    if fate is :deleted { desk.laptop(do.delete(id, [])) }
  }

  desk.sync_tablet()
  for (id, title, fate) in titles {
    if fate is :unseen { desk.laptop(do.create(id, title)) }
    if fate is :offline { desk.tablet(do.create(id, title)) }
  }

  desk.tablet(do.create("t", "Tablet", ["[[bees | Wiki]]"]))
  if whole.leads_to_note {
    expect desk.links_in("t1") == [("w", none)]
  } else if part.leads_to_note {
    expect desk.links_in("t1") == [("p", " Wiki")]
  } else {
    expect desk.read("t").lower_ascii().starts_with("tablet: [[bees | wiki#missing:~")
  }

  // Once it's saved, the link keeps its meaning, whichever title the tablet goes on to use.
  saved = desk.links_in("t1")
  desk.tablet(do.create("n", each("Bees", "Bees | Wiki")))
  desk.tablet(do.rewrite("t1", "see [[bees | Wiki]]"))
  expect desk.links_in("t1") == saved
}

test "a title with a spaced bar isn't taken for the labeled link that its paragraph has" {
  var desk = desk_with_link()
  is_synced = each(true, false)
  labeled = if is_synced { "[[Bees| Wiki]]" } else { "[[Bees|Wiki]]" }
  desk.tablet(do.rewrite("j1", labeled))
  if is_synced { desk.sync_tablet() }
  desk.tablet(do.create("w", "Bees | Wiki"))
  desk.tablet(do.rewrite("j1", "{labeled} [[Bees | Wiki]]"))
  desk.laptop(do.rename("w", "Page"))
  expect desk.read("j") == "Journal: {labeled} [[Page]]"
}

test "a bar begins a label if it has no space before it, or the brackets can't be a title" {
  var desk = Desk.new()
  (gap, label) = each(("", " Wiki"), ("\u{a0}", "Wiki"), (" ", " no. #3"), (" ", "x".repeat(200)))
  desk.laptop(do.create("l", "Log", ["[[Elk{gap}|{label}]]"]))
  expect desk.read("l") == "Log: [[Elk#missing:~1|{label}]]"
}

table BarTitle | title: Title {
  plain        | "A"
  barred       | "a|B"
  spaced       | "A| b"
  page         | "A | b"
  open         | "A|"
  twice        | "A|b|b"
  numbered     | "A|b (2)"
}

fn Desk.links_in(self, id: ParagraphId) -> List<(NoteId, Label?)> {
  @state.collection.paragraph(id).pieces().filter_map(piece => {
    if piece is :link(link) { (link.note, link.label) } else { none }
  })
}

test "whatever the titles, a link that's copied as it was sent keeps its note and its label" (
  titles: [BarTitle; 4],
) {
  var desk = Desk.new(), text = ""
  for i, each_title in titles {
    desk.laptop(do.create(NoteId("n{i}"), each_title.title))
    for ending in ["", "|b", "|B ", "| b", "| ", "|b (2)"] { text.add("[[#note:n{i}{ending}]]") }
  }

  desk.laptop(do.create("l", "Log", [text]))
  received = desk.read("l")
  desk.sync_tablet()
  for i in 0..4 { desk.laptop(do.rename(NoteId("n{i}"), titles[3 - i].title)) }
  desk.tablet(do.create("c", "Copy", [received]))
  expect desk.links_in("c1") == desk.links_in("l1") and desk.links_in("c1").size == 24
}
