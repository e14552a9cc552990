import ./helpers as do { Desk, desk_with_link }
import ./names { NoteId, ParagraphId }

test "a link keeps its note when that's given a title with a bar, and the text is sent back" {
  var desk = desk_with_link()
  desk.laptop(do.create("c", "Cats"))
  title: Title = each("Cats|Dogs", "Bees | Wikipedia", "a|b|c", "Cats|", "|Cats", "|")
  desk.laptop(do.rename("a", title))
  expect desk.read("j") == "Journal: see [[{title}]]"

  desk.laptop(do.rewrite("j1", "do see [[{title}]]"))
  desk.laptop(do.insert("j", "j1", "j2", "[[{title}]] [[{title}|them]]"))
  desk.laptop(do.rename("a", "Apis"))
  expect desk.read("j") == "Journal: do see [[Apis]] / [[Apis]] [[Apis|them]]"
}

test "an offline link to a title with a bar finds its note, whoever has renamed that since" {
  var desk = desk_with_link()
  desk.tablet(do.create("w", "Bees|Wasps"))
  if each(true, false) { desk.sync_tablet() }
  rename = do.rename("w", "Both")
  if each(true, false) { desk.laptop(rename) } else { desk.tablet(rename) }
  desk.tablet(do.rewrite("j1", "[[Bees]] [[bees|wasps]]"))
  expect desk.read("j") == "Journal: [[Bees]] [[Both]]"
}

test "a label isn't taken for a title that its writer hadn't seen, or had seen given up" {
  var desk = desk_with_link()
  desk.laptop(do.create("w", "Bees|Wasps"))
  desk.tablet(do.rewrite("j1", "[[Bees|wasps]]"))
  desk.laptop(each(do.rename("w", "Both"), do.delete("w", []), do.merge("w", "j")))
  desk.laptop(do.insert("j", "j1", "j2", "[[Bees|Wasps]]"))
  desk.laptop(do.rename("a", "Apis"))
  expect desk.read("j") == "Journal: [[Apis|wasps]] / [[Apis|Wasps]]"
}

test "a labeled link carries its note's id for as long as it would read as another's title" {
  var desk = desk_with_link()
  label = each("Guêpes", "GUE\u{302}PES \u{a0}")
  desk.laptop(do.rewrite("j1", "[[Bees|{label}]]"))
  desk.laptop(do.create("e", "Embedder", ["![[#j1]]"]))
  desk.laptop(do.create("w", "Bees|Guêpes"))
  pinned = "[[Bees#note:a|{label}]]"
  expect desk.read("j") == "Journal: {pinned}" and desk.last_texts_sent() == ["e", "j", "w"]

  desk.laptop(do.insert("j", "j1", "j2", pinned))
  desk.laptop(do.rewrite("j2", "{pinned} [[Bees|Guêpes]]"))
  expect desk.read("j") == "Journal: {pinned} / {pinned} [[Bees|Guêpes]]"

  desk.laptop(do.remove("j2"))
  desk.laptop(each(do.rename("w", "Both"), do.delete("w", [])))
  expect desk.read("j") == "Journal: [[Bees|{label}]]" and desk.last_texts_sent() == ["e", "j", "w"]
}

test "a paragraph's labeled link doesn't switch when its own device gives that title offline" {
  var desk = desk_with_link()
  desk.tablet(do.rewrite("j1", "[[Bees|Wasps]]"))
  if each(true, false) { desk.sync_tablet() }
  desk.tablet(do.create("w", "Bees|Wasps"))
  desk.tablet(do.insert("j", "j1", "j2", "[[Bees|Wasps]] [[Bees |Wasps]]"))
  for _ in 0..2 {
    desk.tablet(do.rewrite("j1", "[[Bees|Wasps]]!"))
    desk.tablet(do.rewrite("j2", "[[Bees|Wasps]] [[Bees |Wasps]]!"))
  }

  desk.laptop(do.rename("w", "Both"))
  expect desk.read("j") == "Journal: [[Bees|Wasps]]! / [[Both]] [[Bees|Wasps]]!"
}

test "a labeled link doesn't switch to a title that's given offline, even beside a link to that" {
  var desk = desk_with_link()
  desk.tablet(do.rewrite("j1", "[[Bees|Wasps]]"))
  desk.tablet(do.create("w", "Bees|Wasps"))
  for _ in 0..2 {
    desk.tablet(do.rewrite("j1", "[[Bees|Wasps]] [[Bees|Wasps|both]]"))
  }

  desk.laptop(do.rename("w", "Both"))
  expect desk.read("j") == "Journal: [[Bees|Wasps]] [[Both|both]]"
}

test "a title that's given offline isn't taken for a label that has a space in front" {
  var desk = desk_with_link()
  desk.tablet(do.rewrite("j1", "[[Bees| Wasps]]"))
  if each(true, false) { desk.sync_tablet() }
  desk.tablet(do.create("w", "Bees|Wasps"))
  desk.tablet(do.rewrite("j1", "[[Bees| Wasps]] [[Bees|Wasps]]"))
  desk.laptop(do.rename("w", "Both"))
  expect desk.read("j") == "Journal: [[Bees| Wasps]] [[Both]]"
}

test "a paragraph keeps a title that it showed, even on a link that the server gave an id" {
  var desk = desk_with_link()
  desk.laptop(do.rewrite("j1", "[[Bees|Wasps]]"))
  if each(true, false) { desk.laptop(do.create("w", "Bees|Wasps")) }
  desk.sync_tablet()
  desk.tablet(do.rename("a", "Apis"))
  desk.tablet(do.create("b", "Bees"))
  desk.tablet(do.rewrite("j1", "[[Bees]] [[Bees|them]]"))
  expect desk.read("j") == "Journal: [[Apis]] [[Apis|them]]"
}

test "a web page's title is read whole, while it's missing and once it has been given up" {
  var desk = Desk.new()
  desk.laptop(do.create("l", "Log", ["[[Waggle dance | Nature]]"]))
  expect desk.read("l") == "Log: [[Waggle dance | Nature#missing:~1]]"

  desk.laptop(do.create("n", "Waggle dance | Nature"))
  expect desk.read("l") == "Log: [[Waggle dance | Nature]]"

  desk.laptop(do.rename("n", "Riley 2005"))
  desk.laptop(do.create("w", "Waggle dance"))
  desk.laptop(do.create("r", "Reading", ["[[Waggle dance | Nature]] [[Waggle dance | a review]]"]))
  desk.laptop(do.rename("w", "Dances"))
  expect desk.read("l") == "Log: [[Riley 2005]]"
  expect desk.read("r") == "Reading: [[Riley 2005]] [[Dances| a review]]"
}

// What has become of a title, as far as the tablet can know.
table Fate | leads_to_note: Bool {
  unused   | false
  awaited  | false
  unseen   | false
  live     | true
  renamed  | true
  deleted  | true
  offline  | true
}

test "brackets with a space before the bar have a label only if just their first part has a note" {
  (whole, part) = (each(Fate.all), each(Fate.all))
  titles: List<(NoteId, Title, Fate)> = [("w", "Bees | Wiki", whole), ("p", "Bees", part)]
  var desk = Desk.new()
  for (id, title, fate) in titles {
    if fate is :awaited {
      desk.laptop(do.create(id, "Log", ["[[{title}#missing:~99]]"]))
    }

    if fate is :live | :renamed | :deleted { desk.laptop(do.create(id, title)) }
    if fate is :renamed { desk.laptop(do.rename(id, "Other")) }
    if fate is :deleted { desk.laptop(do.delete(id, [])) }
  }

  desk.sync_tablet()
  for (id, title, fate) in titles {
    if fate is :unseen { desk.laptop(do.create(id, title)) }
    if fate is :offline { desk.tablet(do.create(id, title)) }
  }

  desk.tablet(do.create("t", "Tablet", ["[[bees | Wiki]]"]))
  if whole.leads_to_note {
    expect desk.links_in("t1") == [("w", none)]
  } else if part.leads_to_note {
    expect desk.links_in("t1") == [("p", " Wiki")]
  } else {
    expect desk.read("t").lower_ascii().starts_with("tablet: [[bees | wiki#missing:~")
  }

  // Once it's saved, the link keeps its meaning, whichever title the tablet goes on to use.
  saved = desk.links_in("t1")
  desk.tablet(do.create("n", each("Bees", "Bees | Wiki")))
  desk.tablet(do.rewrite("t1", "see [[bees | Wiki]]"))
  expect desk.links_in("t1") == saved
}

test "a title with a spaced bar isn't taken for the labeled link that its paragraph has" {
  var desk = desk_with_link()
  is_synced = each(true, false)
  labeled = if is_synced { "[[Bees| Wiki]]" } else { "[[Bees|Wiki]]" }
  desk.tablet(do.rewrite("j1", labeled))
  if is_synced { desk.sync_tablet() }
  desk.tablet(do.create("w", "Bees | Wiki"))
  desk.tablet(do.rewrite("j1", "{labeled} [[Bees | Wiki]]"))
  desk.laptop(do.rename("w", "Page"))
  expect desk.read("j") == "Journal: {labeled} [[Page]]"
}

test "a bar begins a label if it has no space before it, or the brackets can't be a title" {
  var desk = Desk.new()
  (gap, label) = each(("", " Wiki"), ("\u{a0}", "Wiki"), (" ", " no. #3"), (" ", "x".repeat(200)))
  desk.laptop(do.create("l", "Log", ["[[Elk{gap}|{label}]]"]))
  expect desk.read("l") == "Log: [[Elk#missing:~1|{label}]]"
}

table BarTitle | title: Title {
  plain        | "A"
  barred       | "a|B"
  spaced       | "A| b"
  page         | "A | b"
  open         | "A|"
  twice        | "A|b|b"
  numbered     | "A|b (2)"
}

fn Desk.links_in(self, id: ParagraphId) -> List<(NoteId, Label?)> {
  @state.collection.paragraph(id).pieces().filter_map(piece => {
    if piece is :link(link) { (link.note, link.label) } else { none }
  })
}

test "whatever the titles, a link that's copied as it was sent keeps its note and its label" (
  titles: [BarTitle; 4],
) {
  var desk = Desk.new(), text = ""
  for i, each_title in titles {
    desk.laptop(do.create(NoteId("n{i}"), each_title.title))
    for ending in ["", "|b", "|B ", "| b", "| ", "|b (2)"] { text.add("[[#note:n{i}{ending}]]") }
  }

  desk.laptop(do.create("l", "Log", [text]))
  received = desk.read("l")
  desk.sync_tablet()
  for i in 0..4 { desk.laptop(do.rename(NoteId("n{i}"), titles[3 - i].title)) }
  desk.tablet(do.create("c", "Copy", [received]))
  expect desk.links_in("c1") == desk.links_in("l1") and desk.links_in("c1").size == 24
}
