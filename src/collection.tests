// These tests break each rule on purpose, which no edit does.

fn author_at(revision: Revision) -> Author {
  Author { stamp: Stamp { device: "laptop", revision }, seen: 0 }
}

// "a" has been merged into "b", which holds "p" and "q". "c" holds "r", and "d" has been deleted.
fn is_allowed(change: fn(edit Collection)) -> Bool {
  author = author_at(1)
  var before = Collection.new()
  before.add_note(author, "a", "Bees")
  before.add_note(author, "b", "Insects")
  before.add_note(author, "c", "Ants")
  before.add_note(author, "d", "Wasps")
  before.add_paragraphs(author, ["p", "q"], :start_of("b"))
  before.add_paragraphs(author, ["r"], :start_of("c"))
  before.add_paragraphs(author, ["s"], :start_of("d"))
  before.rewrite(author, "p", [[:link(Link { note: "c" })]])
  before.rewrite(author_at(2), "p", [[:words("text")]])
  before.merge(author, "a", "b")
  before.delete(author, "d", ["s"])

  var after = copy before, tx = saved_state.fake_tx("", Moment.epoch())
  change(edit after)
  after.guard_rules(before, edit tx)
  tx.broken_rule is none
}

test "a naming, a past heading, a past link and a merge can't be undone" {
  expect is_allowed(after => after.update_note("c", note => note.status = :deleted))
  expect not is_allowed(after => after.update_note("a", note => note.status = :live))
  expect not is_allowed(after => after.namings.remove(("bees", 1)))
  expect not is_allowed(after => after.past_headings.remove(("a", 1)))
  expect not is_allowed(after => after.past_links.remove(("p", 2, 1)))
}

fn may_list(id: NoteId, paragraphs: List<ParagraphId>) -> Bool {
  is_allowed(after => after.update_note(id, note => note.paragraphs = paragraphs))
}

test "a note can't drop or repeat a paragraph, or list one that isn't its own" {
  expect may_list("b", ["q", "p"])
  expect not may_list("b", ["p"])
  expect not may_list("b", ["p", "q", "p"])
  expect not may_list("b", ["p", "q", "r"])
  expect not may_list("b", ["p", "q", "unknown"])
}

test "a paragraph can't come, go or move without its note's list" {
  expect not is_allowed(after => after.paragraphs.insert("new", Paragraph.new("b")))
  expect not is_allowed(after => after.paragraphs.remove("q"))
  expect not is_allowed(after => after.notes.remove("c"))
  expect not is_allowed(after => {
    after.update_paragraph("p", paragraph => paragraph.note = "c")
    if each(true, false) {
      after.update_note("b", note => note.paragraphs = ["q"])
    } else {
      after.update_note("c", note => note.paragraphs.push("p"))
    }
  })
}

test "text can't be left in a note that has gone" {
  status = each(Status.deleted, :merged("c"))
  expect not is_allowed(after => after.update_note("b", note => note.status = status))
  expect not is_allowed(after => {
    after.update_paragraph("s", paragraph => paragraph.rewrite(author_at(3), [[]]))
  })
}

test "a device is shown the links in all the versions that one edit wrote" {
  var collection = Collection.new()
  collection.add_note(author_at(1), "a", "Bees")
  collection.add_note(author_at(2), "b", "Ants")
  collection.add_paragraphs(author_at(2), ["p"], :start_of("a"))
  (bees, ants) = (Link { note: "a", typed: "bees" }, Link { note: "b", typed: "ants" })
  collection.rewrite(author_at(3), "p", [[:link(bees)], [:link(ants)]])
  if each(true, false) {
    collection.remove(Author { stamp: Stamp { device: "phone", revision: 4 }, seen: 3 }, "p")
  }

  reader = each(author_at(5), Author { stamp: Stamp { device: "tablet", revision: 5 }, seen: 3 })
  shown = collection.links_shown_to(reader, "p").notes_by_title()
  expect shown.size == 2 and shown.get("bees") == "a" and shown.get("ants") == "b"
}
