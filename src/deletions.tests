// A note is deleted while another device writes in it, or takes text out of it.
import random
import ./helpers as do { Desk, desk_with_bees }
import ./names { NoteId, ParagraphId }
import ./stamps { Device, Revision }

test "deleting a note spares what the device hadn't seen in it" {
  var desk = desk_with_bees()
  desk.laptop(do.insert("a", "a2", "new", "three"))
  desk.laptop(do.split(["a2"], "b", "Hives"))
  desk.tablet(do.delete("a", ["a1", "a2"]))
  expect [desk.read("a"), desk.read("b")] == ["Bees: three", "Hives: two"]
}

test "writing in a deleted note brings it back" {
  var desk = desk_with_bees()
  desk.tablet(do.create("t", "Tablet", ["mine"]))
  desk.laptop(do.delete("a", ["a1", "a2"]))
  expect desk.read("a") == "gone"

  desk.laptop(do.create("b", "Bees"))
  desk.tablet(match each(0..4) {
    0 => do.rewrite("a1", "mine")
    1 => do.insert("a", none, "new", "mine")
    2 => do.move(["t1"], "a", none)
    else => do.merge("t", "a")
  })

  expect desk.read("a") == "Bees (2): mine"
}

test "a note that's brought back has the title that its writer gave it" {
  var desk = desk_with_bees()
  desk.laptop(do.delete("a", ["a1", "a2"]))
  desk.tablet(do.rename("a", "Apis"))
  expect desk.read("a") == "gone"

  desk.tablet(do.rewrite("a1", "mine"))
  expect desk.read("a") == "Apis: mine"
}

// Both devices have also seen a note that embeds Bees' second paragraph.
fn desk_with_log() -> Desk {
  var desk = desk_with_bees()
  desk.laptop(do.create("l", "Log", ["![[Bees#a2]]"]))
  desk.sync_tablet()
  desk
}

test "a split brings back a deleted paragraph, unless its device had seen the deletion" {
  var desk = desk_with_log()
  desk.laptop(do.delete("a", ["a1", "a2"]))
  has_seen = each(false, true)
  if has_seen { desk.sync_tablet() }
  desk.tablet(do.split(["a2"], "s", "Stings"))
  expect desk.read("a") == "gone"
  if has_seen {
    expect desk.read("s") == "Stings: "
  } else {
    expect [desk.read("s"), desk.read("l")] == ["Stings: two", "Log: ![[Stings#a2]]"]
    expect desk.shown("l") == ["two"]
  }
}

test "a merge brings back a deleted note, but not what had been removed from it" {
  var desk = desk_with_log()
  desk.laptop(do.remove("a1"))
  desk.laptop(do.delete("a", ["a2"]))
  desk.tablet(do.merge("a", "l"))
  expect desk.read("l") == "Log: ![[Log#a2]] / two"
  expect desk.shown("l") == ["two"]
}

test "a second merge brings back no deleted text, but a split after it does" {
  var desk = Desk.new()
  desk.laptop(do.create("i", "Inbox", ["idea"]))
  desk.laptop(do.create("b", "Bees"))
  desk.laptop(do.create("t", "Taxes"))
  desk.sync_tablet()
  desk.laptop(do.merge("i", "b"))
  desk.laptop(do.delete("b", ["i1"]))
  desk.tablet(do.merge("i", "t"))
  expect [desk.read("i"), desk.read("b"), desk.read("t")] == ["gone", "gone", "Taxes: "]

  desk.tablet(do.split(["i1"], "k", "Keep"))
  expect desk.read("k") == "Keep: idea"
  expect desk.trash().map(it => (it.note, it.merged_into)) == [("b", none), ("i", "b")]
}

// This falls short of the rule for text that's taken out of a note, as README.md's Limits say.
test "text whose new note is merged back and deleted can be had from the trash" {
  var start = Desk.new()
  start.laptop(do.create("b", "Bees", ["dance"]))
  start.laptop(do.create("i", "Inbox", ["idea"]))
  tidying = [do.merge("b", "i"), do.delete("i", ["i1", "b1"])]
  rescue = each(do.move(["i1"], "b", none), do.merge("i", "b"))
  var outcomes = start.every_crossing(tidying, [rescue])
  for edit desk in outcomes {
    if desk.trash().first_where(it => it.merged_into is none) is some(deleted) {
      desk.laptop(do.revert(deleted.note, deleted.revision))
    }

    expect [desk.texts_of("i1"), desk.texts_of("b1")] == [["idea"], ["dance"]]
  }
}

test "a device that has deleted the note itself brings nothing back, even if it wasn't the first" {
  var desk = desk_with_bees()
  if each(true, false) { desk.laptop(do.delete("a", ["a1", "a2"])) }
  desk.tablet(do.delete("a", ["a1", "a2"]))
  desk.tablet(do.split(["a2"], "s", "Stings"))
  expect desk.read("s") == "Stings: "

  desk.submit("phone", 1, do.split(["a2"], "h", "Hives"))
  expect desk.read("h") == "Hives: two"
}

test "text that the deleting device went on to replace doesn't come back" {
  var desk = desk_with_bees()
  desk.laptop(do.delete("a", ["a1", "a2"]))
  desk.laptop(do.remove("a1"))
  desk.laptop(do.rewrite("a2", "new"))
  desk.tablet(do.split(["a1", "a2"], "s", "Stings"))
  expect desk.read("s") == "Stings: new"
}

test "text that has come back isn't replaced by a device that synced while it was deleted" {
  var desk = desk_with_bees()
  desk.laptop(do.rewrite("a2", "laptop's"))
  desk.laptop(do.delete("a", ["a1", "a2"]))
  desk.submit("phone", 1, do.rewrite("a2", "phone's draft"))
  seen = desk.state.revision
  desk.tablet(do.split(["a2"], "s", "Stings"))
  desk.submit("phone", seen, do.rewrite("a2", "phone's"))
  expect desk.read("s") == "Stings: laptop's | phone's"

  desk.submit("laptop", seen, do.remove("a2"))
  expect desk.read("s") == "Stings: phone's"
}

test "however often text is deleted and comes back, only a device that has shown it can take it" (
  seed: u64,
) {
  set_time_limit(120s)
  var rng = random.new(seed), desk = desk_with_bees()
  var seen = [0; 3], has_shown = List.filled(3, Set<Text>())
  for step in 0..60 {
    device = rng.below(3)
    before = desk.texts_of("a1")
    if rng.below(3) == 0 {
      seen[device] = desk.state.revision
      has_shown[device].extend(before)
    }

    text = "w{step}"
    has_shown[device].add(text)
    desk.submit(Device("device-{device}"), seen[device], match rng.below(7) {
      0 | 1 => do.delete(desk.state.collection.paragraph("a1").note, ["a1"])
      2 | 3 => do.split(["a1"], NoteId(text), "Part")
      4 | 5 => do.rewrite("a1", text)
      else => do.remove("a1")
    })

    after = desk.texts_of("a1")
    expect before.all(it => after.has(it) or has_shown[device].has(it))
  }
}

type Writer = tablet | phone
type Touch = rewrite | remove | insert_after
data Retouch { writer: Writer, touch: Touch, is_first: Bool, is_behind: Bool }

fn Desk.retouch(edit self, retouch: Retouch, seen: Revision, word: Str) {
  id: ParagraphId = if retouch.is_first { "a1" } else { "a2" }
  text = "{word} [[#note:l]] ![[#l1]]"
  @submit(
    Device(retouch.writer.name),
    if retouch.is_behind { 0 } else { seen },
    match retouch.touch {
      :rewrite => do.rewrite(id, text)
      :remove => do.remove(id)
      :insert_after => do.insert("a", id, ParagraphId(word), text)
    },
  )
}

test "the notes are the same whether a deletion arrives before or after a split, move or merge" (
  earlier: [Retouch?; 3],
  crossing: [Retouch?; 3],
) {
  set_time_limit(120s)
  var start = desk_with_log()
  for i, step in earlier {
    if step is some(retouch) { start.retouch(retouch, start.state.revision, "earlier{i}") }
  }

  seen = start.state.revision
  shown = start.state.collection.note("a").paragraphs
    .filter(id => not start.state.collection.is_removed(id))
  carry = each(
    do.split(["a2"], "new", "Stings"),
    do.move(["a2", "a1"], "l", "l1"),
    do.move(["a2"], "a", none),
    do.merge("a", "l"),
  )
  outcomes = [true, false].map(is_deletion_first => {
    var desk = copy start
    if is_deletion_first { desk.submit("laptop", seen, do.delete("a", shown)) }
    for i, step in crossing {
      if step is some(retouch) { desk.retouch(retouch, seen, "crossing{i}") }
    }

    desk.submit("tablet", seen, carry)
    if not is_deletion_first { desk.submit("laptop", seen, do.delete("a", shown)) }
    desk.state.collection.notes.all().keys().map(id => (desk.read(id), desk.shown(id)))
  })

  // Writing in the deleted note brings that back too, and it stays when its text is moved out.
  var expected = copy outcomes[1]
  was_revived = crossing.any(step => step is some(retouch) and retouch.touch is not :remove)
  if was_revived and carry is not :merge(_) and expected[0].0 == "gone" { expected[0].0 = "Bees: " }
  expect outcomes[0] == expected
}
