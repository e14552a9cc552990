import random
import ./helpers as do { Desk }
import ./stamps { Device, Revision }

// Both devices have seen this note.
fn desk_with_bees() -> Desk {
  var desk = Desk.new()
  desk.laptop(do.create("a", "Bees", ["one", "two"]))
  desk.sync_tablet()
  desk
}

test "a title that's in use gets a number" {
  var desk = desk_with_bees()
  desk.tablet(do.create("b", "bees"))
  desk.laptop(do.create("c", "Bees"))
  expect desk.read("b") == "bees (2): "
  expect desk.read("c") == "Bees (3): "
}

test "conflicting rewrites are both kept, until a device that has seen both rewrites them" {
  var desk = desk_with_bees()
  desk.laptop(do.rewrite("a1", "laptop's"))
  desk.tablet(do.rewrite("a1", "tablet's draft"))
  desk.tablet(do.rewrite("a1", "tablet's"))
  expect desk.read("a") == "Bees: laptop's | tablet's / two"

  desk.laptop(do.rewrite("a1", "agreed"))
  expect desk.read("a") == "Bees: agreed / two"
}

test "identical rewrites are shown once" {
  var desk = desk_with_bees()
  desk.laptop(do.rewrite("a1", "same"))
  desk.tablet(do.rewrite("a1", "same"))
  expect desk.read("a") == "Bees: same / two"
}

test "a rewrite outlives a removal that hadn't seen it, whichever arrives first" {
  var desk = desk_with_bees()
  desk.laptop(do.remove("a1"))
  desk.laptop(do.rewrite("a2", "laptop's"))
  expect desk.read("a") == "Bees: laptop's"

  desk.tablet(do.rewrite("a1", "tablet's"))
  desk.tablet(do.remove("a2"))
  expect desk.read("a") == "Bees: tablet's / laptop's"
}

test "a new paragraph goes after its neighbor, even one that has been removed" {
  var desk = desk_with_bees()
  desk.laptop(do.remove("a1"))
  desk.laptop(do.insert("a", none, "top", "first"))
  desk.tablet(do.insert("a", "a1", "new", "between"))
  expect desk.read("a") == "Bees: first / between / two"
}

test "offline edits follow their paragraphs through a split" {
  var desk = desk_with_bees()
  desk.laptop(do.split(["a2"], "b", "Hives"))
  desk.tablet(do.rewrite("a2", "second"))
  desk.tablet(do.insert("a", "a2", "new", "third"))
  expect desk.read("a") == "Bees: one"
  expect desk.read("b") == "Hives: second / third"
}

test "a paragraph that two devices split off goes with the later split" {
  var desk = desk_with_bees()
  desk.laptop(do.split(["a1", "a2"], "b", "Hives"))
  desk.tablet(do.split(["a2"], "c", "Honey"))
  expect [desk.read("a"), desk.read("b"), desk.read("c")] == ["Bees: ", "Hives: one", "Honey: two"]
}

test "paragraphs can be put in another order" {
  var desk = desk_with_bees()
  desk.laptop(do.move(["a1"], "a", "a2"))
  expect desk.read("a") == "Bees: two / one"
  expect desk.laptop(do.move(["a1"], "a", "a1")) fails :repeated_paragraph
  expect desk.laptop(do.move(["a1", "a1"], "a", none)) fails :repeated_paragraph
  expect desk.laptop(do.move(["a3"], "a", none)) fails :unknown_paragraph
}

test "offline edits to a merged note go to the note that took it in" {
  var desk = desk_with_bees()
  desk.laptop(do.create("b", "Insects", ["ants"]))
  desk.laptop(do.merge("a", "b"))
  desk.tablet(do.rewrite("a2", "second"))
  desk.tablet(do.insert("a", none, "new", "top"))
  expect [desk.read("a"), desk.read("b")] == ["gone", "Insects: top / ants / one / second"]

  desk.tablet(do.rename("a", "Apis"))
  desk.tablet(do.delete("a", ["a1", "a2", "new"]))
  expect desk.read("b") == "Insects: top / ants / one / second"
}

test "two notes that are merged into each other become one" {
  var desk = desk_with_bees()
  desk.tablet(do.create("b", "Insects", ["ants"]))
  desk.laptop(do.merge("a", "b"))
  desk.tablet(do.merge("b", "a"))
  expect [desk.read("a"), desk.read("b")] == ["gone", "Insects: ants / one / two"]
}

test "a second merge of a note is confirmed, and changes no note" {
  var desk = desk_with_bees()
  desk.laptop(do.create("i", "Inbox", ["new"]))
  desk.laptop(do.create("t", "Taxes", ["due"]))
  desk.laptop(do.create("l", "Log", ["[[Inbox]] [[Bees]]"]))
  desk.sync_tablet()
  desk.laptop(do.merge("i", "a"))
  if each(false, true) { desk.sync_tablet() }
  desk.tablet(do.merge("i", "t"))
  expect [desk.read("a"), desk.read("t"), desk.read("l")]
    == ["Bees: one / two / new", "Taxes: due", "Log: [[Bees]] [[Bees]]"]
  expect desk.last_texts_sent().is_empty()
}

test "a second merge brings back no deleted text, but a split after it does" {
  var desk = Desk.new()
  desk.laptop(do.create("i", "Inbox", ["idea"]))
  desk.laptop(do.create("b", "Bees"))
  desk.laptop(do.create("t", "Taxes"))
  desk.sync_tablet()
  desk.laptop(do.merge("i", "b"))
  desk.laptop(do.delete("b", ["i1"]))
  desk.tablet(do.merge("i", "t"))
  expect [desk.read("i"), desk.read("b"), desk.read("t")] == ["gone", "gone", "Taxes: "]

  desk.tablet(do.split(["i1"], "k", "Keep"))
  expect desk.read("k") == "Keep: idea"
  expect desk.trash().map(it => (it.note, it.merged_into)) == [("b", none), ("i", "b")]
}

test "a merge of a note into itself is confirmed, and changes nothing" {
  var desk = Desk.new()
  desk.laptop(do.create("b", "Bees", ["dance"]))
  desk.laptop(do.create("l", "Log", ["[[Bees]]"]))
  desk.laptop(do.merge("b", "b"))
  expect desk.entries("b") == ["1 laptop create"] and desk.trash().is_empty()

  desk.laptop(do.rename("b", "Apis"))
  expect [desk.read("b"), desk.read("l")] == ["Apis: dance", "Log: [[Apis]]"]
}

test "deleting a note spares what the device hadn't seen in it" {
  var desk = desk_with_bees()
  desk.laptop(do.insert("a", "a2", "new", "three"))
  desk.laptop(do.split(["a2"], "b", "Hives"))
  desk.tablet(do.delete("a", ["a1", "a2"]))
  expect [desk.read("a"), desk.read("b")] == ["Bees: three", "Hives: two"]
}

test "writing in a deleted note brings it back" {
  var desk = desk_with_bees()
  desk.tablet(do.create("t", "Tablet", ["mine"]))
  desk.laptop(do.delete("a", ["a1", "a2"]))
  expect desk.read("a") == "gone"

  desk.laptop(do.create("b", "Bees"))
  desk.tablet(match each(0..4) {
    0 => do.rewrite("a1", "mine")
    1 => do.insert("a", none, "new", "mine")
    2 => do.move(["t1"], "a", none)
    else => do.merge("t", "a")
  })

  expect desk.read("a") == "Bees (2): mine"
}

test "a note that's brought back has the title that its writer gave it" {
  var desk = desk_with_bees()
  desk.laptop(do.delete("a", ["a1", "a2"]))
  desk.tablet(do.rename("a", "Apis"))
  expect desk.read("a") == "gone"

  desk.tablet(do.rewrite("a1", "mine"))
  expect desk.read("a") == "Apis: mine"
}

// Both devices have also seen a note that embeds Bees' second paragraph.
fn desk_with_log() -> Desk {
  var desk = desk_with_bees()
  desk.laptop(do.create("l", "Log", ["![[Bees#a2]]"]))
  desk.sync_tablet()
  desk
}

test "a split brings back a deleted paragraph, unless its device had seen the deletion" {
  var desk = desk_with_log()
  desk.laptop(do.delete("a", ["a1", "a2"]))
  has_seen = each(false, true)
  if has_seen { desk.sync_tablet() }
  desk.tablet(do.split(["a2"], "s", "Stings"))
  expect desk.read("a") == "gone"
  if has_seen {
    expect desk.read("s") == "Stings: "
  } else {
    expect [desk.read("s"), desk.read("l")] == ["Stings: two", "Log: ![[Stings#a2]]"]
    expect desk.shown("l") == ["two"]
  }
}

test "a merge brings back a deleted note, but not what had been removed from it" {
  var desk = desk_with_log()
  desk.laptop(do.remove("a1"))
  desk.laptop(do.delete("a", ["a2"]))
  desk.tablet(do.merge("a", "l"))
  expect desk.read("l") == "Log: ![[Log#a2]] / two"
  expect desk.shown("l") == ["two"]
}

test "a device that has deleted the note itself brings nothing back, even if it wasn't the first" {
  var desk = desk_with_bees()
  if each(true, false) { desk.laptop(do.delete("a", ["a1", "a2"])) }
  desk.tablet(do.delete("a", ["a1", "a2"]))
  desk.tablet(do.split(["a2"], "s", "Stings"))
  expect desk.read("s") == "Stings: "

  desk.submit("phone", 1, do.split(["a2"], "h", "Hives"))
  expect desk.read("h") == "Hives: two"
}

test "text that the deleting device went on to replace doesn't come back" {
  var desk = desk_with_bees()
  desk.laptop(do.delete("a", ["a1", "a2"]))
  desk.laptop(do.remove("a1"))
  desk.laptop(do.rewrite("a2", "new"))
  desk.tablet(do.split(["a1", "a2"], "s", "Stings"))
  expect desk.read("s") == "Stings: new"
}

test "text that has come back isn't replaced by a device that synced while it was deleted" {
  var desk = desk_with_bees()
  desk.laptop(do.rewrite("a2", "laptop's"))
  desk.laptop(do.delete("a", ["a1", "a2"]))
  desk.submit("phone", 1, do.rewrite("a2", "phone's draft"))
  seen = desk.state.revision
  desk.tablet(do.split(["a2"], "s", "Stings"))
  desk.submit("phone", seen, do.rewrite("a2", "phone's"))
  expect desk.read("s") == "Stings: laptop's | phone's"

  desk.submit("laptop", seen, do.remove("a2"))
  expect desk.read("s") == "Stings: phone's"
}

test "however often text is deleted and comes back, only a device that has shown it can take it" (
  seed: u64,
) {
  set_time_limit(120s)
  var rng = random.new(seed), desk = desk_with_bees()
  var seen = [0; 3], has_shown = List.filled(3, Set<Text>())
  for step in 0..60 {
    device = rng.below(3)
    before = desk.texts_of("a1")
    if rng.below(3) == 0 {
      seen[device] = desk.state.revision
      has_shown[device].extend(before)
    }

    text = "w{step}"
    has_shown[device].add(text)
    desk.submit(Device("device-{device}"), seen[device], match rng.below(7) {
      0 | 1 => do.delete(desk.state.collection.paragraph("a1").note, ["a1"])
      2 | 3 => do.split(["a1"], NoteId(text), "Part")
      4 | 5 => do.rewrite("a1", text)
      else => do.remove("a1")
    })

    after = desk.texts_of("a1")
    expect before.all(it => after.has(it) or has_shown[device].has(it))
  }
}

type Writer = tablet | phone
type Touch = rewrite | remove | insert_after
data Retouch { writer: Writer, touch: Touch, is_first: Bool, is_behind: Bool }

fn Desk.retouch(edit self, retouch: Retouch, seen: Revision, word: Str) {
  id: ParagraphId = if retouch.is_first { "a1" } else { "a2" }
  text = "{word} [[#note:l]] ![[#l1]]"
  @submit(
    Device(retouch.writer.name),
    if retouch.is_behind { 0 } else { seen },
    match retouch.touch {
      :rewrite => do.rewrite(id, text)
      :remove => do.remove(id)
      :insert_after => do.insert("a", id, ParagraphId(word), text)
    },
  )
}

test "the notes are the same whether a deletion arrives before or after a split, move or merge" (
  earlier: [Retouch?; 3],
  crossing: [Retouch?; 3],
) {
  set_time_limit(120s)
  var start = desk_with_log()
  for i, step in earlier {
    if step is some(retouch) { start.retouch(retouch, start.state.revision, "earlier{i}") }
  }

  seen = start.state.revision
  shown = start.state.collection.note("a").paragraphs
    .filter(id => not start.state.collection.is_removed(id))
  carry = each(
    do.split(["a2"], "new", "Stings"),
    do.move(["a2", "a1"], "l", "l1"),
    do.move(["a2"], "a", none),
    do.merge("a", "l"),
  )
  outcomes = [true, false].map(is_deletion_first => {
    var desk = copy start
    if is_deletion_first { desk.submit("laptop", seen, do.delete("a", shown)) }
    for i, step in crossing {
      if step is some(retouch) { desk.retouch(retouch, seen, "crossing{i}") }
    }

    desk.submit("tablet", seen, carry)
    if not is_deletion_first { desk.submit("laptop", seen, do.delete("a", shown)) }
    desk.state.collection.notes.all().keys().map(id => (desk.read(id), desk.shown(id)))
  })

  // Writing in the deleted note brings that back too, and it stays when its text is moved out.
  var expected = copy outcomes[1]
  was_revived = crossing.any(step => step is some(retouch) and retouch.touch is not :remove)
  if was_revived and carry is not :merge(_) and expected[0].0 == "gone" { expected[0].0 = "Bees: " }
  expect outcomes[0] == expected
}

// Both devices have seen these.
fn desk_with_scratch() -> Desk {
  var desk = Desk.new()
  desk.laptop(do.create("s", "Scratch", ["my proof"]))
  desk.laptop(do.create("k", "Keep", ["intro", "junk"]))
  desk.sync_tablet()
  desk
}

test "a paragraph that's moved to safety doesn't follow its neighbor back into a deleted note" {
  tidying = [do.move(["k2"], "s", none), do.delete("s", ["k2", "s1"])]
  for desk in desk_with_scratch().every_crossing(tidying, [do.move(["s1"], "k", "k2")]) {
    expect [desk.read("s"), desk.read("k")] == ["gone", "Keep: intro / my proof"]
  }
}

test "a moved paragraph follows its neighbor into a note that it isn't being taken out of" {
  var desk = desk_with_scratch()
  desk.laptop(do.split(["k2"], "o", "Other"))
  desk.tablet(do.move(["s1"], "k", "k2"))
  expect desk.read("o") == "Other: junk / my proof"
}

test "in one move, only the paragraphs that are leaving the neighbor's new note part from it" {
  var desk = desk_with_scratch()
  desk.tablet(do.create("i", "Inbox", ["idea"]))
  desk.tablet(do.insert("s", "s1", "s2", "lemma"))
  desk.laptop(do.move(["k1"], "s", none))
  expect desk.tablet(do.move(["s1", each("s1", "k1")], "k", "k1")) fails :repeated_paragraph

  desk.tablet(do.move(["s2", "i1", "s1"], "k", "k1"))
  expect [desk.read("s"), desk.read("k")]
    == ["Scratch: intro / idea", "Keep: junk / lemma / my proof"]
}

test "a paragraph is taken out of the note that showed it, and of the one that has it now" {
  var desk = desk_with_scratch()
  desk.laptop(do.split(["s1"], "b", "Bin"))
  desk.laptop(do.move(["k2"], each("s", "b"), none))
  desk.tablet(do.move(["s1"], "k", "k2"))
  expect desk.read("k") == "Keep: intro / my proof"
}

test "a move within a note takes nothing out of the note that both paragraphs have gone to" {
  var desk = desk_with_scratch()
  desk.laptop(do.split(["k1", "k2"], "o", "Other"))
  desk.tablet(do.move(["k1"], "k", "k2"))
  desk.tablet(do.insert("k", "k1", "n", "new"))
  desk.tablet(do.move(["n"], "k", "k2"))
  expect [desk.read("k"), desk.read("o")] == ["Keep: ", "Other: junk / new / intro"]
}

test "a paragraph follows a neighbor that its device had seen in another note than it names" {
  var desk = desk_with_scratch()
  desk.laptop(do.move(["k1"], "s", "k2"))
  expect desk.read("k") == "Keep: junk / intro"
}

test "a paragraph that follows its neighbor survives if that note is merged into its old one" {
  tidying = [do.split(["k2"], "o", "Other"), do.merge("o", "s"), do.delete("s", ["s1", "k2"])]
  for desk in desk_with_scratch().every_crossing(tidying, [do.move(["s1"], "k", "k2")]) {
    expect desk.texts_of("s1") == ["my proof"] and desk.texts_of("k2").is_empty()
  }
}

test "a moved paragraph follows its neighbor before that's merged back, and parts from it after" {
  var desk = desk_with_scratch()
  rescue = do.move(["s1"], "k", "k2")
  is_before_merge = each(true, false)
  desk.submit("laptop", 2, do.split(["k2"], "o", "Other"))
  if is_before_merge { desk.tablet(rescue) }
  desk.submit("laptop", 2, do.merge("o", "s"))
  if not is_before_merge { desk.tablet(rescue) }
  desk.submit("laptop", 2, do.delete("s", ["s1", "k2"]))
  expect [desk.read("s"), desk.read("k"), desk.read("o")]
    == if is_before_merge {
      ["Scratch: my proof", "Keep: intro", "gone"]
    } else {
      ["gone", "Keep: intro / my proof", "gone"]
    }
}

test "a paragraph that's moved to safety survives, even if it follows a neighbor back after a sync" {
  var desk = desk_with_scratch()
  desk.tablet(do.move(["s1"], "k", none))
  desk.sync_tablet()
  desk.submit("laptop", 2, do.move(["k2"], "s", none))
  desk.tablet(do.move(["s1"], "k", "k2"))
  desk.submit("laptop", 2, do.delete("s", ["k2", "s1"]))
  expect desk.read("s") == "Scratch: my proof"
}

const rooms: List<NoteId> = ["s", "k", "o"]

// Makes a move on a device's own copy of the notes, after any paragraph that it shows there.
fn Desk.draw_move(edit self, edit rng: random.Rng, ids: List<ParagraphId>, note: NoteId) -> Edit {
  others = @state.collection.note(note).paragraphs.filter(id => not ids.has(id))
  change = do.move(ids, note, rng.choice(others))
  @laptop(change)
  change
}

test "text that's moved out of a note survives its deletion, wherever the other paragraphs go" (
  seed: u64,
) {
  set_time_limit(120s)
  var rng = random.new(seed), start = desk_with_scratch()
  start.laptop(do.create("o", "Other", ["aside"]))
  others: List<ParagraphId> = ["k1", "k2", "o1"]

  var laptop = copy start, tablet = copy start, tidying = List<Edit>(), rescue = List<Edit>()
  for _ in 0..3 {
    tidying.push(laptop.draw_move(edit rng, [others[rng.below(3)]], rooms[rng.below(3)]))
  }

  // Text that the tablet meant for a note that's merged into Scratch is deleted with Scratch.
  is_merged = rng.below(3) == 0
  if is_merged {
    laptop.laptop(do.merge("o", "s"))
    tidying.push(do.merge("o", "s"))
  }

  tidying.push(do.delete("s", laptop.state.collection.note("s").paragraphs))
  for moves_left in reverse 0..1 + rng.below(3) {
    ids = others.filter(_ => rng.below(4) == 0) + [ParagraphId("s1")]
    last_note = rooms[if is_merged { 1 } else { 1 + rng.below(2) }]
    note = if moves_left == 0 { last_note } else { rooms[rng.below(3)] }
    rescue.push(tablet.draw_move(edit rng, ids, note))
  }

  for desk in start.every_crossing(tidying, rescue) { expect desk.texts_of("s1") == ["my proof"] }
}

test "an edit that names something unknown, or reuses an id, is refused" {
  var desk = desk_with_bees()
  expect desk.laptop(do.create("a", "Wasps")) fails :id_taken
  expect desk.laptop(do.insert("a", none, "a2", "")) fails :id_taken
  expect desk.laptop(do.insert("b", none, "new", "")) fails :unknown_note
  expect desk.laptop(do.insert("a", "new", "new", "")) fails :unknown_paragraph
  expect desk.laptop(do.rewrite("a3", "")) fails :unknown_paragraph
  expect desk.laptop(do.remove("a3")) fails :unknown_paragraph
}
