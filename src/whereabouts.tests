import random
import ./edits { Edit }
import ./helpers as do { Desk }

// Both devices have seen these.
fn desk_with_scratch() -> Desk {
  var desk = Desk.new()
  desk.laptop(do.create("s", "Scratch", ["my proof"]))
  desk.laptop(do.create("k", "Keep", ["intro", "junk"]))
  desk.sync_tablet()
  desk
}

test "a paragraph that's moved to safety doesn't follow its neighbor back into a deleted note" {
  tidying = [do.move(["k2"], "s", none), do.delete("s", ["k2", "s1"])]
  for desk in desk_with_scratch().every_crossing(tidying, [do.move(["s1"], "k", "k2")]) {
    expect [desk.read("s"), desk.read("k")] == ["gone", "Keep: intro / my proof"]
  }
}

test "a moved paragraph follows its neighbor into a note that it isn't being taken out of" {
  var desk = desk_with_scratch()
  desk.laptop(do.split(["k2"], "o", "Other"))
  desk.tablet(do.move(["s1"], "k", "k2"))
  expect desk.read("o") == "Other: junk / my proof"
}

test "in one move, only the paragraphs that are leaving the neighbor's new note part from it" {
  var desk = desk_with_scratch()
  desk.tablet(do.create("i", "Inbox", ["idea"]))
  desk.tablet(do.insert("s", "s1", "s2", "lemma"))
  desk.laptop(do.move(["k1"], "s", none))
  expect desk.tablet(do.move(["s1", each("s1", "k1")], "k", "k1")) fails :repeated_paragraph

  desk.tablet(do.move(["s2", "i1", "s1"], "k", "k1"))
  expect [desk.read("s"), desk.read("k")]
    == ["Scratch: intro / idea", "Keep: junk / lemma / my proof"]
}

test "a paragraph is taken out of the note that showed it, and of the one that has it now" {
  var desk = desk_with_scratch()
  desk.laptop(do.split(["s1"], "b", "Bin"))
  desk.laptop(do.move(["k2"], each("s", "b"), none))
  desk.tablet(do.move(["s1"], "k", "k2"))
  expect desk.read("k") == "Keep: intro / my proof"
}

test "a move within a note takes nothing out of the note that both paragraphs have gone to" {
  var desk = desk_with_scratch()
  desk.laptop(do.split(["k1", "k2"], "o", "Other"))
  desk.tablet(do.move(["k1"], "k", "k2"))
  desk.tablet(do.insert("k", "k1", "n", "new"))
  desk.tablet(do.move(["n"], "k", "k2"))
  expect [desk.read("k"), desk.read("o")] == ["Keep: ", "Other: junk / new / intro"]
}

test "a paragraph follows a neighbor that its device had seen in another note than it names" {
  var desk = desk_with_scratch()
  desk.laptop(do.move(["k1"], "s", "k2"))
  expect desk.read("k") == "Keep: junk / intro"
}

test "a paragraph that follows its neighbor survives if that note is merged into its old one" {
  tidying = [do.split(["k2"], "o", "Other"), do.merge("o", "s"), do.delete("s", ["s1", "k2"])]
  for desk in desk_with_scratch().every_crossing(tidying, [do.move(["s1"], "k", "k2")]) {
    expect desk.texts_of("s1") == ["my proof"] and desk.texts_of("k2").is_empty()
  }
}

test "a moved paragraph follows its neighbor before that's merged back, and parts from it after" {
  var desk = desk_with_scratch()
  rescue = do.move(["s1"], "k", "k2")
  is_before_merge = each(true, false)
  desk.submit("laptop", 2, do.split(["k2"], "o", "Other"))
  if is_before_merge { desk.tablet(rescue) }
  desk.submit("laptop", 2, do.merge("o", "s"))
  if not is_before_merge { desk.tablet(rescue) }
  desk.submit("laptop", 2, do.delete("s", ["s1", "k2"]))
  expect [desk.read("s"), desk.read("k"), desk.read("o")]
    == if is_before_merge {
      ["Scratch: my proof", "Keep: intro", "gone"]
    } else {
      ["gone", "Keep: intro / my proof", "gone"]
    }
}

test "a paragraph that's moved to safety survives, even if it follows a neighbor back after a sync" {
  var desk = desk_with_scratch()
  desk.tablet(do.move(["s1"], "k", none))
  desk.sync_tablet()
  desk.submit("laptop", 2, do.move(["k2"], "s", none))
  desk.tablet(do.move(["s1"], "k", "k2"))
  desk.submit("laptop", 2, do.delete("s", ["k2", "s1"]))
  expect desk.read("s") == "Scratch: my proof"
}

const rooms: List<NoteId> = ["s", "k", "o"]

// Makes a move on a device's own copy of the notes, after any paragraph that it shows there.
fn Desk.draw_move(edit self, edit rng: random.Rng, ids: List<ParagraphId>, note: NoteId) -> Edit {
  others = @state.collection.note(note).paragraphs.filter(id => not ids.has(id))
  change = do.move(ids, note, rng.choice(others))
  @laptop(change)
  change
}

test "text that's moved out of a note survives its deletion, wherever the other paragraphs go" (
  seed: u64,
) {
  set_time_limit(120s)
  var rng = random.new(seed), start = desk_with_scratch()
  start.laptop(do.create("o", "Other", ["aside"]))
  others: List<ParagraphId> = ["k1", "k2", "o1"]

  var laptop = copy start, tablet = copy start, tidying = List<Edit>(), rescue = List<Edit>()
  for _ in 0..3 {
    tidying.push(laptop.draw_move(edit rng, [others[rng.below(3)]], rooms[rng.below(3)]))
  }

  // Text that the tablet meant for a note that's merged into Scratch is deleted with Scratch.
  is_merged = rng.below(3) == 0
  if is_merged {
    laptop.laptop(do.merge("o", "s"))
    tidying.push(do.merge("o", "s"))
  }

  tidying.push(do.delete("s", laptop.state.collection.note("s").paragraphs))
  for moves_left in reverse 0..1 + rng.below(3) {
    ids = others.filter(_ => rng.below(4) == 0) + [ParagraphId("s1")]
    last_note = rooms[if is_merged { 1 } else { 1 + rng.below(2) }]
    note = if moves_left == 0 { last_note } else { rooms[rng.below(3)] }
    rescue.push(tablet.draw_move(edit rng, ids, note))
  }

  for desk in start.every_crossing(tidying, rescue) { expect desk.texts_of("s1") == ["my proof"] }
}
