import ./edits { Edit }
import ./helpers as do { Desk }
import ./questions { TrashedNote }
import ./views

fn Desk.writers(self, id: ParagraphId) -> List<Text> {
  @state.collection.paragraph(id).versions.map(version => Text(version.stamp.device))
}

test "a deleted note comes out of the trash, and links to it work again" {
  var desk = Desk.new()
  desk.laptop(do.create("a", "Bees", ["dance", "sting"]))
  desk.laptop(do.create("l", "Log", ["[[Bees]] ![[Bees#a2]]"]))
  desk.laptop(do.delete("a", ["a1", "a2"]))
  desk.laptop(do.create("b", "Bees"))
  expect desk.trash() == [TrashedNote { note: "a", title: "Bees", revision: 1 }]
  expect desk.laptop(do.revert("a", 3)) fails :unknown_past

  desk.laptop(do.revert("a", 1))
  expect desk.read("a") == "Bees (2): dance / sting" and desk.trash().is_empty()
  expect desk.read("l") == "Log: [[Bees (2)]] ![[Bees (2)#a2]]"
  expect desk.shown("l") == ["[[Bees (2)]] sting"]
  expect desk.last_texts_sent() == ["a", "l"]
}

test "a link that's put back leads to the note that it was written for" {
  var desk = Desk.new()
  desk.laptop(do.create("p", "Draft"))
  desk.laptop(do.create("l", "Log", ["see [[Draft]]"]))
  desk.laptop(do.rewrite("l1", "nothing"))
  desk.laptop(do.rename("p", "Paper"))
  desk.laptop(do.create("d", "Draft"))
  desk.laptop(do.revert("l", 2))
  expect desk.read("l") == "Log: see [[Paper]]"
  expect [desk.backlinks("p"), desk.backlinks("d")] == ["Log", ""]

  // The laptop goes on writing before it hears from the server.
  desk.submit("laptop", 5, do.rewrite("l1", "see [[Paper]], not [[Draft]]"))
  expect desk.read("l") == "Log: see [[Paper]], not [[Draft]]"
}

test "a link that's put back offline doesn't switch when its device reuses the title" {
  var desk = Desk.new()
  desk.tablet(do.create("p", "Draft"))
  desk.tablet(do.rename("p", "Paper"))
  desk.tablet(do.create("l", "Log", ["[[Paper]]"]))
  desk.tablet(do.rewrite("l1", "nothing"))
  if each(true, false) { desk.sync_tablet() }
  desk.tablet(do.revert("l", 3))
  desk.tablet(do.rename("p", "Thesis"))
  desk.tablet(do.create("n", "Paper"))
  desk.tablet(do.rewrite("l1", "see [[Paper]]"))
  expect desk.read("l") == "Log: see [[Thesis]]"
}

test "a revert leaves paragraphs that have gone to another note, or come from one" {
  var desk = Desk.new()
  desk.laptop(do.create("a", "Bees", ["dance", "sting", "honey"]))
  desk.laptop(do.create("i", "Inbox", ["idea"]))
  desk.laptop(do.split(["a2"], "s", "Stings"))
  desk.laptop(do.rewrite("a2", "barb"))
  desk.laptop(do.remove("a3"))
  desk.laptop(do.insert("a", none, "n", "new"))
  desk.laptop(do.merge("i", "a"))
  desk.laptop(do.revert("a", 1))
  expect [desk.read("a"), desk.read("s")] == ["Bees: dance / honey / idea", "Stings: barb"]
  expect views.note_view(desk.state.collection, "a").paragraphs.map(it => it.paragraph)
    == ["a1", "a3", "i1"]

  desk.laptop(do.revert("a", 7))
  expect desk.read("a") == "Bees: new / dance / idea"
  expect desk.trash() == [TrashedNote { note: "i", title: "Inbox", revision: 2, merged_into: "a" }]
  expect desk.past("i", 2) == "Inbox: idea"
  expect desk.laptop(do.revert("i", 2)) fails :merged
}

test "a paragraph comes back from a deleted note, and goes again if that's undone" {
  var desk = Desk.new()
  desk.laptop(do.create("a", "Bees", ["dance", "sting"]))
  desk.laptop(do.split(["a2"], "s", "Stings"))
  desk.laptop(do.rewrite("a2", "barb"))
  desk.laptop(do.delete("s", ["a2"]))
  desk.laptop(do.revert("a", 1))
  expect [desk.read("a"), desk.past("s", 3)] == ["Bees: dance / sting", "Stings: barb"]

  desk.laptop(do.revert("a", 2))
  desk.laptop(do.revert("s", 3))
  expect [desk.read("a"), desk.read("s")] == ["Bees: dance", "Stings: barb"]
}

// Both devices have seen that Bees' paragraph was split into Stings, and rewritten there.
fn desk_with_stings() -> Desk {
  var desk = Desk.new()
  desk.laptop(do.create("a", "Bees", ["draft"]))
  desk.laptop(do.split(["a1"], "s", "Stings"))
  desk.laptop(do.rewrite("a1", "final"))
  desk.sync_tablet()
  desk
}

test "a revert leaves a paragraph in a note whose deletion its device hadn't seen" {
  rescue = [do.revert("a", 1), do.split(["a1"], "k", "Keep")]
  for desk in desk_with_stings().every_crossing([do.delete("s", ["a1"])], rescue) {
    expect [desk.read("k"), desk.read("a"), desk.read("s")] == ["Keep: final", "Bees: ", "gone"]
  }
}

test "a revert takes a paragraph from a deleted note if its device had seen or made the deletion" {
  var desk = desk_with_stings()
  desk.laptop(do.delete("s", ["a1"]))
  if each(true, false) { desk.sync_tablet() } else { desk.tablet(do.delete("s", ["a1"])) }
  desk.tablet(do.revert("a", 1))
  expect desk.read("a") == "Bees: draft"
}

test "a paragraph that had been removed comes back, whenever its last note is deleted" {
  var start = desk_with_stings()
  start.laptop(do.remove("a1"))
  for desk in start.every_crossing([do.delete("s", [])], [do.revert("a", 1)]) {
    expect [desk.read("a"), desk.read("s")] == ["Bees: draft", "gone"]
  }
}

type Detour = revert_bees | undo_revert | rewrite | remove | rename | merge_bees

fn Detour.as_edit(self) -> Edit {
  match self {
    :revert_bees => do.revert("a", 1)
    :undo_revert => do.revert("a", 2)
    :rewrite => do.rewrite("a1", "tablet's")
    :remove => do.remove("a1")
    :rename => do.rename("s", "Barbs")
    :merge_bees => do.merge("a", "k")
  }
}

// Any of these takes the paragraph's text from Stings, but only the first puts that in the trash.
type Loss = deletion | partial_deletion | revert

test "text that's taken out of a note is what its device showed, whenever a deletion arrives" (
  detours: [Detour?; 3],
) {
  set_time_limit(120s)
  var start = desk_with_stings()
  start.laptop(do.create("k", "Keep"))
  start.laptop(do.insert("s", "a1", "n", "new"))
  start.laptop(do.remove("a1"))  // So that Stings has an entry without it.
  start.laptop(do.revert("s", 5))
  loss = match each(Loss.all) {
    :deletion => do.delete("s", ["a1", "n"])
    :partial_deletion => do.delete("s", ["a1"])
    :revert => do.revert("s", 6)
  }

  // The tablet makes its edits on its own copy of the notes.
  carry = each(do.split(["a1"], "new", "New"), do.move(["a1"], "k", none))
  var screen = copy start, rescue = List<Edit>()
  for change in detours.filter_map(it => it?.as_edit()) + [carry] {
    screen.laptop(change) catch :merged { continue }
    rescue.push(change)
  }

  for arrival in 0..=rescue.size {
    var desk = copy start
    desk.sync_tablet()
    for i in 0..=rescue.size {
      if i == arrival {
        desk.submit("laptop", start.state.revision, loss) catch :unseen_change {}
      }

      if rescue.get(i) is some(change) { desk.tablet(change) }
    }

    expect desk.texts_of("a1") == screen.texts_of("a1")
  }
}

test "offline edits conflict with text that was put back, and can save text that was taken" {
  var desk = Desk.new()
  desk.laptop(do.create("a", "Bees", ["dance"]))
  desk.laptop(do.rewrite("a1", "waggle"))
  desk.laptop(do.insert("a", "a1", "n", "new"))
  desk.sync_tablet()
  desk.laptop(do.revert("a", 1))
  desk.tablet(do.rewrite("a1", "hum"))
  desk.tablet(do.split(["n"], "s", "Notes"))
  expect [desk.read("a"), desk.read("s")] == ["Bees: dance | hum", "Notes: new"]
  expect desk.writers("a1") == ["laptop", "tablet"]
}

test "a paragraph that's taken keeps its place after its neighbor" {
  var desk = Desk.new()
  desk.laptop(do.create("a", "Bees", ["one", "two"]))
  desk.laptop(do.move(["a2"], "a", none))
  desk.laptop(do.insert("a", "a1", "n", "new"))
  desk.sync_tablet()
  desk.laptop(do.revert("a", 1))
  desk.tablet(do.insert("a", "n", "t", "between"))
  expect desk.read("a") == "Bees: one / between / two"
}

test "a conflict is put back whole, and text that reads as it did keeps its versions" {
  var desk = Desk.new()
  desk.laptop(do.create("a", "Bees", ["one [[Bees]]", "two [[Bees]]"]))
  desk.tablet(do.rewrite("a1", "first [[#note:a]]"))
  desk.laptop(do.rewrite("a1", "agreed"))
  desk.submit("phone", 3, do.rewrite("a2", "two [[#note:a]]"))
  desk.laptop(do.revert("a", 2))
  expect desk.read("a") == "Bees: one [[Bees]] | first [[Bees]] / two [[Bees]]"
  expect desk.writers("a1") == ["laptop", "laptop"] and desk.writers("a2") == ["phone"]

  desk.laptop(do.revert("a", 2))
  expect desk.entries("a")[0] == "5 laptop revert"

  desk.laptop(do.rewrite("a1", "agreed"))
  expect desk.read("a") == "Bees: agreed / two [[Bees]]"
}

test "a revert is refused for the first reason that applies" {
  var desk = Desk.new()
  desk.laptop(do.create("a", "Bees", ["[[Wasps]]"]))
  desk.sync_tablet()
  desk.laptop(do.create("i", "Inbox"))
  desk.laptop(do.merge("i", "a"))
  expect desk.tablet(do.revert("a", 1)) succeeds

  desk.laptop(do.rename("a", "Apis"))
  desk.tablet(do.rename("a", "Honeybees"))
  expect desk.tablet(do.revert(each("b", "~1"), 1)) fails :unknown_note
  expect desk.tablet(do.revert("i", 1)) fails :merged
  expect desk.tablet(do.revert("a", 2)) fails :unknown_past
  expect desk.tablet(do.revert("a", 1)) fails :unseen_change
}

test "a revert is refused over unseen text, even if that made no entry in the note" {
  var desk = Desk.new()
  desk.laptop(do.create("a", "Bees", ["dance"]))
  desk.laptop(do.create("i", "Inbox", ["idea"]))
  desk.sync_tablet()
  match each(0..3) {
    0 => desk.laptop(do.rewrite("a1", "dance"))
    1 => desk.laptop(do.rewrite("i1", "plan"))
    else => {
      desk.laptop(do.delete("i", ["i1"]))
      desk.sync_tablet()
      desk.submit("phone", 2, do.split(["i1"], "s", "Saved"))
    }
  }

  desk.tablet(do.move(["i1"], "a", none))
  expect desk.tablet(do.revert("a", 1)) fails :unseen_change
}
