import ./helpers as do { Desk }

fn Desk.page(self, note: NoteId, before: Revision?) -> (List<Int>, Bool) {
  view = history_view(@state, HistoryQuestion { note, before })
  (view.entries.map(entry => Int(entry.revision)), view.more)
}

fn down(from: Int, to: Int) -> List<Int> { List.filled_by(from - to + 1, i => from - i) }

test "a long history comes 100 entries at a time" {
  var desk = Desk.new()
  desk.laptop(do.create("a", "Bees", ["dance"]))
  for i in 0..120 { desk.laptop(do.rewrite("a1", "dance {i}")) }
  desk.laptop(do.create("ab", "Ants"))
  expect desk.page("a", none) == (down(121, 22), true)
  expect desk.page("a", 22) == (down(21, 1), false)
  expect desk.page("a", 102) == (down(101, 2), true)
  expect desk.page("a", 101) == (down(100, 1), false)
  expect desk.page("a", each(0, 1)) == ([], false)
  expect desk.page("a", Int.max_value()) == desk.page("a", none)
}

test "a note that was never written has no history, even if it's linked to" {
  var desk = Desk.new()
  desk.laptop(do.create("a", "Bees", ["[[Wasps]]"]))
  expect desk.page(each("b", "~1"), none) fails NoAnswer { reason: :unknown_note, .. }
  expect desk.past(each("b", "~1"), 1) fails NoAnswer { reason: :unknown_note, .. }
}

test "a note's past has its old title and text, with links as they're written today" {
  var desk = Desk.new()
  desk.laptop(do.create("a", "Bees", ["dance"]))
  desk.laptop(do.create("l", "Log", ["[[Bees]] ![[Bees#a1]]"]))
  desk.sync_tablet()
  desk.tablet(do.rewrite("a1", "waggle"))
  desk.laptop(do.rename("a", "Apis"))
  desk.restart()
  expect [1, 3, 4].map(at => desk.past("a", at)) == ["Bees: dance", "Bees: waggle", "Apis: waggle"]
  expect past_view(desk.state, PastQuestion { note: "l", revision: 2 }).paragraphs[0].versions
    == [VersionView { device: "laptop", text: "[[Apis]] ![[Apis#a1]]", shown: none }]
  expect desk.past("l", each(0, 1, 3, 5)) fails NoAnswer { reason: :unknown_past, .. }
}

test "a note that has gone keeps its past, but not at the entry that took it away" {
  var desk = Desk.new()
  desk.laptop(do.create("a", "Bees"))
  desk.laptop(do.create("i", "Inbox", ["idea"]))
  desk.tablet(do.rewrite("i1", "plan"))
  desk.laptop(each(do.merge("i", "a"), do.delete("i", ["i1"])))
  desk.laptop(do.rewrite("i1", "done"))
  expect [desk.past("i", 2), desk.past("i", 3)] == ["Inbox: idea", "Inbox: idea | plan"]
  expect desk.past("i", 4) fails NoAnswer { reason: :unknown_past, .. }
}

test "the trash has each note as it last was, and the most recently gone is first" {
  var desk = Desk.new()
  desk.laptop(do.create("a", "Bees", ["[[Unwritten]]"]))
  desk.laptop(do.create("b", "Ants"))
  desk.laptop(do.create("c", "Inbox"))
  desk.laptop(do.create("l", "Log"))
  desk.laptop(do.delete("b", []))
  desk.laptop(do.merge("c", "l"))
  desk.laptop(do.delete("a", ["a1"]))
  desk.tablet(do.rename("b", "Too late"))
  expect desk.entries("b") == ["8 tablet rename", "5 laptop delete", "2 laptop create"]
  expect trash_view(desk.state).notes == [
    TrashedNote { note: "a", title: "Bees", revision: 1 },
    TrashedNote { note: "c", title: "Inbox", revision: 3, merged_into: "l" },
    TrashedNote { note: "b", title: "Ants", revision: 2 },
  ]

  desk.tablet(do.rewrite("a1", "back"))
  desk.tablet(do.merge("b", "a"))
  expect trash_view(desk.state).notes.map(it => (it.note, it.merged_into))
    == [("c", "l"), ("b", "a")]
}
