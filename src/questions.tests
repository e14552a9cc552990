import ./helpers as do { Desk }

fn Desk.page(self, note: NoteId, before: Revision?) -> (List<Int>, Bool) {
  view = history_view(@state, HistoryQuestion { note, before })
  (view.entries.map(entry => Int(entry.revision)), view.more)
}

fn down(from: Int, to: Int) -> List<Int> { List.filled_by(from - to + 1, i => from - i) }

test "a long history comes 100 entries at a time" {
  var desk = Desk.new()
  desk.laptop(do.create("a", "Bees", ["dance"]))
  for i in 0..120 { desk.laptop(do.rewrite("a1", "dance {i}")) }
  desk.laptop(do.create("ab", "Ants"))
  expect desk.page("a", none) == (down(121, 22), true)
  expect desk.page("a", 22) == (down(21, 1), false)
  expect desk.page("a", 102) == (down(101, 2), true)
  expect desk.page("a", 101) == (down(100, 1), false)
  expect desk.page("a", each(0, 1)) == ([], false)
  expect desk.page("a", Int.max_value()) == desk.page("a", none)
}

test "a note that was never written has no history, even if it's linked to" {
  var desk = Desk.new()
  desk.laptop(do.create("a", "Bees", ["[[Wasps]]"]))
  expect desk.page(each("b", "~1"), none) fails NoAnswer { reason: :unknown_note, .. }
}
