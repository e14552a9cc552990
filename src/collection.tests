// These tests break each rule on purpose, which no edit does.

fn is_allowed(change: fn(edit Collection)) -> Bool {
  author = Author { stamp: Stamp { device: "laptop", revision: 1 }, seen: 0 }
  var before = Collection.new()
  before.add_note(author, "a", "Bees")
  before.add_note(author, "b", "Insects")
  before.merge(author, "a", "b")

  var after = copy before, tx = saved_state.fake_tx("", Moment.epoch())
  change(edit after)
  after.guard_rules(before, edit tx)
  tx.broken_rule is none
}

test "a title's history and a merge can't be undone" {
  expect is_allowed(after => after.update_note("b", note => note.status = :deleted))
  expect not is_allowed(after => after.update_note("a", note => note.status = :live))
  expect not is_allowed(after => after.namings.remove(("bees", 1)))
}
