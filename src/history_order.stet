// Keeps the order that each note's paragraphs had, as which one followed which. Adding or moving a
// paragraph then takes a few rows, however long its note is.
part of history

// The id of the paragraph that another follows, or "" for the start of a note.
type Anchor = Text

// Returns what's at each position from `first` to `last`, by its anchor. Past the end, it's none.
fn followers(order: [ParagraphId], first: Int, last: Int) -> Map<Anchor, ParagraphId?> {
  var found = Map<Anchor, ParagraphId?>()
  for at in first..=last { found[anchor_after(order[..at])] = order.get(at) }
  found
}

fn anchor_after(earlier: [ParagraphId]) -> Anchor { Text(earlier.last() else return "") }

// Like a note's own list, this includes the paragraphs that had been removed.
fn History.order_at(
  self,
  collection: Collection,
  revision: Revision,
  id: NoteId,
) -> List<ParagraphId> {
  listed = collection.note(id).paragraphs
  present = followers(listed, 0, listed.size)
  var order = List<ParagraphId>()
  loop {
    anchor = anchor_after(order)
    changes = @past_followers.all().under((id, anchor)).after((id, anchor, revision))
    follower = if changes.limit(1).values() is [past] {
      past
    } else {
      present.get(anchor) else panic("a paragraph that has left its note has a past follower")
    }

    order.push(follower else return order)
  }
}

fn History.keep_order(
  edit self,
  id: NoteId,
  was: [ParagraphId],
  now: [ParagraphId],
  end: Revision,
) {
  head = was.common_prefix(now).size
  var tail = 0
  while head + tail < min(was.size, now.size)
      and was[was.size - 1 - tail] == now[now.size - 1 - tail] {
    tail += 1
  }

  present = followers(now, head, now.size - tail)
  for anchor, follower in followers(was, head, was.size - tail) {
    if present.get(anchor) != some(follower) { @past_followers.insert((id, anchor, end), follower) }
  }
}

// Whether a note that shows the same paragraphs as before has them in another order.
fn is_reordered(before: Collection, after: Collection, id: NoteId) -> Bool {
  (earlier, later) = (before.note(id), after.note(id))
  var was = earlier.paragraphs[..], now = later.paragraphs[..]
  loop {
    same = was.common_prefix(now).size
    was = from_first_shown(before, was[same..])
    now = from_first_shown(after, now[same..])
    if was.first() != now.first() { return true }
    if was.is_empty() { return false }
  }
}

fn from_first_shown(collection: Collection, ids: [ParagraphId]) -> [ParagraphId] {
  ids[(ids.find_where(id => not collection.is_removed(id)) else ids.size)..]
}
