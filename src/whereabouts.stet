// Where a paragraph has gone, and what that means for an edit whose device didn't know.
//
// That's saved as two records, since neither can be worked out from the other:
// - A *carry* is what a device meant. The collection keeps one for each paragraph that a split,
//   move or revert takes, or that an insert's neighbor leads away. Older data has none.
// - An *arrival* is where a move or a merge really left the paragraph. The history keeps the last
//   one in each note.
// Only this module reads them, and `trail_to` puts them together.
import ./collection { Carry, Collection }
import ./history { History }
import ./names { NoteId, ParagraphId }
import ./stamps { Author, Revision, Stamp }

// How a paragraph came to be in a note: its last carry, and its last arrival there.
data Trail { carried: (Stamp, Carry)?, arrived: Revision? }

fn trail_to(collection: Collection, history: History, id: ParagraphId, note: NoteId) -> Trail {
  Trail { carried: collection.last_carry(id), arrived: history.last_arrival(note, id) }
}

fn Trail.has_moved_since(self, revision: Revision) -> Bool {
  (@carried is some((stamp, _)) and stamp.revision > revision)
    or (@arrived is some(arrival) and arrival > revision)
}

// If the paragraph arrived by its last carry, or by a merge after it, returns that carry.
fn Trail.carry_that_led_here(self) -> (Stamp, Carry)? {
  (stamp, carry) = try @carried
  if (try @arrived) >= stamp.revision { (stamp, carry) } else { none }
}

// Returns the moved paragraphs whose neighbor has since gone into a note that they're being taken
// out of. If they followed it, a deletion of that note would take them.
pub fn parting_from_neighbor(
  collection: Collection,
  history: History,
  author: Author,
  ids: [ParagraphId],
  note: NoteId,
  after: ParagraphId?,
) -> Set<ParagraphId> {
  neighbor = after else return Set()
  (home, named) = (collection.paragraph(neighbor).note, collection.successor(note))
  if home == named { return Set() }
  if not trail_to(collection, history, neighbor, home).has_moved_since(author.seen) { return Set() }
  Set.of(ids.filter(id => id != neighbor and is_taking_out(collection, author, id, home, named)))
}

// Whether the author's move of a paragraph to `to` is meant to leave it out of the note `from`.
fn is_taking_out(
  collection: Collection,
  author: Author,
  id: ParagraphId,
  from: NoteId,
  to: NoteId,
) -> Bool {
  shown_in = homes_shown_to(collection, author, id)
  if shown_in.has(from) { return true }

  // Another device may have put it there, but a move within a note takes it out of none.
  collection.home_of(id) == from and not shown_in.has(to)
}

// Returns the paragraph's note at the author's `seen`, and those that the author has put it in
// since, after any merges.
fn homes_shown_to(collection: Collection, author: Author, id: ParagraphId) -> Set<NoteId> {
  since = collection.carries_since(author.seen, id)
  first = since.first()?.from else collection.paragraph(id).note
  own = since.filter(carry => carry.device == author.stamp.device).map(carry => carry.to)
  Set.of((own + [first]).map(note => collection.successor(note)))
}

// Whether an edit that the author hadn't seen meant the paragraph to be elsewhere, and it's only in
// this note because it followed its neighbor. The author's deletion of the note then spares it.
pub fn has_strayed(
  collection: Collection,
  history: History,
  author: Author,
  id: ParagraphId,
  note: NoteId,
) -> Bool {
  (stamp, carry) = trail_to(collection, history, id, note).carry_that_led_here() else return false
  not author.knows(stamp) and collection.successor(carry.to) != note
}

// Whether a move or a merge has brought the paragraph to this note since then. A revert of the note
// to that revision then leaves it there.
pub fn was_brought_since(
  history: History,
  revision: Revision,
  id: ParagraphId,
  note: NoteId,
) -> Bool {
  history.last_arrival(note, id) is some(arrival) and arrival > revision
}
