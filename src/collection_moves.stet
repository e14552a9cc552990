// Keeps track of where each device has shown a paragraph, which needn't be where it is.
part of collection

// `from` is the note that had the paragraph. `to` is the one that the device meant, even if the
// paragraph followed its neighbor to another.
data Carry { device: Device, from: NoteId, to: NoteId }

// Call this before the paragraphs go. A merge needn't, since its note leads to where they went.
pub fn Collection.record_carry(edit self, author: Author, ids: [ParagraphId], to: NoteId) {
  for id in ids {
    carry = Carry { device: author.stamp.device, from: @home_of(id) else to, to }
    @carries.put((id, author.stamp.revision), carry)
  }
}

pub fn Collection.was_carried_since(self, revision: Revision, id: ParagraphId) -> Bool {
  @carries.all().under(id).after((id, revision)).limit(1).count() > 0
}

// If the last edit to carry the paragraph meant it for some other note than this, and the author
// hadn't seen that edit, returns its revision.
pub fn Collection.unseen_carry_elsewhere(
  self,
  author: Author,
  id: ParagraphId,
  note: NoteId,
) -> Revision? {
  ((_, revision), carry) = try @carries.all().under(id).reversed().limit(1).to_list().first()
  is_seen = author.knows(Stamp { device: carry.device, revision })
  if is_seen or @successor(carry.to) == note { none } else { revision }
}

// Whether the author's move of a paragraph to `to` is meant to leave it out of the note `from`.
pub fn Collection.is_taking_out(
  self,
  author: Author,
  id: ParagraphId,
  from: NoteId,
  to: NoteId,
) -> Bool {
  shown_in = @homes_shown_to(author, id)
  if shown_in.has(from) { return true }

  // Another device may have put it there, but a move within a note takes it out of none.
  @home_of(id) == from and not shown_in.has(to)
}

// Returns the paragraph's note at the author's `seen`, and those that the author has put it in
// since, after any merges.
fn Collection.homes_shown_to(self, author: Author, id: ParagraphId) -> Set<NoteId> {
  since = @carries.all().under(id).after((id, author.seen)).values()
  first = since.first()?.from else @paragraph(id).note
  own = since.filter(carry => carry.device == author.stamp.device).map(carry => carry.to)
  Set.of((own + [first]).map(note => @successor(note)))
}
