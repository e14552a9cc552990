// Records where each device meant a paragraph to go, which whereabouts.stet reads.
part of collection

// `from` is the note that had the paragraph. `to` is the one that the device meant, even if the
// paragraph followed its neighbor to another.
pub data Carry { device: Device, from: NoteId, to: NoteId }

// Call this before the paragraphs go. A merge needn't, since its note leads to where they went.
pub fn Collection.record_carry(edit self, author: Author, ids: [ParagraphId], to: NoteId) {
  for id in ids {
    carry = Carry { device: author.stamp.device, from: @home_of(id) else to, to }
    @carries.put((id, author.stamp.revision), carry)
  }
}

pub fn Collection.last_carry(self, id: ParagraphId) -> (Stamp, Carry)? {
  ((_, revision), carry) = try @carries.all().under(id).reversed().limit(1).to_list().first()
  (Stamp { device: carry.device, revision }, carry)
}

// The oldest is first.
pub fn Collection.carries_since(self, revision: Revision, id: ParagraphId) -> List<Carry> {
  @carries.all().under(id).after((id, revision)).values()
}
