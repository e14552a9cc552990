// Where each paragraph is, and what it says.
part of collection

pub type Place = start_of(NoteId) | end_of(NoteId) | after(ParagraphId)

pub fn Collection.paragraph(self, id: ParagraphId) -> Paragraph {
  @paragraphs.get(id) else panic("no such paragraph")
}

// This is none if there's no such paragraph, as when a text cites one that hasn't been sent yet.
pub fn Collection.home_of(self, id: ParagraphId) -> NoteId? {
  @paragraphs.read(id, paragraph => paragraph.note)
}

pub fn Collection.is_removed(self, id: ParagraphId) -> Bool {
  @paragraphs.read(id, paragraph => paragraph.is_removed()) else panic("no such paragraph")
}

fn Collection.update_paragraph(edit self, id: ParagraphId, change: fn(edit Paragraph)) {
  if not @paragraphs.update(id, change) { panic("no such paragraph") }
}

// This includes links to the notes that were merged into this one.
pub fn Collection.paragraphs_linking_to(self, id: NoteId) -> List<ParagraphId> {
  @with_predecessors(id)
    .flat_map(note => @paragraphs.all_with_key(it => it.linked_note, note).keys())
}

pub fn Collection.paragraphs_citing(self, id: ParagraphId) -> List<ParagraphId> {
  @paragraphs.all_with_key(it => it.cited, id).keys()
}

// Returns those that link to, or embed, any of this note's paragraphs.
pub fn Collection.paragraphs_citing_note(self, id: NoteId) -> List<ParagraphId> {
  @note(id).paragraphs.flat_map(paragraph => @paragraphs_citing(paragraph))
}

// Returns these paragraphs, and every one that shows them through any number of embeds.
pub fn Collection.with_embedders(self, take ids: Set<ParagraphId>) -> Set<ParagraphId> {
  var waiting = ids.keys()
  while waiting.pop() is some(id) {
    for embedder in @paragraphs.all_with_key(it => it.embedded, id).keys() {
      if ids.add(embedder) { waiting.push(embedder) }
    }
  }

  ids
}

// The new paragraphs have no versions yet.
pub fn Collection.add_paragraphs(edit self, ids: [ParagraphId], place: Place) {
  note = @list_at(ids, place)
  for id in ids {
    if @paragraphs.has(id) { fail Refusal.id_taken }
    @paragraphs.insert(id, Paragraph.new(note))
  }
}

// Takes each paragraph from whichever note it's now in.
pub fn Collection.move_paragraphs(edit self, author: Author, ids: [ParagraphId], place: Place) {
  moved = Set.of(ids)
  if moved.size < ids.size or (place is :after(neighbor) and moved.has(neighbor)) {
    fail Refusal.repeated_paragraph
  }

  for source in Set.of(ids.map(id => @paragraph(id).note)) {
    @update_note(source, note => note.paragraphs.retain(id => not moved.has(id)))
  }

  note = @list_at(ids, place)
  for id in ids { @update_paragraph(id, paragraph => paragraph.note = note) }
  if ids.any(id => not @is_removed(id)) { @revive(author, note) }
}

// Adds ids to a note's list, and returns that note.
fn Collection.list_at(edit self, ids: [ParagraphId], place: Place) -> NoteId {
  id = match place {
    :start_of(note) | :end_of(note) => @successor(note)
    :after(neighbor) => @paragraph(neighbor).note
  }

  @update_note(id, note => {
    index = match place {
      :start_of(_) => 0
      :end_of(_) => note.paragraphs.size
      :after(neighbor) => 1 + (note.paragraphs.find(neighbor) else panic("its note lists it"))
    }

    later = note.paragraphs.split_off(index)
    note.paragraphs.extend(ids)
    note.paragraphs.append(later)
  })

  id
}

pub fn Collection.rewrite(edit self, author: Author, id: ParagraphId, content: List<Piece>) {
  @keep_past_links(author, id)
  @update_paragraph(id, paragraph => paragraph.rewrite(author, content))
  @revive(author, @paragraph(id).note)
}

pub fn Collection.remove(edit self, author: Author, id: ParagraphId) {
  @keep_past_links(author, id)
  @update_paragraph(id, paragraph => paragraph.remove(author))
}
