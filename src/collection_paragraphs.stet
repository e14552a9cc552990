// Where each paragraph is, and what it says.
part of collection

// Each place has the note that its device named. A neighbor may have left that note since.
pub type Place = start_of(NoteId) | end_of(NoteId) | after(neighbor: ParagraphId, note: NoteId)

fn Place.note(self) -> NoteId {
  match self {
    :start_of(note) | :end_of(note) | :after(_, note) => note
  }
}

pub spec fn Place.is_in_placeholder(self) -> Bool {
  self is :start_of(note) | :end_of(note) and note.is_placeholder()
}

pub fn Collection.paragraph(self, id: ParagraphId) -> Paragraph {
  @paragraphs.get(id) else panic("no such paragraph")
}

// This is none if there's no such paragraph, as when a text cites one that hasn't been sent yet.
pub fn Collection.home_of(self, id: ParagraphId) -> NoteId? {
  @paragraphs.read(id, paragraph => paragraph.note)
}

pub fn Collection.is_removed(self, id: ParagraphId) -> Bool {
  @paragraphs.read(id, paragraph => paragraph.is_removed()) else panic("no such paragraph")
}

// This is none if the paragraph has been removed, or there's no such paragraph.
pub fn Collection.note_showing(self, id: ParagraphId) -> NoteId? {
  home = try @home_of(id)
  if @is_removed(id) { none } else { home }
}

pub fn Collection.has_unseen_text(self, author: Author, id: NoteId) -> Bool {
  @note(id).paragraphs.any(paragraph => {
    @paragraph(paragraph).versions.any(version => not version.is_known_to(author))
  })
}

fn Collection.update_paragraph(edit self, id: ParagraphId, change: fn(edit Paragraph)) {
  if not @paragraphs.update(id, change) { panic("no such paragraph") }
}

// This includes links to the notes that were merged into this one.
pub fn Collection.paragraphs_linking_to(self, id: NoteId) -> List<ParagraphId> {
  @with_predecessors(id)
    .flat_map(note => @paragraphs.all_with_key(it => it.linked_note, note).keys())
}

pub fn Collection.paragraphs_citing(self, id: ParagraphId) -> List<ParagraphId> {
  @paragraphs.all_with_key(it => it.cited, id).keys()
}

// Returns those that link to, or embed, any of this note's paragraphs.
pub fn Collection.paragraphs_citing_note(self, id: NoteId) -> List<ParagraphId> {
  @note(id).paragraphs.flat_map(paragraph => @paragraphs_citing(paragraph))
}

// Returns those with a label that reads like what follows this title's last bar.
pub fn Collection.paragraphs_labeled_like(self, title: Title) -> List<ParagraphId> {
  ending = title.cut_last('|').1 else return []
  @paragraphs.all_with_key(it => it.label, names.label_search_key(ending)).keys()
}

// Returns these paragraphs, and every one that shows them through any number of embeds.
pub fn Collection.with_embedders(self, take ids: Set<ParagraphId>) -> Set<ParagraphId> {
  var waiting = ids.keys()
  while waiting.pop() is some(id) {
    for embedder in @paragraphs.all_with_key(it => it.embedded, id).keys() {
      if ids.add(embedder) { waiting.push(embedder) }
    }
  }

  ids
}

// The new paragraphs have no versions yet.
pub fn Collection.add_paragraphs(edit self, author: Author, ids: [ParagraphId], place: Place) {
  claim every now: Revision { @records_headings(old self, now) }
  claim @has_same_titles(old self)
  claim if succeeds and (old self).is_sound() and not place.is_in_placeholder() { @is_sound() }
  claim @has_same_texts(old self)

  note = @list_at(ids, place)

  // Their device shows them in the note that it named, wherever their neighbor takes them.
  if note != @successor(place.note()) { @record_carry(author, ids, place.note()) }
  for done, id in ids {
    invariant @has_same_texts(old self)
    invariant every added: ParagraphId {
      if ids[..done].has(added) {
        ids[..done].count_of(added) == 1 and (old self).home(added) is none and @home(added) == note
      } else {
        @home(added) == (old self).home(added)
      }
    }

    if @paragraphs.has(id) { fail Refusal.id_taken }
    @paragraphs.insert(id, Paragraph.new(note))
  }
}

// Adds ids to a note's list, and returns that note.
fn Collection.list_at(edit self, ids: [ParagraphId], place: Place) -> NoteId {
  claim every now: Revision { @records_headings(old self, now) }
  claim @has_same_titles(old self)
  claim @has_same_statuses(old self)
  claim every note: NoteId {
    every each: ParagraphId {
      @times_listed(note, each)
        == (old self).times_listed(note, each)
          + (if note == result { ids.count_of(each) } else { 0 })
    }
  }

  claim match place {
    :start_of(note) | :end_of(note) => result == (old self).successor(note)
    :after(neighbor, _) => @home(neighbor) == result
  }

  id = match place {
    :start_of(note) | :end_of(note) => @successor(note)
    :after(neighbor, _) => @paragraph(neighbor).note
  }

  @update_note(id, note => {
    index = match place {
      :start_of(_) => 0
      :end_of(_) => note.paragraphs.size
      :after(neighbor, _) => 1 + (note.paragraphs.find(neighbor) else panic("its note lists it"))
    }

    later = note.paragraphs.split_off(index)
    note.paragraphs.extend(ids)
    note.paragraphs.append(later)
  })

  id
}

pub fn Collection.rewrite(edit self, author: Author, id: ParagraphId, contents: [List<Piece>]) {
  claim @records_headings(old self, author.stamp.revision)
  claim @records_links(old self, author.stamp.revision)
  claim @extends_namings(old self, author.stamp.revision)
  claim @stays_sound(old self)
  claim @keeps_unseen(old self, author)

  @forget_deleted(author, id)
  @keep_past_links(author, id)
  @update_paragraph(id, paragraph => paragraph.rewrite(author, contents))
  @revive(author, @paragraph(id).note)
}

pub fn Collection.remove(edit self, author: Author, id: ParagraphId) {
  claim @records_links(old self, author.stamp.revision)
  claim @stays_sound(old self)
  claim @keeps_unseen(old self, author)

  @forget_deleted(author, id)
  @drop_versions(author, id)
}

fn Collection.drop_versions(edit self, author: Author, id: ParagraphId) {
  claim @records_links(old self, author.stamp.revision)
  claim @stays_sound(old self)
  claim @keeps_unseen(old self, author)

  @keep_past_links(author, id)
  @update_paragraph(id, paragraph => paragraph.remove(author))
}
