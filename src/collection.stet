// The stored notes and paragraphs. No row is ever removed, so a stored id always finds its row.
import server/store
import ./names { NoteId, ParagraphId, Title, TitleKey, title_key }
import ./paragraphs { Paragraph, Piece }
import ./refusal { Refusal }
import ./stamps { Author, Revision }
import ./titles { Naming }

// Only a live note holds its title, or any paragraph that hasn't been removed.
pub type Status = live | merged(into: NoteId) | deleted

pub data Note { title: Title, status: Status = :live, paragraphs: List<ParagraphId> = [] }

// The part of a note that links to it depend on.
pub data Heading { title: Title, status: Status }

pub fn Note.heading(self) -> Heading { Heading { title: @title, status: @status } }

pub type Place = start_of(NoteId) | end_of(NoteId) | after(ParagraphId)

pub data NoteIndexes { title: store.Index<TitleKey>, merged_into: store.Index<NoteId> }

pub NoteIndexes is store.Indexes<NoteId, Note> {
  fn add_keys(edit self, _id: NoteId, note: Note) {
    match note.status {
      :live => @title.add_unique(title_key(note.title))
      :merged(into) => @merged_into.add(into)
      :deleted => {}
    }
  }
}

pub data ParagraphIndexes { linked_note: store.Index<NoteId>, cited: store.Index<ParagraphId> }

pub ParagraphIndexes is store.Indexes<ParagraphId, Paragraph> {
  fn add_keys(edit self, _id: ParagraphId, paragraph: Paragraph) {
    for piece in paragraph.pieces() {
      match piece {
        :words(_) => {}
        :link(link) => @linked_note.add(link.note)
        :passage(passage) => @cited.add(passage.paragraph)
      }
    }
  }
}

pub type Collection {
  pub readonly notes: store.Table<NoteId, Note, store.InMemory, NoteIndexes> = store.Table(),
  pub readonly paragraphs: store.Table<ParagraphId, Paragraph, store.InMemory, ParagraphIndexes> =
    store.Table(),
  pub readonly namings: store.Table<(TitleKey, Revision), Naming> = store.Table(),
}

pub Collection is store.Tables

pub fn Collection.new() -> Collection { Collection {} }

// ## Notes

pub fn Collection.note(self, id: NoteId) -> Note { @notes.get(id) else panic("no such note") }

// Unlike `note`, this doesn't copy the list of paragraphs.
pub fn Collection.heading(self, id: NoteId) -> Heading {
  @notes.read(id, note => note.heading()) else panic("no such note")
}

// Returns the note that this one has become, through any number of merges.
pub fn Collection.successor(self, id: NoteId) -> NoteId {
  var current = copy id
  while @heading(current).status is :merged(into) { current = into }
  current
}

// Returns this note, and every one that has become part of it.
fn Collection.with_predecessors(self, id: NoteId) -> List<NoteId> {
  var found: List<NoteId> = [id], done = 0
  while done < found.size {
    found.append(@notes.all_with_key(it => it.merged_into, found[done]).keys())
    done += 1
  }

  found
}

fn Collection.update_note(edit self, id: NoteId, change: fn(edit Note)) {
  if not @notes.update(id, change) { panic("no such note") }
}

pub fn Collection.add_note(edit self, author: Author, id: NoteId, title: Title) {
  if @notes.has(id) { fail Refusal.id_taken }
  @notes.insert(id, Note { title: @claim_title(author, id, title) })
}

pub fn Collection.rename(edit self, author: Author, id: NoteId, title: Title) {
  status = @heading(id).status
  if status is :live {
    granted = @claim_title(author, id, title)
    return @update_note(id, note => note.title = granted)
  }

  // The note has gone, but the author's next edits may link to it by this title, or revive it.
  @add_naming(title, Naming {
    stamp: author.stamp,
    note: id,
    was_asked_for: true,
    was_granted: false,
  })

  if status is :deleted { @update_note(id, note => note.title = title) }
}

// Either note may have been merged already. Joining their successors can't make a circle.
pub fn Collection.merge(edit self, author: Author, id: NoteId, into: NoteId) {
  (source_id, target_id) = (@successor(id), @successor(into))
  if source_id == target_id { return }

  source = @note(source_id)
  @update_note(source_id, note => note.status = :merged(target_id))
  if source.status is :live { @revive(author, target_id) }
  @move_paragraphs(author, source.paragraphs, :end_of(target_id))
}

// Removes those of the listed paragraphs that are still in the note. If that leaves anything, which
// the author can't have seen there, the note stays.
pub fn Collection.delete(edit self, author: Author, id: NoteId, listed: [ParagraphId]) {
  note = @note(id)
  if note.status is not :live { return }
  for paragraph in listed {
    if @home_of(paragraph) == id { @remove(author, paragraph) }
  }

  if note.paragraphs.all(paragraph => @is_removed(paragraph)) {
    @update_note(id, emptied => emptied.status = :deleted)
  }
}

// Brings back a deleted note, because something has been written in it.
fn Collection.revive(edit self, author: Author, id: NoteId) {
  heading = @heading(id)
  if heading.status is not :deleted { return }
  title = @free_title(id, heading.title)
  @add_naming(title, Naming {
    stamp: author.stamp,
    note: id,
    was_asked_for: false,
    was_granted: true,
  })

  @update_note(id, note => {
    note.title = title
    note.status = :live
  })
}

// ## Titles

pub fn Collection.meaning(self, key: TitleKey, author: Author) -> NoteId? {
  titles.meaning(@namings.all().under(key).values(), author)
}

// Records that the author asked for this title, and returns the one that the note gets.
fn Collection.claim_title(edit self, author: Author, id: NoteId, title: Title) -> Title {
  granted = @free_title(id, title)
  stamp = author.stamp
  was_free = granted == title
  @add_naming(title, Naming { stamp, note: id, was_asked_for: true, was_granted: was_free })
  if not was_free {
    @add_naming(granted, Naming { stamp, note: id, was_asked_for: false, was_granted: true })
  }

  granted
}

fn Collection.add_naming(edit self, title: Title, naming: Naming) {
  @namings.insert((title_key(title), naming.stamp.revision), naming)
}

// An offline device can't know which titles are in use, so a clash gets a number and not a refusal.
fn Collection.free_title(self, id: NoteId, wanted: Title) -> Title {
  var title = copy wanted, number = 1
  while @notes.find(it => it.title, title_key(title)) is some((holder, _)) and holder != id {
    number += 1
    title = names.numbered(wanted, number)
  }

  title
}

// ## Paragraphs

pub fn Collection.paragraph(self, id: ParagraphId) -> Paragraph {
  @paragraphs.get(id) else panic("no such paragraph")
}

// This is none if there's no such paragraph, as when a text cites one that hasn't been sent yet.
pub fn Collection.home_of(self, id: ParagraphId) -> NoteId? {
  @paragraphs.read(id, paragraph => paragraph.note)
}

pub fn Collection.is_removed(self, id: ParagraphId) -> Bool {
  @paragraphs.read(id, paragraph => paragraph.is_removed()) else panic("no such paragraph")
}

fn Collection.update_paragraph(edit self, id: ParagraphId, change: fn(edit Paragraph)) {
  if not @paragraphs.update(id, change) { panic("no such paragraph") }
}

// This includes links to the notes that were merged into this one.
pub fn Collection.paragraphs_linking_to(self, id: NoteId) -> List<ParagraphId> {
  @with_predecessors(id)
    .flat_map(note => @paragraphs.all_with_key(it => it.linked_note, note).keys())
}

pub fn Collection.paragraphs_citing(self, id: ParagraphId) -> List<ParagraphId> {
  @paragraphs.all_with_key(it => it.cited, id).keys()
}

// The new paragraphs have no versions yet.
pub fn Collection.add_paragraphs(edit self, ids: [ParagraphId], place: Place) {
  note = @list_at(ids, place)
  for id in ids {
    if @paragraphs.has(id) { fail Refusal.id_taken }
    @paragraphs.insert(id, Paragraph.new(note))
  }
}

// Takes each paragraph from whichever note it's now in.
pub fn Collection.move_paragraphs(edit self, author: Author, ids: [ParagraphId], place: Place) {
  moved = Set.of(ids)
  if moved.size < ids.size or (place is :after(neighbor) and moved.has(neighbor)) {
    fail Refusal.repeated_paragraph
  }

  for source in Set.of(ids.map(id => @paragraph(id).note)) {
    @update_note(source, note => note.paragraphs.retain(id => not moved.has(id)))
  }

  note = @list_at(ids, place)
  for id in ids { @update_paragraph(id, paragraph => paragraph.note = note) }
  if ids.any(id => not @is_removed(id)) { @revive(author, note) }
}

// Adds ids to a note's list, and returns that note.
fn Collection.list_at(edit self, ids: [ParagraphId], place: Place) -> NoteId {
  id = match place {
    :start_of(note) | :end_of(note) => @successor(note)
    :after(neighbor) => @paragraph(neighbor).note
  }

  @update_note(id, note => {
    index = match place {
      :start_of(_) => 0
      :end_of(_) => note.paragraphs.size
      :after(neighbor) => 1 + (note.paragraphs.find(neighbor) else panic("its note lists it"))
    }

    later = note.paragraphs.split_off(index)
    note.paragraphs.extend(ids)
    note.paragraphs.append(later)
  })

  id
}

pub fn Collection.rewrite(edit self, author: Author, id: ParagraphId, content: List<Piece>) {
  @update_paragraph(id, paragraph => paragraph.rewrite(author, content))
  @revive(author, @paragraph(id).note)
}

pub fn Collection.remove(edit self, author: Author, id: ParagraphId) {
  @update_paragraph(id, paragraph => paragraph.remove(author))
}
