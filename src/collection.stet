// The stored notes and paragraphs. No row is ever removed, so a stored id always finds its row.
import server/store
import ./names { NoteId, ParagraphId, Title, TitleKey, title_key }
import ./paragraphs { Paragraph }
import ./refusal { Refusal }
import ./stamps { Author }

pub data Note { title: Title, paragraphs: List<ParagraphId> = [] }

pub type Place = start_of(NoteId) | after(ParagraphId)

pub data NoteIndexes { title: store.Index<TitleKey> }

pub NoteIndexes is store.Indexes<NoteId, Note> {
  fn add_keys(edit self, _id: NoteId, note: Note) { @title.add_unique(title_key(note.title)) }
}

pub type Collection {
  pub readonly notes: store.Table<NoteId, Note, store.InMemory, NoteIndexes> = store.Table(),
  pub readonly paragraphs: store.Table<ParagraphId, Paragraph> = store.Table(),
}

pub Collection is store.Tables

pub fn Collection.new() -> Collection { Collection {} }

// ## Notes

pub fn Collection.note(self, id: NoteId) -> Note { @notes.get(id) else panic("no such note") }

fn Collection.update_note(edit self, id: NoteId, change: fn(edit Note)) {
  if not @notes.update(id, change) { panic("no such note") }
}

pub fn Collection.add_note(edit self, id: NoteId, title: Title) {
  if @notes.has(id) { fail Refusal.id_taken }
  @notes.insert(id, Note { title: @free_title(title) })
}

// An offline device can't know which titles are in use, so a clash gets a number and not a refusal.
fn Collection.free_title(self, wanted: Title) -> Title {
  var title = copy wanted, number = 1
  while @notes.find(it => it.title, title_key(title)) is not none {
    number += 1
    title = names.numbered(wanted, number)
  }

  title
}

// ## Paragraphs

pub fn Collection.paragraph(self, id: ParagraphId) -> Paragraph {
  @paragraphs.get(id) else panic("no such paragraph")
}

fn Collection.update_paragraph(edit self, id: ParagraphId, change: fn(edit Paragraph)) {
  if not @paragraphs.update(id, change) { panic("no such paragraph") }
}

// The new paragraphs have no versions yet.
pub fn Collection.add_paragraphs(edit self, ids: [ParagraphId], place: Place) {
  note = @list_at(ids, place)
  for id in ids {
    if @paragraphs.has(id) { fail Refusal.id_taken }
    @paragraphs.insert(id, Paragraph.new(note))
  }
}

// Adds ids to a note's list, and returns that note.
fn Collection.list_at(edit self, ids: [ParagraphId], place: Place) -> NoteId {
  id = match place {
    :start_of(note) => note
    :after(neighbor) => @paragraph(neighbor).note
  }

  @update_note(id, note => {
    index = match place {
      :start_of(_) => 0
      :after(neighbor) => 1 + (note.paragraphs.find(neighbor) else panic("its note lists it"))
    }

    later = note.paragraphs.split_off(index)
    note.paragraphs.extend(ids)
    note.paragraphs.append(later)
  })

  id
}

pub fn Collection.rewrite(edit self, author: Author, id: ParagraphId, content: Text) {
  @update_paragraph(id, paragraph => paragraph.rewrite(author, content))
}

pub fn Collection.remove(edit self, author: Author, id: ParagraphId) {
  @update_paragraph(id, paragraph => paragraph.remove(author))
}
