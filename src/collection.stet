// The stored notes.
import server/store
import ./names { NoteId, Title, TitleKey, title_key }
import ./refusal { Refusal }

pub data Note { title: Title }

pub data NoteIndexes { title: store.Index<TitleKey> }

pub NoteIndexes is store.Indexes<NoteId, Note> {
  fn add_keys(edit self, _id: NoteId, note: Note) { @title.add_unique(title_key(note.title)) }
}

pub type Collection {
  pub readonly notes: store.Table<NoteId, Note, store.InMemory, NoteIndexes> = store.Table(),
}

pub Collection is store.Tables

pub fn Collection.new() -> Collection { Collection {} }

pub fn Collection.add_note(edit self, id: NoteId, title: Title) {
  if @notes.has(id) { fail Refusal.id_taken }
  @notes.insert(id, Note { title: @free_title(title) })
}

// An offline device can't know which titles are in use, so a clash gets a number and not a refusal.
fn Collection.free_title(self, wanted: Title) -> Title {
  var title = copy wanted, number = 1
  while @notes.find(it => it.title, title_key(title)) is not none {
    number += 1
    title = names.numbered(wanted, number)
  }

  title
}
