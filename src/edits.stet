// What a device can do to the collection. Each edit works on a draft, which is discarded if the
// edit is refused.
import json { Json }
import ./collection { Collection }
import ./names { NoteId, Title }

pub type Edit = create(Create)

pub Edit is Json { tag = :member("type") }

pub data Create { note: NoteId, title: Title }

pub fn apply(edit collection: Collection, change: Edit) {
  match change {
    :create(create) => collection.add_note(create.note, create.title)
  }
}
