// Keeps the revision at which each note last changed. A device catches up by asking what has
// changed since the revision that it has, so one that's slow or offline needs no queue.
import server/store
import ./collection { Collection }
import ./names { NoteId }
import ./stamps { Revision }

data ByRevision { revision: store.Index<Revision> }

ByRevision is store.Indexes<NoteId, Revision> {
  fn add_keys(edit self, _id: NoteId, revision: Revision) { @revision.add(revision) }
}

type LastChanged = store.Table<NoteId, Revision, store.InMemory, ByRevision>

pub type Feed { texts: LastChanged = store.Table() }

pub Feed is store.Tables

pub fn Feed.new() -> Feed { Feed {} }

pub fn Feed.texts_since(self, seen: Revision) -> List<NoteId> {
  @texts.all_by(it => it.revision).after(seen).keys()
}

// Works from the rows that differ, so that no kind of edit can forget to report what it touched.
pub fn Feed.record(edit self, before: Collection, after: Collection, revision: Revision) {
  _ = after.notes.all_changes(before.notes, (id, old_note, note) => {
    @texts.put(id, revision)
    if old_note?.title != note?.title {
      for source in after.paragraphs_linking_to(id) {
        @texts.put(after.paragraph(source).note, revision)
      }
    }

    true
  })

  _ = after.paragraphs.all_changes(before.paragraphs, (id, _, _) => {
    @texts.put(after.paragraph(id).note, revision)
    true
  })
}
