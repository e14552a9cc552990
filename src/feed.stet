// Keeps the revision at which each note last changed. A device catches up by asking what has
// changed since the revision that it has, so one that's slow or offline needs no queue.
import server/store
import ./collection { Collection }
import ./difference { Difference }
import ./names { NoteId }
import ./stamps { Revision }

data ByRevision { revision: store.Index<Revision> }

ByRevision is store.Indexes<NoteId, Revision> {
  fn add_keys(edit self, _id: NoteId, revision: Revision) { @revision.add(revision) }
}

type LastChanged = store.Table<NoteId, Revision, store.InMemory, ByRevision>

pub type Feed { texts: LastChanged = store.Table() }

pub Feed is store.Tables

pub fn Feed.new() -> Feed { Feed {} }

pub fn Feed.texts_since(self, seen: Revision) -> List<NoteId> {
  @texts.all_by(it => it.revision).after(seen).keys()
}

pub fn Feed.record(edit self, after: Collection, difference: Difference, revision: Revision) {
  for id in stale_texts(after, difference) {
    if not id.is_placeholder() { @texts.put(id, revision) }
  }
}

fn stale_texts(collection: Collection, difference: Difference) -> Set<NoteId> {
  var stale = Set.of(difference.paragraphs)
  for id in difference.placed { stale.extend(collection.paragraphs_citing(id)) }
  for id in difference.headings {
    stale.extend(collection.paragraphs_linking_to(id))
    for paragraph in collection.note(id).paragraphs {
      stale.extend(collection.paragraphs_citing(paragraph))
    }
  }

  Set.of(
    difference.notes + collection.with_embedders(stale).map(id => collection.paragraph(id).note)
  )
}
