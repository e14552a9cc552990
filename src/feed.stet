// Keeps the revision at which each note's text, and its backlinks, last changed. A device catches
// up by asking what has changed since the revision that it has, so one that's slow or offline needs
// no queue.
import server/store
import ./backlinks
import ./collection { Collection }
import ./difference { Difference }
import ./names { NoteId }
import ./stamps { Revision }

data ByRevision { revision: store.Index<Revision> }

ByRevision is store.Indexes<NoteId, Revision> {
  fn add_keys(edit self, _id: NoteId, revision: Revision) { @revision.add(revision) }
}

type LastChanged = store.Table<NoteId, Revision, store.InMemory, ByRevision>

pub type Feed { texts: LastChanged = store.Table(), backlinks: LastChanged = store.Table() }

pub Feed is store.Tables

pub fn Feed.new() -> Feed { Feed {} }

pub fn Feed.texts_since(self, seen: Revision) -> List<NoteId> { since(@texts, seen) }

pub fn Feed.backlinks_since(self, seen: Revision) -> List<NoteId> { since(@backlinks, seen) }

fn since(changes: LastChanged, seen: Revision) -> List<NoteId> {
  changes.all_by(it => it.revision).after(seen).keys()
}

pub fn Feed.record(
  edit self,
  before: Collection,
  after: Collection,
  difference: Difference,
  revision: Revision,
) {
  mark(edit @texts, stale_texts(before, after, difference), revision)
  mark(edit @backlinks, backlinks.stale(before, after, difference), revision)
}

fn mark(edit changes: LastChanged, ids: Set<NoteId>, revision: Revision) {
  for id in ids {
    if not id.is_placeholder() { changes.put(id, revision) }
  }
}

// Returns the notes that an edit may have made read differently.
fn stale_texts(before: Collection, after: Collection, difference: Difference) -> Set<NoteId> {
  var respelled = Set.of(difference.paragraphs)
  for id in difference.placed { respelled.extend(after.paragraphs_citing(id)) }
  for id in difference.headings {
    respelled.extend(after.paragraphs_linking_to(id))
    respelled.extend(after.paragraphs_citing_note(id))

    // A labeled link carries its note's id for as long as it would read as a live note's title.
    if before.is_live(id) {
      respelled.extend(after.paragraphs_labeled_like(before.heading(id).title))
    }

    if after.is_live(id) {
      respelled.extend(after.paragraphs_labeled_like(after.heading(id).title))
    }
  }

  homes = after.with_embedders(respelled).filter_map(id => after.home_of(id))
  Set.of(difference.notes + homes)
}
