// Keeps the revision at which each note last changed. A device catches up by asking what has
// changed since the revision that it has, so one that's slow or offline needs no queue.
import server/store
import ./collection { Collection }
import ./names { NoteId, ParagraphId }
import ./stamps { Revision }

data ByRevision { revision: store.Index<Revision> }

ByRevision is store.Indexes<NoteId, Revision> {
  fn add_keys(edit self, _id: NoteId, revision: Revision) { @revision.add(revision) }
}

type LastChanged = store.Table<NoteId, Revision, store.InMemory, ByRevision>

pub type Feed { texts: LastChanged = store.Table() }

pub Feed is store.Tables

pub fn Feed.new() -> Feed { Feed {} }

pub fn Feed.texts_since(self, seen: Revision) -> List<NoteId> {
  @texts.all_by(it => it.revision).after(seen).keys()
}

// Works from the rows that differ, so that no kind of edit can forget to report what it touched.
pub fn Feed.record(edit self, before: Collection, after: Collection, revision: Revision) {
  difference = compare(before, after)
  for id in stale_texts(after, difference) {
    if not id.is_placeholder() { @texts.put(id, revision) }
  }
}

// What one edit changed.
data Difference {
  notes: List<NoteId> = [],            // Every note whose row differs.
  headings: List<NoteId> = [],         // Those that are new, renamed, merged, deleted or revived.
  paragraphs: List<ParagraphId> = [],  // Every paragraph whose row differs.
  placed: List<ParagraphId> = [],      // Those that are new, removed, restored or in another note.
}

fn compare(before: Collection, after: Collection) -> Difference {
  var difference = Difference {}
  _ = after.notes.all_changes(before.notes, (id, earlier, later) => {
    difference.notes.push(id)
    if earlier.map(note => note.heading()) != later.map(note => note.heading()) {
      difference.headings.push(id)
    }

    true
  })

  _ = after.paragraphs.all_changes(before.paragraphs, (id, earlier, later) => {
    difference.paragraphs.push(id)
    if earlier?.note != later?.note or before.is_removed(id) != after.is_removed(id) {
      difference.placed.push(id)
    }

    true
  })

  difference
}

fn stale_texts(collection: Collection, difference: Difference) -> Set<NoteId> {
  var stale = Set.of(difference.paragraphs)
  for id in difference.placed { stale.extend(collection.paragraphs_citing(id)) }
  for id in difference.headings {
    stale.extend(collection.paragraphs_linking_to(id))
    for paragraph in collection.note(id).paragraphs {
      stale.extend(collection.paragraphs_citing(paragraph))
    }
  }

  Set.of(difference.notes + stale.map(id => collection.paragraph(id).note))
}
