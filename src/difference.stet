// What one edit changed. It's found from the rows that differ, so no kind of edit can forget to
// report what it touched.
import ./collection { Collection }
import ./names { NoteId, ParagraphId }

pub data Difference {
  notes: List<NoteId> = [],            // Every note whose row differs.
  headings: List<NoteId> = [],         // Those that are new, renamed, merged, deleted or revived.
  paragraphs: List<ParagraphId> = [],  // Every paragraph whose row differs.
  placed: List<ParagraphId> = [],      // Those that are new, removed, restored or in another note.
}

pub fn compare(before: Collection, after: Collection) -> Difference {
  var difference = Difference {}
  _ = after.notes.all_changes(before.notes, (id, earlier, later) => {
    difference.notes.push(id)
    if earlier.map(note => note.heading()) != later.map(note => note.heading()) {
      difference.headings.push(id)
    }

    true
  })

  _ = after.paragraphs.all_changes(before.paragraphs, (id, earlier, later) => {
    difference.paragraphs.push(id)
    if earlier?.note != later?.note or before.is_removed(id) != after.is_removed(id) {
      difference.placed.push(id)
    }

    true
  })

  difference
}

// The notes that now hold a paragraph that changed.
pub fn Difference.homes(self, after: Collection) -> Set<NoteId> {
  Set.of(@paragraphs.map(id => after.paragraph(id).note))
}
