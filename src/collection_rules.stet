// The rules that are checked after every edit. Nothing is saved if one is broken. They read only
// the rows that the edit changed, and the notes that hold those.
part of collection

pub fn Collection.guard_rules(self, before: Collection, edit tx: saved_state.Tx) {
  past_is_fixed = @namings.all_old_rows(before.namings, _ => false)
    and @past_headings.all_old_rows(before.past_headings, _ => false)
    and @past_links.all_old_rows(before.past_links, _ => false)
  tx.guard_rule("what a title or a link once meant is never changed", past_is_fixed)

  merges_are_final = @notes.all_old_rows(before.notes, note => note.status is not :merged(_))
  tx.guard_rule("a merged note always leads to the same place", merges_are_final)

  tx.guard_rule("a paragraph is listed once, by its own note", @lists_match_homes(before))
  tx.guard_rule("only a live note has text", @text_is_in_live_notes(before))
}

fn Collection.lists_match_homes(self, before: Collection) -> Bool {
  var notes = Set<NoteId>(), expected = List<ParagraphId>()
  _ = @notes.all_changes(before.notes, (id, earlier, later) => {
    if earlier?.paragraphs != later?.paragraphs {
      notes.add(id)
      if earlier is some(note) { expected.extend(note.paragraphs) }
    }

    true
  })

  _ = @paragraphs.all_changes(before.paragraphs, (id, earlier, later) => {
    if earlier?.note != later?.note {
      if earlier is some(paragraph) { notes.add(paragraph.note) }
      if later is some(paragraph) { notes.add(paragraph.note) }
      expected.push(id)
    }

    true
  })

  var listed = Set<ParagraphId>()
  for id in notes {
    note = @notes.get(id) else return false
    for paragraph in note.paragraphs {
      if @home_of(paragraph) != id or not listed.add(paragraph) { return false }
    }
  }

  expected.all(paragraph => listed.has(paragraph))
}

fn Collection.text_is_in_live_notes(self, before: Collection) -> Bool {
  gone_notes_are_empty = @notes.all_changes(before.notes, (_, _, later) => {
    later is some(note) and (note.status is :live or note.paragraphs.all(id => @is_removed(id)))
  })

  gone_notes_are_empty and @paragraphs.all_changes(before.paragraphs, (_, _, later) => {
    later is some(paragraph)
      and (paragraph.is_removed() or @heading(paragraph.note).status is :live)
  })
}
