// Changes a note's title and status, and keeps the ones that it had, so that they can be read as
// of any revision.
part of collection

// Returns the title that a link to this note had at that revision, if the note was live.
pub fn Collection.title_at(self, revision: Revision, linked: NoteId) -> TitleKey? {
  var id = copy linked
  loop {
    heading = @heading_at(revision, id)
    match heading.status {
      :live => return title_key(heading.title)
      :merged(into) => id = into
      :deleted | :missing(_) => return none
    }
  }
}

// For a note that's newer than the revision, this is its first heading.
pub fn Collection.heading_at(self, revision: Revision, id: NoteId) -> Heading {
  claim if @has_changed_since(id, revision) {
    any at: Revision {
      @is_next_change(id, revision, at) and @past_headings.row((id, at)) == result
    }
  } else {
    @notes.row(id) is some(note) and result.title == note.title and result.status == note.status
  }

  next_change = @past_headings.all().under(id).after((id, revision)).limit(1).to_list()
  prove every row in next_change {
    row.0.0 == id and row.0.1 > revision and @past_headings.row(row.0) == row.1
  }

  ((_, next), heading) = next_change.first() else return @heading(id)
  prove @is_next_change(id, revision, next) and @past_headings.row((id, next)) == heading
  heading
}

fn Collection.set_heading(edit self, author: Author, id: NoteId, title: Title, status: Status) {
  @past_headings.insert((id, author.stamp.revision), @heading(id))
  @update_note(id, note => {
    note.title = title
    note.status = status
  })
}

fn Collection.set_status(edit self, author: Author, id: NoteId, status: Status) {
  @set_heading(author, id, @heading(id).title, status)
}
