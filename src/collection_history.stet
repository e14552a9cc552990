// Works out which links a device was showing in a paragraph. A device doesn't rewrite links itself,
// so after it has given a title to another note while offline, its older links still bear that
// title, and mustn't switch when it sends their paragraph again.
part of collection

// What's kept of a version once it has been replaced or removed.
data VersionLinks { stamp: Stamp, links: List<Link> }

// Returns the notes that the author's copy of this paragraph links to, by the titles that it shows.
pub fn Collection.links_shown_to(self, author: Author, id: ParagraphId) -> Map<TitleKey, NoteId> {
  replaced_since = @past_links.all().under(id).after((id, author.seen)).values()
  known = (replaced_since + @paragraph(id).versions.map(version => links_of(version))).filter(
    version => author.knows(version.stamp)
  )
  latest = known.max_by(version => version.stamp.revision) else return Map()

  // Its own text stays as it was typed until it hears from the server.
  if latest.stamp.revision > author.seen {
    return Map.of_pairs(latest.links.filter_map(link => link.typed.map(key => (key, link.note))))
  }

  var shown = Map<TitleKey, NoteId>()
  for link in known.flat_map(version => version.links) {
    if @title_at(author.seen, link.note) is some(title) { shown[title_key(title)] = link.note }
  }

  shown
}

// Returns the title that a link to this note had at that revision, if the note was live.
fn Collection.title_at(self, revision: Revision, linked: NoteId) -> Title? {
  var id = copy linked
  loop {
    heading = @heading_at(revision, id)
    match heading.status {
      :live => return heading.title
      :merged(into) => id = into
      :deleted | :missing(_) => return none
    }
  }
}

// For a note that's newer than the revision, this is its first heading.
fn Collection.heading_at(self, revision: Revision, id: NoteId) -> Heading {
  next_change = @past_headings.all().under(id).after((id, revision)).limit(1).values()
  next_change.first() else @heading(id)
}

fn links_of(version: Version) -> VersionLinks {
  links = version.content.filter_map(piece => if piece is :link(link) { link } else { none })
  VersionLinks { stamp: version.stamp, links }
}

// Call this before the author replaces or removes the versions that it knows.
fn Collection.keep_past_links(edit self, author: Author, id: ParagraphId) {
  for version in @paragraph(id).versions.filter(version => author.knows(version.stamp)) {
    past = links_of(version)

    // Most edits replace a device's own plain text, and no later edit needs to know about that.
    if past.links.is_empty() and past.stamp.device == author.stamp.device { continue }
    @past_links.insert((id, author.stamp.revision, past.stamp.revision), past)
  }
}

fn Collection.set_heading(edit self, author: Author, id: NoteId, title: Title, status: Status) {
  @past_headings.insert((id, author.stamp.revision), @heading(id))
  @update_note(id, note => {
    note.title = title
    note.status = status
  })
}

fn Collection.set_status(edit self, author: Author, id: NoteId, status: Status) {
  @set_heading(author, id, @heading(id).title, status)
}
