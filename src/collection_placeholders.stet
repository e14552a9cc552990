// Decides which missing links belong together, and who may supply their note. Links that share a
// placeholder go to one note, so a device only speaks for them if it was showing one of them.
part of collection

// Returns the placeholder for a link that the author writes to a title that has no note.
fn Collection.placeholder_for(edit self, author: Author, title: Title) -> NoteId {
  shown = @placeholders_known_to(author, title)
    .first_where(id => @shows_link_to(author, id) and not @leads_to_unrelated_note(author, id))
  if shown is some(id) { return id }

  id = names.placeholder_id(@notes.size())
  @notes.insert(id, Note { title, status: :missing(author.stamp) })
  id
}

// Returns what to store as the note of a link that the author is writing, or putting back. That's
// `id`, unless it leads to an unrelated note, and then the link goes by its title again.
pub fn Collection.avoid_unrelated_note(edit self, author: Author, id: NoteId) -> NoteId {
  claim if not (old self).leads_to_unrelated_note(author, id) { result == id }
  claim @records_headings(old self, author.stamp.revision)
  claim @has_same_titles(old self)
  claim @stays_sound(old self)
  claim @merges_only(old self, none)

  if not @leads_to_unrelated_note(author, id) { return id }
  title = @heading(id).title
  if @has_given_title(author, title_key(title)) { return @target_for(author, title) }
  @placeholder_for(author, title)
}

// A placeholder's id says nothing without its title, since a restored server gives the ids out
// again.
pub fn Collection.is_placeholder_for(self, id: NoteId, title: Title) -> Bool {
  @notes.all_with_key(it => it.placeholder_title, title_key(title)).keys().has(id)
}

// Returns the placeholders that the author knew of and thought were still missing, oldest first.
// Another device may have supplied their notes since.
fn Collection.placeholders_known_to(self, author: Author, title: Title) -> List<NoteId> {
  claim every id in result { id.is_placeholder() }

  ids = @notes.all_with_key(it => it.placeholder_title, title_key(title)).keys()
  known = ids.filter_map(id => {
    :missing(first_link) = @heading_at(author.seen, id).status else return none
    if author.knows(first_link) { (first_link.revision, id) } else { none }
  })

  known.sorted_by(((revision, _)) => revision).map(((_, id)) => id)
}

// Someone who knows of a link to a missing note, and gives a note that title, has supplied it. To
// anyone else, the shared title is a coincidence.
fn Collection.take_over_placeholders(edit self, author: Author, id: NoteId, title: Title) {
  claim @records_headings(old self, author.stamp.revision)
  claim @has_same_titles(old self)
  claim if (old self).is_sound() and not id.is_placeholder() { @is_sound() }
  claim @merges_only(old self, none)

  for placeholder in @placeholders_known_to(author, title) {
    if @heading(placeholder).status is not :missing(_) { continue }

    // If its links had all been taken out, those are the only ones that the author can speak for.
    if not @shows_link_to(author, placeholder) {
      if @any_link_since(author.seen, placeholder, (stamp, _) => not author.knows(stamp)) {
        continue
      }

      @unprompted_supplies.put(placeholder, author.stamp)
    }

    @set_status(author, placeholder, :merged(id))
  }
}

// Whether a device that showed no link to this placeholder has supplied it, unknown to the author.
// That note then has nothing to do with a link that the author writes.
pub fn Collection.leads_to_unrelated_note(self, author: Author, id: NoteId) -> Bool {
  @unprompted_supplies.get(id) is some(supply) and not author.knows(supply)
}

// Whether the author's screen has had a link to a placeholder that it knows of, from its `seen` on.
fn Collection.shows_link_to(self, author: Author, id: NoteId) -> Bool {
  // The link that made it may be part of this very edit.
  if @heading_at(author.seen, id).status is :missing(first) and first.revision > author.seen {
    return true
  }

  @any_link_since(author.seen, id, (stamp, absences) => {
    author.knows(stamp) and not absences.any(it => it.deletion.revision <= author.seen < it.end)
  })
}

// Tries each version that links to a placeholder, unless it was gone for good by that revision.
fn Collection.any_link_since(
  self,
  revision: Revision,
  id: NoteId,
  test: fn(Stamp, [Absence]) -> Bool,
) -> Bool {
  for row in @paragraphs.all_by(it => it.placeholder).under(id) {
    written = row.walk_key().1
    is_found = row.read(paragraph => {
      paragraph.versions.any(it => it.stamp.revision == written and test(it.stamp, it.absences))
    })

    if is_found { return true }
  }

  for row in @past_links.all_by(it => it.placeholder).under(id).after((id, revision)) {
    if row.read(past => test(past.stamp, past.absences)) { return true }
  }

  false
}
