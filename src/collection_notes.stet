// A note's life: it's added, renamed, merged, deleted and revived.
part of collection

pub fn Collection.note(self, id: NoteId) -> Note { @notes.get(id) else panic("no such note") }

// Unlike `note`, this doesn't copy the list of paragraphs.
pub fn Collection.heading(self, id: NoteId) -> Heading {
  @notes.read(id, note => note.heading()) else panic("no such note")
}

// Whether a device has ever made this note.
pub fn Collection.has_note(self, id: NoteId) -> Bool { not id.is_placeholder() and @notes.has(id) }

// This is false if there's no such note.
pub fn Collection.is_live(self, id: NoteId) -> Bool {
  @notes.read(id, note => note.status) is some(:live)
}

// Returns the note that this one has become, through any number of merges.
pub fn Collection.successor(self, id: NoteId) -> NoteId {
  claim @has_become(id, result)
  claim @status(result) is some(status) and status is not :merged(_)
  claim if @placeholders_are_apart() and not id.is_placeholder() { not result.is_placeholder() }
  claim if @status(id) is not some(:merged(_)) { result == id }

  var current = copy id
  spec var hops = Hops { count: 0 }
  while @heading(current).status is :merged(into) {
    invariant hops.count >= 0 and @after_merges(id, hops.count) == current

    current = into
    spec hops = Hops { count: hops.count + 1 }
  }

  current
}

// Returns this note, and every one that has become part of it.
fn Collection.with_predecessors(self, id: NoteId) -> List<NoteId> {
  var found: List<NoteId> = [id], done = 0
  while done < found.size {
    found.append(@notes.all_with_key(it => it.merged_into, found[done]).keys())
    done += 1
  }

  found
}

fn Collection.update_note(edit self, id: NoteId, change: fn(edit Note)) {
  if not @notes.update(id, change) { panic("no such note") }
}

pub fn Collection.add_note(edit self, author: Author, id: NoteId, title: Title) {
  claim @records_headings(old self, author.stamp.revision)
  claim @extends_namings(old self, author.stamp.revision)
  claim if succeeds { @was_asked_for(title_key(title), author.stamp, id) }
  claim if succeeds { @stays_sound(old self) }
  claim @merges_only(old self, none)

  if @notes.has(id) or id.is_placeholder() { fail Refusal.id_taken }
  @notes.insert(id, Note { title: @claim_title(author, id, title) })
  @take_over_placeholders(author, id, title)
}

// With `revives`, a deleted note comes back under that title. Don't ask that of a merged one.
pub fn Collection.rename(
  edit self,
  author: Author,
  id: NoteId,
  title: Title,
  revives: Bool = false,
) {
  claim @records_headings(old self, author.stamp.revision)
  claim @extends_namings(old self, author.stamp.revision)
  claim @was_asked_for(title_key(title), author.stamp, id)
  claim if (old self).is_sound() and not id.is_placeholder() { @is_sound() }
  claim @merges_only(old self, none)
  claim if revives { @status(id) is some(:live) }

  @release_title(author, id)
  @take_over_placeholders(author, id, title)
  status = @heading(id).status
  if status is :live or revives {
    granted = @claim_title(author, id, title)
    return @set_heading(author, id, granted, :live)
  }

  // The note has gone, but the author's next edits may link to it by this title, or revive it.
  @add_naming(author, id, title, :only_asked_for)
  if status is :deleted { @set_heading(author, id, title, :deleted) }
}

// The first merge of a note stands. If `into` has been merged, this one follows it, unless that
// would make a circle.
pub fn Collection.merge(edit self, author: Author, id: NoteId, into: NoteId) {
  claim @records_headings(old self, author.stamp.revision)
  claim @extends_namings(old self, author.stamp.revision)
  claim if succeeds and (old self).is_sound() and not into.is_placeholder() { @is_sound() }
  claim @merges_only(old self, id)
  claim @drops_no_version(old self)
  claim if (old self).status(id) is some(:merged(_)) or (old self).successor(into) == id {
    succeeds and identical(@notes, old @notes) and identical(@paragraphs, old @paragraphs)
  } else if succeeds {
    @brings_back(old self, author, (old self).note(id).paragraphs)
  }

  @release_title(author, id)
  source = @note(id)
  target_id = @successor(into)
  if source.status is :merged(_) or target_id == id { return }

  @set_status(author, id, :merged(target_id))
  if source.status is :live { @revive(author, target_id) }
  prove if (old self).is_sound() and not into.is_placeholder() {
    @is_sound_but_for(source.paragraphs)
  }

  @transfer(author, source.paragraphs, :end_of(target_id))
}

// Removes those of the listed paragraphs that are still in the note. If that leaves anything, which
// the author can't have seen there, the note stays.
pub fn Collection.delete(edit self, author: Author, id: NoteId, listed: [ParagraphId]) {
  claim @keeps_edit_rules(old self, author, merged: none)
  claim @stays_sound(old self)
  claim @keeps_deleted(old self, author.stamp, id)

  @release_title(author, id)
  note = @note(id)
  @delete_paragraphs(author, id, listed)
  if note.status is not :live { return }
  if note.paragraphs.all(paragraph => @is_removed(paragraph)) { @set_status(author, id, :deleted) }
}

// Brings back a deleted note, because something has been written in it.
fn Collection.revive(edit self, author: Author, id: NoteId) {
  claim @records_headings(old self, author.stamp.revision)
  claim @extends_namings(old self, author.stamp.revision)
  claim @has_same_lists(old self)
  claim @notes.differs_only_at(old @notes, id)
  claim @status(id)
    == if (old self).status(id) is some(:deleted) {
      some(Status.live)
    } else {
      (old self).status(id)
    }

  heading = @heading(id)
  if heading.status is not :deleted { return }
  title = @free_title(id, heading.title)
  @add_naming(author, id, title, :only_granted)
  @set_heading(author, id, title, :live)
}
