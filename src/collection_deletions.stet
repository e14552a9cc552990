// Keeps the text that deleting or reverting a note took, since an offline device may have moved it
// out first.
part of collection

data Deletion { stamp: Stamp, note: NoteId }

// The first deletion took this version, and any others would have.
data DeletedVersion { version: Version, deletions: List<Deletion> }

// A move within the deleted note wouldn't have saved it, even by arriving first.
fn DeletedVersion.is_saved_by(self, author: Author, destination: NoteId) -> Bool {
  @deletions.all(deletion => not author.knows(deletion.stamp) and deletion.note != destination)
}

fn DeletedVersion.restored_at(self, end: Revision) -> Version {
  absence = Absence { deletion: @deletions[0].stamp, end }
  Version { ..@version, absences: @version.absences + [absence] }
}

fn Collection.set_deleted(edit self, id: ParagraphId, take deleted: List<DeletedVersion>) {
  if deleted.is_empty() { @deleted_versions.remove(id) } else { @deleted_versions.put(id, deleted) }
}

// Whether the paragraph has text that the author would bring back by moving it to this note.
pub fn Collection.has_text_to_save(self, author: Author, id: ParagraphId, note: NoteId) -> Bool {
  @deleted_versions.read(id, deleted => deleted.any(it => it.is_saved_by(author, note))) else false
}

// Takes the text that the author knows from those of the listed paragraphs that are in this note.
pub fn Collection.delete_paragraphs(edit self, author: Author, id: NoteId, listed: [ParagraphId]) {
  claim @records_links(old self, author.stamp.revision)
  claim @stays_sound(old self)
  claim @keeps_unseen(old self, author)
  claim @keeps_deleted(old self, author.stamp, id)
  claim @keeps_text_outside(old self, id)
  claim every other: ParagraphId { @home(other) == (old self).home(other) }

  once_each = Set.of(listed)
  for paragraph in once_each {
    invariant @keeps_deleted(old self, author.stamp, id)
    invariant @keeps_text_outside(old self, id)
    invariant @stays_sound(old self)
    invariant every other: ParagraphId {
      if _rest.has(other) { @versions(other) == (old self).versions(other) }
    }

    if @home_of(paragraph) == id { @delete_versions(author, paragraph) }
  }
}

fn Collection.delete_versions(edit self, author: Author, id: ParagraphId) {
  claim @records_links(old self, author.stamp.revision)
  claim @stays_sound(old self)
  claim @keeps_unseen(old self, author)
  claim (old self).home(id) is some(note) and @keeps_deleted(old self, author.stamp, note)
  claim every other: ParagraphId { other == id or @has_same_text_in(old self, other) }
  claim every other: ParagraphId { @home(other) == (old self).home(other) }

  paragraph = @paragraph(id)
  deletion = Deletion { stamp: author.stamp, note: paragraph.note }
  var earlier = @deleted_versions.get(id) else []
  for edit deleted in earlier {
    if deleted.version.is_known_to(author) { deleted.deletions.push(deletion) }
  }

  known = paragraph.versions.filter(version => version.is_known_to(author))
  taken = known.map(version => DeletedVersion { version, deletions: [deletion] })
  @set_deleted(id, earlier + taken)
  @drop_versions(author, id)
}

// Call this when the author replaces or removes the versions that it knows.
fn Collection.forget_deleted(edit self, author: Author, id: ParagraphId) {
  deleted = @deleted_versions.get(id) else return
  @set_deleted(id, deleted.filter(it => not it.version.is_known_to(author)))
}

// Call this once the author has moved the paragraphs.
fn Collection.bring_all_back(edit self, author: Author, ids: [ParagraphId], destination: NoteId) {
  proved require every id: ParagraphId { ids.count_of(id) <= 1 }
  claim every id: ParagraphId { @home(id) == (old self).home(id) }
  claim @drops_no_version(old self)
  claim every id in ids { @has_brought_back(old self, author, id, destination) }
  claim every id: ParagraphId { ids.has(id) or @has_same_text_in(old self, id) }

  for done, moved in ids {
    invariant every id: ParagraphId {
      if not ids[..done].has(id) { @has_same_text_in(old self, id) }
    }

    invariant every id: ParagraphId {
      if ids[..done].has(id) { @has_brought_back(old self, author, id, destination) }
    }

    @bring_back(author, moved, destination)
  }
}

fn Collection.bring_back(edit self, author: Author, id: ParagraphId, destination: NoteId) {
  claim @has_brought_back(old self, author, id, destination)
  claim every other: ParagraphId { other == id or @has_same_text_in(old self, other) }
  claim every other: ParagraphId { @home(other) == (old self).home(other) }

  deleted = @deleted_versions.get(id) else return
  saved = deleted
    .filter(it => it.is_saved_by(author, destination))
    .map(it => it.restored_at(author.stamp.revision))
  if saved.is_empty() { return }

  @set_deleted(id, deleted.filter(it => not it.is_saved_by(author, destination)))
  @update_paragraph(id, paragraph => paragraph.restore(saved))
}
