// Gives out titles, and keeps their history.
part of collection

// Returns the note that the author means by a title, or else a placeholder for it.
pub fn Collection.target_for(edit self, author: Author, title: Title) -> NoteId {
  claim if (old self).is_sound() { @is_sound() }

  namings = @namings.all().under(title_key(title)).values()
  if titles.meaning(namings, author) is some(id) { return id }
  if @placeholders_known_to(author, title).first() is some(id) { return id }

  id = names.placeholder_id(@notes.size())
  @notes.insert(id, Note { title, status: :missing(author.stamp) })
  id
}

// Returns the placeholders that the author knew of and thought were still missing, oldest first.
// Another device may have supplied their notes since.
fn Collection.placeholders_known_to(self, author: Author, title: Title) -> List<NoteId> {
  ids = @notes.all_with_key(it => it.placeholder_title, title_key(title)).keys()
  known = ids.filter_map(id => {
    :missing(first_link) = @heading_at(author.seen, id).status else return none
    if author.knows(first_link) { (first_link.revision, id) } else { none }
  })

  known.sorted_by(((revision, _)) => revision).map(((_, id)) => id)
}

// Someone who knows of a link to a missing note, and gives a note that title, has supplied it. To
// anyone else, the shared title is a coincidence.
fn Collection.take_over_placeholders(edit self, author: Author, id: NoteId, title: Title) {
  claim if (old self).is_sound() and not id.is_placeholder() { @is_sound() }

  for placeholder in @placeholders_known_to(author, title) {
    if @heading(placeholder).status is :missing(_) { @set_status(author, placeholder, :merged(id)) }
  }
}

// Records that the author asked for this title, and returns the one that the note gets.
fn Collection.claim_title(edit self, author: Author, id: NoteId, title: Title) -> Title {
  granted = @free_title(id, title)
  if granted == title {
    @add_naming(author, id, title, :as_asked)
  } else {
    @add_naming(author, id, title, :only_asked_for)
    @add_naming(author, id, granted, :only_granted)
  }

  granted
}

fn Collection.add_naming(edit self, author: Author, note: NoteId, title: Title, kind: titles.Kind) {
  stamp = author.stamp
  @namings.insert((title_key(title), stamp.revision), Naming { stamp, note, kind })
}

// An offline device can't know which titles are in use, so a clash gets a number and not a refusal.
fn Collection.free_title(self, id: NoteId, wanted: Title) -> Title {
  var title = copy wanted, number = 1
  while @notes.find(it => it.title, title_key(title)) is some((holder, _)) and holder != id {
    number += 1
    title = names.numbered(wanted, number)
  }

  title
}
