// Gives out titles, and keeps their history.
part of collection

pub fn Collection.meaning(self, key: TitleKey, author: Author) -> NoteId? {
  titles.meaning(@namings.all().under(key).values(), author)
}

// Records that the author asked for this title, and returns the one that the note gets.
fn Collection.claim_title(edit self, author: Author, id: NoteId, title: Title) -> Title {
  granted = @free_title(id, title)
  if granted == title {
    @add_naming(author, id, title, :as_asked)
  } else {
    @add_naming(author, id, title, :only_asked_for)
    @add_naming(author, id, granted, :only_granted)
  }

  granted
}

fn Collection.add_naming(edit self, author: Author, note: NoteId, title: Title, kind: titles.Kind) {
  stamp = author.stamp
  @namings.insert((title_key(title), stamp.revision), Naming { stamp, note, kind })
}

// An offline device can't know which titles are in use, so a clash gets a number and not a refusal.
fn Collection.free_title(self, id: NoteId, wanted: Title) -> Title {
  var title = copy wanted, number = 1
  while @notes.find(it => it.title, title_key(title)) is some((holder, _)) and holder != id {
    number += 1
    title = names.numbered(wanted, number)
  }

  title
}
