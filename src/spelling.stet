// Writes stored text as it's sent, with the present title of each link's note.
import ./collection { Collection, Heading }
import ./markup { link_text }
import ./names { Label, NoteId, Title, title_key }
import ./paragraphs { Link, Passage, Piece }

pub fn spell(collection: Collection, content: [Piece]) -> Text {
  content.map(piece => spell_piece(collection, piece)).join("")
}

pub fn spell_piece(collection: Collection, piece: Piece) -> Text {
  claim if piece is :link(link) { result == spell_link(collection, link) }

  // Whatever has happened to the note or paragraph that it leads to, a link ends with its label.
  claim if piece is :link(link) and link.label is some(label) { ends_with_label(result, label) }
  claim if piece is :passage(passage) | :embed(passage) and passage.label is some(label) {
    ends_with_label(result, label)
  }

  match piece {
    :words(words) => words
    :link(link) => spell_link(collection, link)
    :passage(passage) => spell_passage(collection, passage)
    :embed(passage) => "!{spell_passage(collection, passage)}"
  }
}

spec fn ends_with_label(text: Str, label: Label) -> Bool { text.ends_with("|{label}]]") }

// Only a live note can be told by its title, so a link to any other has to carry its id. So does
// one whose title and label would be read back as another title.
fn spell_link(collection: Collection, link: Link) -> Text {
  spec end = collection.successor(link.note)
  claim collection.has_become(link.note, end)
  claim collection.notes.row(end) is some(note) and match note.status {
    :live if spells_a_title(collection, note.title, link.label) =>
      result == link_text("{note.title}#note:{Str(end)}", link.label)
    :live => result == link_text(note.title, link.label)
    :deleted => result == link_text("{note.title}#deleted:{Str(end)}", link.label)
    :missing(_) => result == link_text("{note.title}#missing:{Str(end)}", link.label)
    :merged(_) => false
  }

  id = collection.successor(link.note)
  Heading { title, status } = collection.heading(id)
  match status {
    :live if spells_a_title(collection, title, link.label) =>
      link_text("{title}#note:{Str(id)}", link.label)
    :live => link_text(title, link.label)
    :deleted => link_text("{title}#deleted:{Str(id)}", link.label)
    :missing(_) => link_text("{title}#missing:{Str(id)}", link.label)
    :merged(_) => panic("a successor hasn't been merged")
  }
}

fn spells_a_title(collection: Collection, title: Title, label: Label?) -> Bool {
  claim if label is none { not result }
  claim every id: NoteId {
    if label is some(words) and collection.holds_title(id, title_key("{title}|{words}")) { result }
  }

  label is some(words) and collection.is_live_title(title_key("{title}|{words}"))
}

fn spell_passage(collection: Collection, passage: Passage) -> Text {
  claim if collection.home(passage.paragraph) is some(home)
      and collection.notes.row(home) is some(note) {
    if collection.versions(passage.paragraph).size > 0 {
      result == link_text("{note.title}#{Str(passage.paragraph)}", passage.label)
    } else {
      result == link_text("{note.title}#removed:{Str(passage.paragraph)}", passage.label)
    }
  }

  id = Str(passage.paragraph)
  home = collection.home_of(passage.paragraph)
    else return link_text("{passage.typed_title}#{id}", passage.label)
  marker = if collection.is_removed(passage.paragraph) { "removed:" } else { "" }
  link_text("{collection.heading(home).title}#{marker}{id}", passage.label)
}
