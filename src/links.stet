// Turns the titles in a device's text into ids as it's saved, and the ids back into present titles
// as it's sent. So a rename changes no stored paragraph.
import ./collection { Collection }
import ./markup
import ./names { title_key }
import ./paragraphs { Link, Passage, Piece, Version }
import ./stamps { Author }

pub fn resolve(collection: Collection, author: Author, text: Str) -> List<Piece> {
  var content = List<Piece>()
  for mark in markup.parse(text) {
    content.push(match mark {
      :words(words) => :words(words)
      :title(title) => match collection.meaning(title_key(title), author) {
        some(note) => :link(Link { note })
        none => :words("[[{title}]]")
      }
      :passage(passage) => :passage(passage)
    })
  }

  content
}

pub fn spell(collection: Collection, content: [Piece]) -> Text {
  content.map(piece => spell_piece(collection, piece)).join("")
}

fn spell_piece(collection: Collection, piece: Piece) -> Text {
  match piece {
    :words(words) => words
    :link(link) => "[[{collection.note(link.note).title}]]"
    :passage(passage) => spell_passage(collection, passage)
  }
}

fn spell_passage(collection: Collection, passage: Passage) -> Text {
  title: Text = match collection.home_of(passage.paragraph) {
    some(home) => collection.note(home).title
    none => passage.typed_title
  }

  "[[{title}#{Str(passage.paragraph)}]]"
}

// Versions that read the same have no conflict to show.
pub fn distinct_versions(collection: Collection, versions: [Version]) -> List<Version> {
  if versions.size < 2 { return copy versions }
  var texts = Set<Text>(), distinct = List<Version>()
  for version in versions {
    if texts.add(spell(collection, version.content)) { distinct.push(version) }
  }

  distinct
}
