// Turns the titles in a device's text into ids as it's saved, and the ids back into present titles
// as it's sent. So a rename changes no stored paragraph.
import ./bars
import ./collection { Collection, Heading }
import ./markup { link_text, Mark, Titled }
import ./names { Label, NoteId, ParagraphId, Title, TitleKey, title_key }
import ./paragraphs { Link, Passage, Piece, Version }
import ./stamps { Author, Revision }

// Returns the content for a paragraph's new text. A link that was already there keeps its note.
pub fn resolve(
  edit collection: Collection,
  author: Author,
  id: ParagraphId,
  text: Str,
) -> List<Piece> {
  spec was_shown = (old collection).links_shown_to(author, id)
  claim collection.records_headings(old collection, author.stamp.revision)
  claim if bars.parse_as_meant(old collection, author, was_shown, text) returns marks {
    result.size == marks.size and every i, mark in marks {
      if mark is :title(titled) {
        result[i] is :link(link)
          and is_meant(old collection, author, was_shown.notes_by_title(), titled, link)
      }
    }
  }

  // Each link is stored with the label that it was typed with.
  claim if bars.parse_as_meant(old collection, author, was_shown, text) returns marks {
    result.size == marks.size and every i, mark in marks { keeps_label(mark, result[i]) }
  }

  claim collection.extends_history(old collection, author.stamp.revision)
  claim collection.merges_only(old collection, none)
  claim if (old collection).is_sound() { collection.is_sound() }

  shown = collection.links_shown_to(author, id)
  shown_notes = shown.notes_by_title()
  parsed = bars.parse_as_meant(collection, author, shown, text)
  var content = List<Piece>()
  for done, mark in parsed {
    invariant content.size == done
    invariant every i in 0..done { keeps_label(parsed[i], content[i]) }
    invariant collection.keeps_meanings(old collection, author)
    invariant every i in 0..done {
      if parsed[i] is :title(titled) {
        content[i] is :link(link) and is_meant(old collection, author, shown_notes, titled, link)
      }
    }

    content.push(match mark {
      :words(words) => :words(words)
      :missing(note, titled) if collection.is_placeholder_for(note, titled.title) =>
        :link(Link { note, label: titled.label })
      :title(titled) | :missing(_, titled) => {
        typed = title_key(titled.title)
        note = shown_notes.get(typed) else collection.target_for(author, titled.title)
        :link(Link { note, typed, label: titled.label })
      }
      :pinned(note, label, as_typed) => if collection.notes.has(note) {
        :link(Link { note, label })
      } else {
        :words(as_typed)
      }
      :passage(passage) => :passage(passage)
      :embed(passage) => :embed(passage)
      :ambiguous(_, _) => panic("one reading has been chosen")
    })
  }

  content
}

// A link by an unknown id is stored as it was typed, label and all.
spec fn keeps_label(mark: Mark, piece: Piece) -> Bool {
  match piece {
    :words(words) => mark is :words(typed) | :pinned(_, _, typed) and words == typed
    :link(link) => link.label == mark.label()
    :passage(passage) | :embed(passage) => passage.label == mark.label()
  }
}

// A title that the paragraph showed keeps its note. Any other means the last note known by it.
spec fn is_meant(
  collection: Collection,
  author: Author,
  shown: Map<TitleKey, NoteId>,
  titled: Titled,
  link: Link,
) -> Bool {
  key = title_key(titled.title)
  if link.typed != key or link.label != titled.label { return false }
  if shown.get(key) is some(note) { return link.note == note }
  every note: NoteId {
    if collection.namings_match_keys() and collection.means(author, key, note) { link.note == note }
  }
}

// Returns an old version's content as the author would have typed it, with the titles that it was
// showing. The titles that were first typed may mean other notes to it by now.
pub fn retyped(collection: Collection, author: Author, version: Version) -> List<Piece> {
  // Each link still has its label and the note that it was written for, and all else is as it was.
  claim result.size == version.content.size and every i, piece in version.content {
    if piece is :link(link) {
      result[i] is :link(kept) and kept.note == link.note and kept.label == link.label
    } else {
      result[i] == piece
    }
  }

  if version.stamp.revision > author.seen { return version.content }
  version.content.map(piece => {
    :link(link) = piece else return piece
    :link(Link { ..link, typed: collection.title_at(author.seen, link.note) })
  })
}

// Returns content that's about to be saved, with no link that would go to a note whose maker knew
// nothing of it.
pub fn opened(edit collection: Collection, author: Author, content: [Piece]) -> List<Piece> {
  // Only a link to such a note is changed, and it keeps its label.
  claim result.size == content.size
    and every i, piece in content { is_opened_as(old collection, author, piece, result[i]) }

  claim collection.records_headings(old collection, author.stamp.revision)
  claim collection.extends_history(old collection, author.stamp.revision)
  claim collection.merges_only(old collection, none)
  claim if (old collection).is_sound() { collection.is_sound() }

  var pieces = List<Piece>()
  for done, piece in content {
    invariant pieces.size == done

    pieces.push(
      if piece is :link(link) {
        :link(Link { ..link, note: collection.open_target(author, link.note) })
      } else {
        piece
      }
    )
  }

  pieces
}

spec fn is_opened_as(collection: Collection, author: Author, piece: Piece, kept: Piece) -> Bool {
  if piece is :link(link) and collection.is_closed_to(author, link.note) {
    return kept is :link(other) and other.typed == link.typed and other.label == link.label
  }

  kept == piece
}

pub fn spell(collection: Collection, content: [Piece]) -> Text {
  content.map(piece => spell_piece(collection, piece)).join("")
}

pub fn spell_piece(collection: Collection, piece: Piece) -> Text {
  claim if piece is :link(link) { result == spell_link(collection, link) }

  // Whatever has happened to the note or paragraph that it leads to, a link ends with its label.
  claim if piece is :link(link) and link.label is some(label) { ends_with_label(result, label) }
  claim if piece is :passage(passage) | :embed(passage) and passage.label is some(label) {
    ends_with_label(result, label)
  }

  match piece {
    :words(words) => words
    :link(link) => spell_link(collection, link)
    :passage(passage) => spell_passage(collection, passage)
    :embed(passage) => "!{spell_passage(collection, passage)}"
  }
}

spec fn ends_with_label(text: Str, label: Label) -> Bool { text.ends_with("|{label}]]") }

// Only a live note can be told by its title, so a link to any other has to carry its id. So does
// one whose title and label would be read back as another title.
fn spell_link(collection: Collection, link: Link) -> Text {
  spec end = collection.successor(link.note)
  claim collection.has_become(link.note, end)
  claim collection.notes.row(end) is some(note) and match note.status {
    :live if spells_a_title(collection, note.title, link.label) =>
      result == link_text("{note.title}#note:{Str(end)}", link.label)
    :live => result == link_text(note.title, link.label)
    :deleted => result == link_text("{note.title}#deleted:{Str(end)}", link.label)
    :missing(_) => result == link_text("{note.title}#missing:{Str(end)}", link.label)
    :merged(_) => false
  }

  id = collection.successor(link.note)
  Heading { title, status } = collection.heading(id)
  match status {
    :live if spells_a_title(collection, title, link.label) =>
      link_text("{title}#note:{Str(id)}", link.label)
    :live => link_text(title, link.label)
    :deleted => link_text("{title}#deleted:{Str(id)}", link.label)
    :missing(_) => link_text("{title}#missing:{Str(id)}", link.label)
    :merged(_) => panic("a successor hasn't been merged")
  }
}

fn spells_a_title(collection: Collection, title: Title, label: Label?) -> Bool {
  claim if label is none { not result }
  claim every id: NoteId {
    if label is some(words) and collection.holds_title(id, title_key("{title}|{words}")) { result }
  }

  label is some(words) and collection.is_live_title(title_key("{title}|{words}"))
}

fn spell_passage(collection: Collection, passage: Passage) -> Text {
  claim if collection.home(passage.paragraph) is some(home)
      and collection.notes.row(home) is some(note) {
    if collection.versions(passage.paragraph).size > 0 {
      result == link_text("{note.title}#{Str(passage.paragraph)}", passage.label)
    } else {
      result == link_text("{note.title}#removed:{Str(passage.paragraph)}", passage.label)
    }
  }

  id = Str(passage.paragraph)
  home = collection.home_of(passage.paragraph)
    else return link_text("{passage.typed_title}#{id}", passage.label)
  marker = if collection.is_removed(passage.paragraph) { "removed:" } else { "" }
  link_text("{collection.heading(home).title}#{marker}{id}", passage.label)
}

// Versions that read the same have no conflict to show.
pub fn distinct_versions(collection: Collection, versions: [Version]) -> List<Version> {
  if versions.size < 2 { return copy versions }
  var texts = Set<Text>(), distinct = List<Version>()
  for version in versions {
    if texts.add(spell(collection, version.content)) { distinct.push(version) }
  }

  distinct
}

// Whether two lists of versions read the same, whoever wrote them, and will go on doing so.
pub fn read_the_same(collection: Collection, these: [Version], those: [Version]) -> Bool {
  (left, right) = (readings(collection, these), readings(collection, those))
  pairs_match(left, right, (a, b) => contents_read_the_same(collection, a, b))
}

fn readings(collection: Collection, versions: [Version]) -> List<[Piece]> {
  var distinct = List<[Piece]>()
  for version in versions {
    is_repeat = distinct.any(other => contents_read_the_same(collection, other, version.content))
    if not is_repeat { distinct.push(version.content) }
  }

  distinct
}

fn contents_read_the_same(collection: Collection, these: [Piece], those: [Piece]) -> Bool {
  pairs_match(these, those, (a, b) => {
    if a == b { return true }

    // Words may be spelled like a link, but they won't follow it through a rename.
    if a is :words(_) or b is :words(_) { return false }
    spell_piece(collection, a) == spell_piece(collection, b)
  })
}

fn pairs_match<T>(these: [T], those: [T], matches: fn(T, T) -> Bool) -> Bool {
  these.size == those.size and every i in 0..these.size { matches(these[i], those[i]) }
}
