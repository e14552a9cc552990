// Turns the titles in a device's text into ids as it's saved. So a rename changes no stored
// paragraph, and spelling.stet writes the present titles as the text is sent.
import ./bars
import ./collection { Collection }
import ./markup { Mark, Titled }
import ./names { NoteId, ParagraphId, TitleKey, title_key }
import ./paragraphs { Link, Piece }
import ./stamps { Author }

// Returns the content for a paragraph's new text. A link that was already there keeps its note.
pub fn resolve(
  edit collection: Collection,
  author: Author,
  id: ParagraphId,
  text: Str,
) -> List<Piece> {
  spec was_shown = (old collection).links_shown_to(author, id)
  claim collection.records_headings(old collection, author.stamp.revision)
  claim if bars.parse_as_meant(old collection, author, was_shown, text) returns marks {
    result.size == marks.size and every i, mark in marks {
      if mark is :title(titled) {
        result[i] is :link(link)
          and is_meant(old collection, author, was_shown.notes_by_title(), titled, link)
      }
    }
  }

  // Each link is stored with the label that it was typed with.
  claim if bars.parse_as_meant(old collection, author, was_shown, text) returns marks {
    result.size == marks.size and every i, mark in marks { keeps_label(mark, result[i]) }
  }

  claim collection.extends_namings(old collection, author.stamp.revision)
  claim collection.merges_only(old collection, none)
  claim collection.stays_sound(old collection)

  shown = collection.links_shown_to(author, id)
  shown_notes = shown.notes_by_title()
  parsed = bars.parse_as_meant(collection, author, shown, text)
  var content = List<Piece>()
  for done, mark in parsed {
    invariant content.size == done
    invariant every i in 0..done { keeps_label(parsed[i], content[i]) }
    invariant collection.keeps_meanings(old collection, author)
    invariant every i in 0..done {
      if parsed[i] is :title(titled) {
        content[i] is :link(link) and is_meant(old collection, author, shown_notes, titled, link)
      }
    }

    content.push(match mark {
      :words(words) => :words(words)
      :missing(note, titled) if collection.is_placeholder_for(note, titled.title) =>
        :link(Link { note, label: titled.label })
      :title(titled) | :missing(_, titled) => {
        typed = title_key(titled.title)
        note = shown_notes.get(typed) else collection.target_for(author, titled.title)
        :link(Link { note, typed, label: titled.label })
      }
      :pinned(note, label, as_typed) => if collection.notes.has(note) {
        :link(Link { note, label })
      } else {
        :words(as_typed)
      }
      :passage(passage) => :passage(passage)
      :embed(passage) => :embed(passage)
      :ambiguous(_, _) => panic("one reading has been chosen")
    })
  }

  content
}

// A link by an unknown id is stored as it was typed, label and all.
spec fn keeps_label(mark: Mark, piece: Piece) -> Bool {
  match piece {
    :words(words) => mark is :words(typed) | :pinned(_, _, typed) and words == typed
    :link(link) => link.label == mark.label()
    :passage(passage) | :embed(passage) => passage.label == mark.label()
  }
}

// A title that the paragraph showed keeps its note. Any other means the last note known by it.
spec fn is_meant(
  collection: Collection,
  author: Author,
  shown: Map<TitleKey, NoteId>,
  titled: Titled,
  link: Link,
) -> Bool {
  key = title_key(titled.title)
  if link.typed != key or link.label != titled.label { return false }
  if shown.get(key) is some(note) { return link.note == note }
  every note: NoteId {
    if collection.namings_match_keys() and collection.means(author, key, note) { link.note == note }
  }
}
