// Limits a note's size, so that it can always be sent as one message.
import ./collection { Collection }
import ./markup
import ./names { NoteId }
import ./paragraphs { Paragraph, Piece }
import ./refusal { Refusal }

pub const max_note_size = 4 << 20

const paragraph_overhead = 100

// Each link counts as more than the longest that it could become, so a rename can't overfill a
// note. Its label counts on top of that.
const link_size = 300

pub fn size_of(paragraph: Paragraph) -> Int { total(paragraph, piece_size) }

// The room that a paragraph takes where it's embedded. Its own embeds' labels aren't shown there.
pub fn shown_size_of(paragraph: Paragraph) -> Int {
  total(paragraph, piece => if piece is :embed(_) { link_size } else { piece_size(piece) })
}

fn total(paragraph: Paragraph, size: fn(Piece) -> Int) -> Int {
  paragraph_overhead + paragraph.versions.sum(version => version.content.sum(size))
}

fn piece_size(piece: Piece) -> Int {
  if piece is :words(words) { words.size } else { link_size + (piece.label()?.size else 0) }
}

// Refuses texts that couldn't fit in any note, before the work of resolving their links.
pub fn check_texts(texts: [Str]) {
  size = texts.sum(text => {
    paragraph_overhead
      + markup.parse(text).sum(mark => if mark is :words(words) { words.size } else { link_size })
  })

  if size > max_note_size { fail Refusal.too_large }
}

pub fn check_note(collection: Collection, id: NoteId) {
  size = collection.note(id).paragraphs.sum(paragraph => size_of(collection.paragraph(paragraph)))
  if size > max_note_size { fail Refusal.too_large }
}
