// Limits a note's size, so that it can always be sent as one message.
import ./collection { Collection }
import ./markup
import ./names { NoteId }
import ./paragraphs { Paragraph }
import ./refusal { Refusal }

pub const max_note_size = 4 << 20

const paragraph_overhead = 100

// Each link counts as more than the longest that it could become, so a rename can't overfill a
// note.
const link_size = 300

pub fn size_of(paragraph: Paragraph) -> Int {
  paragraph_overhead + paragraph.versions.sum(version => {
    version.content.sum(piece => if piece is :words(words) { words.size } else { link_size })
  })
}

// Refuses texts that couldn't fit in any note, before the work of resolving their links.
pub fn check_texts(texts: [Str]) {
  size = texts.sum(text => {
    paragraph_overhead
      + markup.parse(text).sum(mark => if mark is :words(words) { words.size } else { link_size })
  })

  if size > max_note_size { fail Refusal.too_large }
}

pub fn check_note(collection: Collection, id: NoteId) {
  size = collection.note(id).paragraphs.sum(paragraph => size_of(collection.paragraph(paragraph)))
  if size > max_note_size { fail Refusal.too_large }
}
