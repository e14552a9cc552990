// Limits a note's size, so that it can always be sent as one message.
import ./collection { Collection }
import ./names { NoteId }
import ./paragraphs { Paragraph }
import ./refusal { Refusal }

pub const max_note_size = 4 << 20

const paragraph_overhead = 100

// Each link counts as more than the longest that it could become, so a rename can't overfill a
// note.
const link_size = 300

pub fn size_of(paragraph: Paragraph) -> Int {
  paragraph_overhead + paragraph.versions.sum(version => {
    version.content.sum(piece => if piece is :words(words) { words.size } else { link_size })
  })
}

pub fn check_note(collection: Collection, id: NoteId) {
  size = collection.note(id).paragraphs.sum(paragraph => size_of(collection.paragraph(paragraph)))
  if size > max_note_size { fail Refusal.too_large }
}
