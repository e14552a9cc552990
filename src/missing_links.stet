// Keeps a missing link from going to an unrelated note that has been given its title. Which notes
// are unrelated is decided in collection_placeholders.stet.
import ./collection { Collection }
import ./paragraphs { Link, Piece }
import ./stamps { Author }

// Returns content that's about to be saved, with no link that would go to a note whose maker knew
// nothing of it.
pub fn avoid_unrelated_notes(
  edit collection: Collection,
  author: Author,
  content: [Piece],
) -> List<Piece> {
  // Only a link to such a note is changed, and it keeps its label.
  claim result.size == content.size and every i, piece in content {
    is_kept_or_retargeted(old collection, author, piece, result[i])
  }

  claim collection.records_headings(old collection, author.stamp.revision)
  claim collection.extends_namings(old collection, author.stamp.revision)
  claim collection.merges_only(old collection, none)
  claim collection.stays_sound(old collection)

  var pieces = List<Piece>()
  for done, piece in content {
    invariant pieces.size == done

    pieces.push(
      if piece is :link(link) {
        :link(Link { ..link, note: collection.avoid_unrelated_note(author, link.note) })
      } else {
        piece
      }
    )
  }

  pieces
}

spec fn is_kept_or_retargeted(
  collection: Collection,
  author: Author,
  piece: Piece,
  kept: Piece,
) -> Bool {
  if piece is :link(link) and collection.leads_to_unrelated_note(author, link.note) {
    return kept is :link(other) and other.typed == link.typed and other.label == link.label
  }

  kept == piece
}
