// Which note a title meant to a device, given all the notes that have had that title.
import ./names { NoteId }
import ./stamps { Author, Stamp }

// Records an edit that gave a note a title, or tried to.
pub data Naming { stamp: Stamp, note: NoteId, kind: Kind }

// If a device asks for "Ideas" and its note gets "Ideas (2)", each title has a naming.
pub table Kind   | was_asked_for: Bool | was_granted: Bool {
  as_asked       | true                | true
  only_asked_for | true                | false
  only_granted   | false               | true
}

// Until a device hears from the server, it shows the title that it asked for. After that, it shows
// the one that was granted.
pub fn Naming.was_shown_to(self, author: Author) -> Bool {
  if @stamp.revision <= author.seen { return @kind.was_granted }
  @kind.was_asked_for and @stamp.device == author.stamp.device
}

// Returns the last note that the author knew by this title, whose namings are given oldest first.
// So a title still leads to a note that has given it up, until the author sees another take it.
pub fn meaning(namings: [Naming], author: Author) -> NoteId? {
  claim (result is none) == every naming in namings { not had_shown(naming, author) }
  claim every i in 0..namings.size {
    if had_shown(namings[i], author)
        and every later in i + 1..namings.size { not had_shown(namings[later], author) } {
      result == namings[i].note
    }
  }

  // A note that took the title without the author's knowledge never gets the link.
  claim if result is some(note) {
    any naming in namings {
      naming.note == note
        and (naming.stamp.revision <= author.seen or naming.stamp.device == author.stamp.device)
    }
  }

  namings.last_where(naming => naming.was_shown_to(author))?.note
}

pub spec fn had_shown(naming: Naming, author: Author) -> Bool {
  (naming.kind is :as_asked | :only_granted and naming.stamp.revision <= author.seen)
    or (naming.kind is :as_asked | :only_asked_for
      and naming.stamp.revision > author.seen
      and naming.stamp.device == author.stamp.device)
}
