// Which notes link to which. Embedding one of a note's paragraphs counts as linking to that note.
import ./collection { Collection }
import ./difference { Difference }
import ./names { NoteId, Title, title_key }
import ./paragraphs { Paragraph }

pub data Backlink { note: NoteId, title: Title }

// Returns the other notes that link to this one, in the order of their titles.
pub fn of(collection: Collection, id: NoteId) -> List<Backlink> {
  paragraphs = collection.paragraphs_linking_to(id) + collection.paragraphs_citing_note(id)
  var sources = Set.of(paragraphs.filter_map(paragraph => collection.home_of(paragraph)))
  sources.swap_remove(id)
  sources
    .map(note => Backlink { note, title: collection.heading(note).title })
    .sorted_by(backlink => title_key(backlink.title))
}

// Returns the notes whose backlinks an edit may have changed.
pub fn stale(before: Collection, after: Collection, difference: Difference) -> Set<NoteId> {
  var found = Set<NoteId>()
  for id in difference.paragraphs {
    now = after.paragraph(id)
    was = before.paragraphs.get(id) else Paragraph.new(now.note)
    (old_targets, new_targets) = (targets(after, was), targets(after, now))
    if was.note != now.note or old_targets != new_targets {
      found.add_all(old_targets.union(new_targets))
    }
  }

  // A link to a paragraph counts for whichever note holds it.
  for id in difference.placed {
    if after.paragraphs_citing(id).is_empty() and before.paragraphs_citing(id).is_empty() {
      continue
    }

    found.extend([before.home_of(id), after.home_of(id)].filter_map(home => home))
  }

  // A merge hands a note's backlinks on, and a note's title is in the lists of those it links to.
  for id in difference.headings {
    found.add(after.successor(id))
    for paragraph in after.note(id).paragraphs {
      found.add_all(targets(after, after.paragraph(paragraph)))
    }
  }

  found
}

fn targets(collection: Collection, paragraph: Paragraph) -> Set<NoteId> {
  Set.of(paragraph.pieces().filter_map(piece => match piece {
    :words(_) => none
    :link(link) => collection.successor(link.note)
    :passage(passage) | :embed(passage) => collection.home_of(passage.paragraph)
  }))
}
