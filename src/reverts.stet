// Puts a note back as it was after one of its entries.
import ./collection { Collection }
import ./comparison
import ./history { History, PastParagraph }
import ./missing_links
import ./names { NoteId, ParagraphId }
import ./paragraphs { Link, Piece, Version }
import ./refusal { Refusal }
import ./stamps { Author, Revision }
import ./whereabouts

pub fn revert(
  edit collection: Collection,
  history: History,
  author: Author,
  id: NoteId,
  revision: Revision,
) {
  claim collection.keeps_edit_rules(old collection, author, merged: none)
  claim collection.stays_sound(old collection)
  claim if succeeds { collection.records_release(old collection, author.stamp, id) }
  claim if (old collection).is_sound() { collection.keeps_text_outside(old collection, id) }

  if not collection.has_note(id) { fail Refusal.unknown_note }
  if collection.heading(id).status is :merged(_) { fail Refusal.merged }
  past = history.note_at(collection, revision, id) else fail Refusal.unknown_past
  if history.has_news_for(author, id) or collection.has_unseen_text(author, id) {
    fail Refusal.unseen_change
  }

  plan = make_plan(collection, history, author, id, revision, past.paragraphs)
  collection.rename(author, id, past.title, revives: true)
  collection.arrange(author, id, plan.order)
  prove if (old collection).is_sound() { collection.keeps_text_outside(old collection, id) }
  for paragraph in plan.returning {
    invariant every each in plan.returning { collection.home(each.id) == id }

    put_back(edit collection, author, paragraph)
  }

  collection.delete_paragraphs(author, id, plan.taken)
}

// `order` is the note's whole new list.
data Plan { returning: List<PastParagraph>, taken: List<ParagraphId>, order: List<ParagraphId> }

fn make_plan(
  collection: Collection,
  history: History,
  author: Author,
  id: NoteId,
  revision: Revision,
  past: [PastParagraph],
) -> Plan {
  claim every each in result.returning { result.order.has(each.id) }

  // Any paragraph that it takes from another note has no text there.
  claim if collection.lists_are_exact() {
    every each in result.order {
      collection.home(each) == id or collection.versions(each).size == 0
    }
  }

  listed = collection.note(id).paragraphs
  prove every each in listed { collection.times_listed(id, each) > 0 }
  returning = past.filter(it => not is_elsewhere(collection, author, id, it.id))
  returning_ids = returning.map(it => it.id)
  back = Set.of(returning_ids)
  newer = listed.filter(it => not back.has(it) and not collection.is_removed(it))
  staying = newer.filter(it => whereabouts.was_brought_since(history, revision, it, id))
  taken = newer.filter(it => not whereabouts.was_brought_since(history, revision, it, id))
  Plan { returning, taken, order: with_hidden(returning_ids + staying, listed) }
}

// Whether another note shows the paragraph, or would but for a deletion that the author hadn't
// seen.
fn is_elsewhere(collection: Collection, author: Author, note: NoteId, id: ParagraphId) -> Bool {
  if collection.note_showing(id) is some(home) { return home != note }
  collection.has_text_to_save(author, id, note)
}

// Adds the listed paragraphs that won't be shown, each after the one that it follows now, since an
// offline device may still rewrite it or add another after it.
fn with_hidden(shown: [ParagraphId], listed: [ParagraphId]) -> List<ParagraphId> {
  claim every id: ParagraphId { result.has(id) == (shown.has(id) or listed.has(id)) }

  var ranks = Map<ParagraphId, Int>(), rank = -1
  for at, id in shown {
    invariant every each: ParagraphId { ranks.has(each) == shown[..at].has(each) }

    ranks[id] = at
  }

  for done, id in listed {
    invariant every each: ParagraphId {
      ranks.has(each) == (shown.has(each) or listed[..done].has(each))
    }

    rank = ranks.get_or_insert(id, rank)
  }

  ranks.keys().sorted_by(id => ranks.get(id) else panic("it's a key"))
}

fn put_back(edit collection: Collection, author: Author, past: PastParagraph) {
  claim collection.keeps_edit_rules(old collection, author, merged: none)
  claim collection.stays_sound(old collection)
  claim every id: ParagraphId {
    collection.home(id) == (old collection).home(id)
      and (id == past.id or collection.versions(id) == (old collection).versions(id))
  }

  if comparison.read_the_same(collection, collection.paragraph(past.id).versions, past.versions) {
    return
  }

  var contents = List<List<Piece>>()
  for version in past.versions {
    invariant collection.keeps_edit_rules(old collection, author, merged: none)
    invariant collection.stays_sound(old collection)

    content = retyped(collection, author, version)
    contents.push(missing_links.avoid_unrelated_notes(edit collection, author, content))
  }

  collection.rewrite(author, past.id, contents)
}

// Returns an old version's content as the author would have typed it, with the titles that it was
// showing. The titles that were first typed may mean other notes to it by now.
fn retyped(collection: Collection, author: Author, version: Version) -> List<Piece> {
  // Each link still has its label and the note that it was written for, and all else is as it was.
  claim result.size == version.content.size and every i, piece in version.content {
    if piece is :link(link) {
      result[i] is :link(kept) and kept.note == link.note and kept.label == link.label
    } else {
      result[i] == piece
    }
  }

  if version.stamp.revision > author.seen { return version.content }
  version.content.map(piece => {
    :link(link) = piece else return piece
    :link(Link { ..link, typed: collection.title_at(author.seen, link.note) })
  })
}
