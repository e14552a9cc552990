// Puts a note back as it was after one of its entries.
import ./collection { Collection }
import ./history { History, PastParagraph }
import ./links
import ./names { NoteId, ParagraphId }
import ./refusal { Refusal }
import ./stamps { Author, Revision }

pub fn revert(
  edit collection: Collection,
  history: History,
  author: Author,
  id: NoteId,
  revision: Revision,
) {
  if not collection.has_note(id) { fail Refusal.unknown_note }
  if collection.heading(id).status is :merged(_) { fail Refusal.merged }
  past = history.note_at(collection, revision, id) else fail Refusal.unknown_past
  if history.has_news_for(author, id) or collection.has_unseen_text(author, id) {
    fail Refusal.unseen_change
  }

  returning = past.paragraphs.filter(it => (collection.note_showing(it.id) else id) == id)
  returning_ids = Set.of(returning.map(it => it.id))
  newer = collection.paragraphs_shown_in(id).filter(it => not returning_ids.has(it))
  staying = newer.filter(it => history.was_brought_since(revision, id, it))
  taken = newer.filter(it => not history.was_brought_since(revision, id, it))
  order = with_hidden(returning_ids.keys() + staying, collection.note(id).paragraphs)

  collection.reinstate(author, id, past.title)
  collection.arrange(id, order)
  for paragraph in returning { put_back(edit collection, author, paragraph) }
  collection.delete_paragraphs(author, id, taken)
}

// Adds the listed paragraphs that won't be shown, each after the one that it follows now, since an
// offline device may still rewrite it or add another after it.
fn with_hidden(shown: [ParagraphId], listed: [ParagraphId]) -> List<ParagraphId> {
  var ranks = Map<ParagraphId, Int>(), rank = -1
  for at, id in shown { ranks[id] = at }
  for id in listed { rank = ranks.get_or_insert(id, rank) }
  ranks.entry_list().sorted_by(entry => entry.value).map(entry => entry.key)
}

fn put_back(edit collection: Collection, author: Author, past: PastParagraph) {
  if links.read_the_same(collection, collection.paragraph(past.id).versions, past.versions) {
    return
  }

  contents = past.versions.map(version => links.retyped(collection, author, version))
  collection.rewrite(author, past.id, contents)
}
