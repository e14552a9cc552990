// Which edits have changed each note, and what they replaced. It's worked out from the rows that
// differ, so no kind of edit can forget to record itself. Whatever no later edit has replaced is
// read from the collection.
part history_texts, history_order

import server/saved_state
import server/store
import ./collection { Collection }
import ./comparison
import ./difference { Difference }
import ./names { NoteId, ParagraphId, Title }
import ./paragraphs { Piece, Version }
import ./stamps { Author, Device, Revision, Stamp }

// An edit's type, or `start` for a note that's older than its history.
pub type Cause =
  | start
  | create
  | rename
  | split
  | merge
  | delete
  | insert
  | rewrite
  | move
  | remove
  | revert

// `time` is in Unix seconds. `was_live` and `is_live` say how the edit found the note, and left it.
pub data Entry { device: Device?, cause: Cause, time: Int, was_live: Bool, is_live: Bool }

// When this data began to have a history.
data Beginning { revision: Revision, time: Int }

pub data PastNote { title: Title, paragraphs: List<PastParagraph> }
pub data PastParagraph { id: ParagraphId, versions: List<Version> }

// A note that has gone, with the last entry that left it live and the one that took it away.
pub data Departure { note: NoteId, last_live: Revision, gone: Revision }

pub type History {
  beginning: Beginning? = none,
  entries: store.Table<(NoteId, Revision), Entry> = store.Table(),

  // Each device's newest entry, so that a revert needn't read through a long backlog.
  last_entries: store.Table<(NoteId, Device), Revision> = store.Table(),

  // When a move or a merge last brought the paragraph here from another note.
  arrivals: store.Table<(NoteId, ParagraphId), Revision> = store.Table(),

  // The versions that a paragraph had until that revision.
  past_versions: store.Table<(ParagraphId, Revision), List<PastVersion>> = store.Table(),
  contents: store.Table<ContentNumber, List<Piece>> = store.Table(),

  // The paragraph that followed an anchor until that revision.
  past_followers: store.Table<(NoteId, Anchor, Revision), ParagraphId?> = store.Table(),
}

pub History is store.Tables

pub fn History.new() -> History { History {} }

pub fn History.guard_rules(self, before: History, edit tx: saved_state.Tx) {
  is_fixed = (before.beginning is none or @beginning == before.beginning)
    and @entries.all_old_rows(before.entries, _ => false)
    and @past_versions.all_old_rows(before.past_versions, _ => false)
    and @contents.all_old_rows(before.contents, _ => false)
    and @past_followers.all_old_rows(before.past_followers, _ => false)
  tx.guard_rule("a note's history is never changed", is_fixed)
}

// Returns up to `count` of a note's entries that are below a revision, newest first.
pub fn History.newest(
  self,
  collection: Collection,
  id: NoteId,
  below: Revision?,
  count: Size,
) -> List<(Revision, Entry)> {
  rows = @entries.all().under(id).before(below.map(revision => (id, revision)))
  var found = rows.reversed().limit(count).map(row => (row.key().1, row.value()))
  if found.size < count and @start_entry(collection, id) is some((revision, entry)) {
    if not (below is some(limit) and limit <= revision) { found.push((revision, entry)) }
  }

  found
}

// Each note that was live at the beginning has this entry. It has no row, so that an upgrade is a
// small enough change to work on a full disk.
fn History.start_entry(self, collection: Collection, id: NoteId) -> (Revision, Entry)? {
  Beginning { revision, time } = try @beginning
  oldest = @entries.all().under(id).limit(1).values()
  if not (oldest.first()?.was_live else collection.is_live(id)) { return none }
  (revision, Entry { device: none, cause: :start, time, was_live: true, is_live: true })
}

// Returns what a note showed after one of its entries, or none unless that entry left it live.
pub fn History.note_at(self, collection: Collection, revision: Revision, id: NoteId) -> PastNote? {
  is_live = @entries.get((id, revision))?.is_live else (@start_entry(collection, id)?.0 == revision)
  if not is_live { return none }
  shown = @order_at(collection, revision, id).filter_map(paragraph => {
    versions = @versions_at(collection, revision, paragraph)
    if versions.is_empty() { none } else { PastParagraph { id: paragraph, versions } }
  })

  PastNote { title: collection.heading_at(revision, id).title, paragraphs: shown }
}

// Whether another device has made an entry in the note since the author last heard from the server.
pub fn History.has_news_for(self, author: Author, id: NoteId) -> Bool {
  @last_entries.all()
    .under(id)
    .to_list()
    .any((((_, device), revision)) => { not author.knows(Stamp { device, revision }) })
}

// Returns the last revision at which a move or a merge brought the paragraph to this note.
pub fn History.last_arrival(self, note: NoteId, id: ParagraphId) -> Revision? {
  @arrivals.get((note, id))
}

// Returns the notes that have gone and have a past, the most recently gone first.
pub fn History.trash(self, collection: Collection) -> List<Departure> {
  gone = collection.notes.all().keys().filter(id => not collection.is_live(id))
  gone.filter_map(id => @departure(collection, id)).sorted_by(departure => -departure.gone)
}

fn History.departure(self, collection: Collection, note: NoteId) -> Departure? {
  for row in @entries.all().under(note).reversed() {
    if not row.value().was_live { continue }
    gone = row.key().1
    [(last_live, _)] = @newest(collection, note, gone, 1) else panic("an entry left it live")
    return Departure { note, last_live, gone }
  }

  none
}

pub fn History.start(edit self, revision: Revision, now: Moment) {
  if @beginning is none { @beginning = Beginning { revision, time: now.seconds() } }
}

pub fn History.record(
  edit self,
  before: Collection,
  after: Collection,
  difference: Difference,
  stamp: Stamp,
  cause: Cause,
  now: Moment,
) {
  claim @keeps_past_texts(old self)
  claim every id in difference.paragraphs { @records_text(before, after, id, stamp.revision) }

  for id in changed_notes(before, after, difference) {
    entry = Entry {
      device: stamp.device,
      cause,
      time: now.seconds(),
      was_live: before.is_live(id),
      is_live: after.is_live(id),
    }

    @entries.insert((id, stamp.revision), entry)
    @last_entries.put((id, stamp.device), stamp.revision)
  }

  if cause is :move | :merge {
    for id in difference.placed {
      home = after.paragraph(id).note
      if before.home_of(id) != home { @arrivals.put((home, id), stamp.revision) }
    }
  }

  @keep_replaced_texts(before, after, difference.paragraphs, stamp.revision)
  for id in difference.notes {
    was = before.notes.get(id) else continue
    @keep_order(id, was.paragraphs, after.note(id).paragraphs, stamp.revision)
  }
}

// Returns the notes whose title, text, order of paragraphs or being live an edit has changed.
fn changed_notes(before: Collection, after: Collection, difference: Difference) -> Set<NoteId> {
  var changed = Set<NoteId>()
  for id in difference.headings {
    if id.is_placeholder() { continue }
    if before.is_live(id) != after.is_live(id)
        or before.heading(id).title != after.heading(id).title {
      changed.add(id)
    }
  }

  for id in difference.paragraphs {
    (was_in, is_in) = (before.note_showing(id), after.note_showing(id))
    if was_in != is_in {
      changed.extend([was_in, is_in].filter_map(note => note))
    } else if is_in is some(note) and not changed.has(note) {
      (was, now) = (before.paragraph(id).versions, after.paragraph(id).versions)
      if not comparison.read_the_same(after, was, now) { changed.add(note) }
    }
  }

  for id in difference.notes {
    if id.is_placeholder() or changed.has(id) { continue }
    if is_reordered(before, after, id) { changed.add(id) }
  }

  changed
}
