// A State with two devices, for tests that need no connection.
import format
import server/saved_state
import ./backlinks
import ./edits { Create, Delete, Edit, Insert, Merge, Move, Remove, Rename, Revert, Split, Writing }
import ./names { NoteId, ParagraphId, Title }
import ./questions { PastQuestion, TrashedNote }
import ./spelling
import ./stamps { Device, Revision }
import ./state { State, Submission }
import ./views { ParagraphView }
import ./visits

// The laptop is always up to date. The tablet is offline, and only learns what has happened when
// the test calls `sync_tablet`.
pub type Desk { pub state: State, tablet_seen: Revision = 0 }

pub fn Desk.new() -> Desk { Desk { state: State.new() } }

// Both devices have seen Bees.
pub fn desk_with_bees() -> Desk {
  var desk = Desk.new()
  desk.laptop(create("a", "Bees", ["one", "two"]))
  desk.sync_tablet()
  desk
}

// Both devices have seen Bees, and a Journal that links to it.
pub fn desk_with_link() -> Desk {
  var desk = desk_with_bees()
  desk.laptop(create("j", "Journal", ["see [[bees]]"]))
  desk.sync_tablet()
  desk
}

pub fn Desk.start(edit self, skip: Size) { @state.start(skip, Moment.epoch()) }

pub fn Desk.restart(edit self) { @start(visits.random_skip(@state.revision)) }

pub fn Desk.admit(edit self, device: Device, seen: Revision) -> Bool { @state.admit(device, seen) }

pub fn Desk.laptop(edit self, change: Edit) { @submit("laptop", @state.revision, change) }

pub fn Desk.tablet(edit self, change: Edit) { @submit("tablet", @tablet_seen, change) }

pub fn Desk.sync_tablet(edit self) { @tablet_seen = @state.revision }

pub fn Desk.submit(edit self, device: Device, seen: Revision, change: Edit) {
  var draft = copy @state
  number = draft.receipts.next_number(device)
  _ = draft.submit(device, Submission { number, seen, change: format.Flat(change) }, Moment.epoch())

  var tx = saved_state.fake_tx("", Moment.epoch())
  saved_state.run_rules(@state, draft, edit tx)
  expect tx.broken_rule is none
  @state = draft
}

// Both devices make edits, having seen all that's here. Returns the outcome of each order that
// those can arrive in.
pub fn Desk.every_crossing(self, laptops: [Edit], tablets: [Edit]) -> List<Desk> {
  @crossings(@state.revision, laptops, tablets)
}

fn Desk.crossings(self, seen: Revision, laptops: [Edit], tablets: [Edit]) -> List<Desk> {
  if laptops.is_empty() and tablets.is_empty() { return [copy self] }
  var outcomes = List<Desk>()
  if laptops.first() is some(change) {
    var next = copy self
    next.submit("laptop", seen, change)
    outcomes.append(next.crossings(seen, laptops[1..], tablets))
  }

  if tablets.first() is some(change) {
    var next = copy self
    next.submit("tablet", seen, change)
    outcomes.append(next.crossings(seen, laptops, tablets[1..]))
  }

  outcomes
}

// Returns a note as "Title: first / second", with " | " between a paragraph's versions.
pub fn Desk.read(self, id: NoteId) -> Text {
  if @state.collection.heading(id).status is not :live { return "gone" }
  view = views.note_view(@state.collection, id)
  describe(view.title, view.paragraphs)
}

pub fn Desk.texts_of(self, id: ParagraphId) -> List<Text> {
  @state.collection.paragraph(id).versions.map(it => spelling.spell(@state.collection, it.content))
}

pub fn Desk.past(self, note: NoteId, revision: Revision) -> Text {
  view = questions.past_view(@state, PastQuestion { note, revision })
  describe(view.title, view.paragraphs)
}

fn describe(title: Title, paragraphs: [ParagraphView]) -> Text {
  texts = paragraphs.map(paragraph => paragraph.versions.map(it => it.text).join(" | "))
  "{title}: {texts.join(" / ")}"
}

// Returns the expanded text of each of a note's versions that has embeds.
pub fn Desk.shown(self, id: NoteId) -> List<Text> {
  view = views.note_view(@state.collection, id)
  view.paragraphs.flat_map(paragraph => paragraph.versions.filter_map(version => version.shown))
}

// Returns the titles of the notes that link to this one, as "Diary, Log".
pub fn Desk.backlinks(self, id: NoteId) -> Text {
  backlinks.of(@state.collection, id).map(backlink => Text(backlink.title)).join(", ")
}

pub fn Desk.trash(self) -> List<TrashedNote> { questions.trash_view(@state).notes }

// Returns a note's entries, newest first, each as "2 laptop rename".
pub fn Desk.entries(self, id: NoteId) -> List<Text> {
  @state.history.newest(@state.collection, id, none, 1000)
    .map(((revision, entry)) => { "{revision} {Str(entry.device else "-")} {entry.cause.name}" })
}

// The notes whose text an open device is sent after the latest edit.
pub fn Desk.last_texts_sent(self) -> List<NoteId> { @state.feed.texts_since(@state.revision - 1) }

// The paragraphs of the note "a" get the ids "a1", "a2" and so on.
pub fn create(note: NoteId, title: Title, texts: [Str] = []) -> Edit {
  paragraphs = List.filled_by(texts.size, i => {
    Writing { paragraph: ParagraphId("{Str(note)}{i + 1}"), text: texts[i] }
  })

  :create(Create { note, title, paragraphs })
}

pub fn rename(note: NoteId, title: Title) -> Edit { :rename(Rename { note, title }) }

pub fn split(paragraphs: List<ParagraphId>, new_note: NoteId, title: Title) -> Edit {
  :split(Split { paragraphs, new_note, title })
}

pub fn merge(note: NoteId, into: NoteId) -> Edit { :merge(Merge { note, into }) }

pub fn delete(note: NoteId, paragraphs: List<ParagraphId>) -> Edit {
  :delete(Delete { note, paragraphs })
}

pub fn insert(note: NoteId, after: ParagraphId?, paragraph: ParagraphId, text: Str) -> Edit {
  :insert(Insert { note, after, paragraph, text })
}

pub fn rewrite(paragraph: ParagraphId, text: Str) -> Edit { :rewrite(Writing { paragraph, text }) }

pub fn move(paragraphs: List<ParagraphId>, note: NoteId, after: ParagraphId?) -> Edit {
  :move(Move { paragraphs, note, after })
}

pub fn remove(paragraph: ParagraphId) -> Edit { :remove(Remove { paragraph }) }

pub fn revert(note: NoteId, revision: Revision) -> Edit { :revert(Revert { note, revision }) }
