// What a device can do to the collection. Each edit works on a draft, which is discarded if the
// edit is refused.
import json { Json }
import ./collection { Collection, Place }
import ./history { Cause, History }
import ./links
import ./missing_links
import ./names { NoteId, ParagraphId, Title }
import ./refusal { Refusal }
import ./reverts
import ./sizes
import ./stamps { Author, Revision }
import ./whereabouts

pub type Edit =
  | create(Create)
  | rename(Rename)
  | split(Split)
  | merge(Merge)
  | delete(Delete)
  | insert(Insert)
  | rewrite(Writing)
  | move(Move)
  | remove(Remove)
  | revert(Revert)

pub Edit is Json { tag = :member("type") }

pub data Create { note: NoteId, title: Title, paragraphs: List<Writing> = [] }
pub data Rename { note: NoteId, title: Title }
pub data Split { paragraphs: List<ParagraphId>, new_note: NoteId, title: Title }
pub data Merge { note: NoteId, into: NoteId }
pub data Delete { note: NoteId, paragraphs: List<ParagraphId> }
pub data Insert { note: NoteId, after: ParagraphId? = none, paragraph: ParagraphId, text: Text }
pub data Writing { paragraph: ParagraphId, text: Text }
pub data Move { paragraphs: List<ParagraphId>, note: NoteId, after: ParagraphId? = none }
pub data Remove { paragraph: ParagraphId }
pub data Revert { note: NoteId, revision: Revision }

pub fn Edit.cause(self) -> Cause {
  match self {
    :create(_) => :create
    :rename(_) => :rename
    :split(_) => :split
    :merge(_) => :merge
    :delete(_) => :delete
    :insert(_) => :insert
    :rewrite(_) => :rewrite
    :move(_) => :move
    :remove(_) => :remove
    :revert(_) => :revert
  }
}

fn Edit.texts(self) -> List<Str> {
  match self {
    :create(request) => request.paragraphs.map(writing => writing.text[..])
    :insert(request) => [request.text]
    :rewrite(request) => [request.text]
    :rename(_) | :split(_) | :merge(_) | :delete(_) | :move(_) | :remove(_) | :revert(_) => []
  }
}

// The note whose title this edit takes off its device's screen.
spec fn Edit.released_note(self) -> NoteId? {
  match self {
    :rename(request) => request.note
    :merge(request) => request.note
    :delete(request) => request.note
    :revert(request) => request.note
    :create(_) | :split(_) | :insert(_) | :rewrite(_) | :move(_) | :remove(_) => none
  }
}

spec fn Edit.merged_note(self) -> NoteId? {
  if self is :merge(request) { request.note } else { none }
}

pub fn apply(edit collection: Collection, history: History, author: Author, change: Edit) {
  claim collection.keeps_edit_rules(old collection, author, change.merged_note())
  claim if succeeds { collection.stays_sound(old collection) }
  claim if succeeds {
    collection.records_release(old collection, author.stamp, change.released_note())
  }

  // A deletion keeps what it takes, and a device that hadn't seen it brings back what it carries.
  claim if succeeds {
    match change {
      :delete(request) => collection.keeps_deleted(old collection, author.stamp, request.note)
      :split(request) => collection.brings_back(old collection, author, request.paragraphs)
      :move(request) => collection.brings_back(old collection, author, request.paragraphs)
      :merge(request) => if (old collection).status(request.note) is not some(:merged(_))
          and (old collection).successor(request.into) != request.note {
        collection.brings_back(
          old collection,
          author,
          (old collection).note(request.note).paragraphs,
        )
      }
      :create(_) | :rename(_) | :insert(_) | :rewrite(_) | :remove(_) | :revert(_) => true
    }
  }

  // A revert never changes the text that another note holds.
  claim if change is :revert(request) and (old collection).is_sound() {
    collection.keeps_text_outside(old collection, request.note)
  }

  sizes.check_texts(change.texts())
  match change {
    :create(request) => create(edit collection, author, request)
    :rename(request) => {
      check_note(collection, request.note)
      collection.rename(author, request.note, request.title)
    }
    :split(request) => split(edit collection, author, request)
    :merge(request) => {
      for id in [request.note, request.into] { check_note(collection, id) }
      collection.merge(author, request.note, request.into)
    }
    :delete(request) => delete(edit collection, history, author, request)
    :insert(request) => insert(edit collection, author, request)
    :rewrite(request) => write(edit collection, author, request.paragraph, request.text)
    :move(request) => move(edit collection, history, author, request)
    :remove(request) => {
      check_paragraph(collection, request.paragraph)
      collection.remove(author, request.paragraph)
    }
    :revert(request) =>
      reverts.revert(edit collection, history, author, request.note, request.revision)
  }
}

fn create(edit collection: Collection, author: Author, request: Create) {
  claim collection.keeps_edit_rules(old collection, author, merged: none)
  claim if succeeds { collection.stays_sound(old collection) }

  collection.add_note(author, request.note, request.title)
  ids = request.paragraphs.map(writing => writing.paragraph)
  collection.add_paragraphs(author, ids, :start_of(request.note))
  for writing in request.paragraphs {
    invariant collection.keeps_edit_rules(old collection, author, merged: none)

    write(edit collection, author, writing.paragraph, writing.text)
  }
}

fn split(edit collection: Collection, author: Author, request: Split) {
  claim collection.keeps_edit_rules(old collection, author, merged: none)
  claim if succeeds { collection.stays_sound(old collection) }

  collection.add_note(author, request.new_note, request.title)
  for id in request.paragraphs { check_paragraph(collection, id) }
  collection.move_paragraphs(author, request.paragraphs, :start_of(request.new_note))
}

fn delete(edit collection: Collection, history: History, author: Author, request: Delete) {
  Delete { note, paragraphs } = request
  check_note(collection, note)
  for id in paragraphs { check_paragraph(collection, id) }
  taken =
    paragraphs.filter(id => not whereabouts.has_strayed(collection, history, author, id, note))
  collection.delete(author, note, taken)
}

fn insert(edit collection: Collection, author: Author, request: Insert) {
  claim collection.keeps_edit_rules(old collection, author, merged: none)
  claim if succeeds { collection.stays_sound(old collection) }

  to = place(collection, request.note, request.after)
  collection.add_paragraphs(author, [request.paragraph], to)
  write(edit collection, author, request.paragraph, request.text)
}

fn write(edit collection: Collection, author: Author, id: ParagraphId, text: Text) {
  claim collection.keeps_edit_rules(old collection, author, merged: none)
  claim if succeeds { collection.stays_sound(old collection) }

  check_paragraph(collection, id)
  resolved = links.resolve(edit collection, author, id, text)
  content = missing_links.avoid_unrelated_notes(edit collection, author, resolved)
  collection.rewrite(author, id, [content])
}

fn move(edit collection: Collection, history: History, author: Author, request: Move) {
  claim collection.keeps_edit_rules(old collection, author, merged: none)
  claim if succeeds { collection.stays_sound(old collection) }
  claim collection.drops_no_version(old collection)
  claim if succeeds {
    collection.brings_back(old collection, author, request.paragraphs)
  }

  Move { paragraphs, note, after } = request
  to = place(collection, note, after)
  for id in paragraphs { check_paragraph(collection, id) }
  parting = whereabouts.parting_from_neighbor(collection, history, author, paragraphs, note, after)
  following = paragraphs.filter(id => not parting.has(id))
  to_end = paragraphs.filter(id => parting.has(id))

  collection.move_paragraphs(author, following, to)

  // These steps keep the search for the proof short.
  prove collection.stays_sound(old collection)
  prove collection.brings_back(old collection, author, following)
  prove collection.carries_only(old collection, following)
  if not to_end.is_empty() { collection.move_paragraphs(author, to_end, :end_of(note)) }
}

// If another device has moved the neighbor to a different note, the place has gone with it.
fn place(collection: Collection, note: NoteId, after: ParagraphId?) -> Place {
  check_note(collection, note)
  neighbor = after else return :start_of(note)
  check_paragraph(collection, neighbor)
  :after(neighbor, note)
}

fn check_note(collection: Collection, id: NoteId) {
  if not collection.has_note(id) { fail Refusal.unknown_note }
}

fn check_paragraph(collection: Collection, id: ParagraphId) {
  if not collection.paragraphs.has(id) { fail Refusal.unknown_paragraph }
}
