// What a device can ask about the history of its notes. A question changes nothing.
import json { Json }
import ./comparison
import ./history { Cause }
import ./names { NoteId, Title }
import ./spelling
import ./stamps { Device, Revision }
import ./state { State }
import ./views { ParagraphView, VersionView }

const entries_per_answer = 100

pub type Question = history(HistoryQuestion) | past(PastQuestion) | trash

pub Question is Json { tag = :member("type") }

pub data HistoryQuestion { note: NoteId, before: Revision? = none }
pub data PastQuestion { note: NoteId, revision: Revision }

type QuestionType = history | past | trash

data Tagged is Json { type: QuestionType }

// Whether a line has a question's `type`, whatever its other fields are.
pub fn is_question(line: [u8]) -> Bool {
  line.utf8() is some(text) and json.try_decode<Tagged>(text) is not none
}

pub data NoAnswer { note: NoteId, reason: Reason }

pub type Reason =
  | unknown_note  // No note has ever had this id.
  | unknown_past  // The revision isn't an entry that left the note live.

pub data HistoryView { note: NoteId, entries: List<EntryView>, more: Bool }
pub data EntryView { revision: Revision, device: Device?, cause: Cause, time: Int }

pub EntryView is Json { cause as "edit" }

pub fn history_view(state: State, question: HistoryQuestion) -> HistoryView {
  check_note(state, question.note)
  found =
    state.history.newest(state.collection, question.note, question.before, entries_per_answer + 1)
  entries = found.first_items(entries_per_answer).map(((revision, entry)) => {
    EntryView { revision, device: entry.device, cause: entry.cause, time: entry.time }
  })

  HistoryView { note: question.note, entries, more: found.size > entries_per_answer }
}

pub data PastView {
  note: NoteId,
  revision: Revision,
  title: Title,
  paragraphs: List<ParagraphView>,
}

pub fn past_view(state: State, question: PastQuestion) -> PastView {
  PastQuestion { note, revision } = question
  check_note(state, note)
  past = state.history.note_at(state.collection, revision, note)
    else fail NoAnswer { note, reason: :unknown_past }
  paragraphs = past.paragraphs.map(paragraph => {
    versions = comparison.distinct_versions(state.collection, paragraph.versions).map(version => {
      text = spelling.spell(state.collection, version.content)
      VersionView { device: version.stamp.device, text, shown: none }
    })

    ParagraphView { paragraph: paragraph.id, versions }
  })

  PastView { note, revision, title: past.title, paragraphs }
}

pub data TrashView { notes: List<TrashedNote> }
pub data TrashedNote { note: NoteId, title: Title, revision: Revision, merged_into: NoteId? = none }

pub fn trash_view(state: State) -> TrashView {
  notes = state.history.trash(state.collection).map(departure => {
    (note, revision) = (departure.note, departure.last_live)
    status = state.collection.heading(note).status
    TrashedNote {
      note,
      title: state.collection.heading_at(revision, note).title,
      revision,
      merged_into: if status is :merged(into) { into } else { none },
    }
  })

  TrashView { notes }
}

fn check_note(state: State, note: NoteId) {
  if not state.collection.has_note(note) { fail NoAnswer { note, reason: :unknown_note } }
}
