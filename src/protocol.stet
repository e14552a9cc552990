// The messages on a connection, each of which is a line of JSON.
import json { Json }
import ./backlinks { Backlink }
import ./names { NoteId }
import ./questions { HistoryView, NoAnswer, PastView, Question, TrashView }
import ./receipts { EditNumber }
import ./refusal { Refusal }
import ./stamps { Device, Revision }
import ./state { State }
import ./views { NoteView }

// A device's first line. Each of its later lines is a `state.Submission` or a `Question`.
pub data Hello is Json { token: Text, seen: Revision }

// What the server sends.
pub type Message =
  | welcome(Welcome)
  | saved(Saved)
  | refused(Refused)
  | note(NoteView)
  | gone(Gone)
  | backlinks(Backlinks)
  | synced(Synced)
  | history(HistoryView)
  | past(PastView)
  | trash(TrashView)
  | no_answer(NoAnswer)
  | closing(Closing)

pub Message is Json { tag = :member("type") }

pub data Welcome { device: Device, next_number: EditNumber }
pub data Saved { number: EditNumber, revision: Revision }
pub data Refused { number: EditNumber, reason: Refusal }
pub data Gone { note: NoteId, merged_into: NoteId? = none }
pub data Backlinks { note: NoteId, from: List<Backlink> }
pub data Synced { revision: Revision }
pub data Closing { reason: ClosingReason, detail: Text? = none }

pub type ClosingReason =
  | bad_token
  | unknown_revision  // `seen` was never sent to the device by this copy of the data.
  | malformed         // A line isn't a message, and `detail` says why.
  | too_long          // A line is over the limit.
  | unavailable       // Connect again later, and send the edits that weren't confirmed.

pub fn Message.line(self) -> Text { "{json.encode(self)}\n" }

// Sends what a device at revision `seen` needs in order to catch up, ending with `synced`.
pub fn send_updates<E: Copy>(state: State, seen: Revision, send: fn(Message) fails E) fails E {
  for id in state.feed.texts_since(seen) {
    send(match state.collection.heading(id).status {
      :live => :note(views.note_view(state.collection, id))
      :merged(into) => :gone(Gone { note: id, merged_into: into })
      :deleted => :gone(Gone { note: id })
      :missing(_) => panic("the feed leaves out placeholders")
    })
  }

  for id in state.feed.backlinks_since(seen) {
    if state.collection.heading(id).status is not :live { continue }
    send(:backlinks(Backlinks { note: id, from: backlinks.of(state.collection, id) }))
  }

  send(:synced(Synced { revision: state.revision }))
}

pub fn answer(state: State, question: Question) -> Message {
  match question {
    :history(asked) => Message.history(questions.history_view(state, asked))
    :past(asked) => :past(questions.past_view(state, asked))
    :trash => :trash(questions.trash_view(state))
  } catch failure {
    :no_answer(failure)
  }
}
