// The messages on a connection, each of which is a line of JSON.
import json { Json }
import ./receipts { EditNumber }
import ./refusal { Refusal }
import ./stamps { Device, Revision }
import ./state { State }
import ./views { NoteView }

// A device's first line. Each of its later lines is a `state.Submission`.
pub data Hello is Json { token: Text, seen: Revision }

// What the server sends.
pub type Message =
  | welcome(Welcome)
  | saved(Saved)
  | refused(Refused)
  | note(NoteView)
  | synced(Synced)
  | closing(Closing)

pub Message is Json { tag = :member("type") }

pub data Welcome { device: Device, next_number: EditNumber }
pub data Saved { number: EditNumber, revision: Revision }
pub data Refused { number: EditNumber, reason: Refusal }
pub data Synced { revision: Revision }
pub data Closing { reason: ClosingReason, detail: Text? = none }

pub type ClosingReason =
  | bad_token
  | unknown_revision  // The device is ahead of the server, which may have been restored.
  | malformed         // A line isn't a message, and `detail` says why.
  | too_long          // A line is over the limit.
  | unavailable       // Connect again later, and send the edits that weren't confirmed.

pub fn Message.line(self) -> Text { "{json.encode(self)}\n" }

// Sends what a device at revision `seen` needs in order to catch up, ending with `synced`.
pub fn send_updates<E: Copy>(state: State, seen: Revision, send: fn(Message) fails E) fails E {
  for id in state.feed.texts_since(seen) { send(:note(views.note_view(state.collection, id))) }

  send(:synced(Synced { revision: state.revision }))
}
