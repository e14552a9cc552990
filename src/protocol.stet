// The messages on a connection, each of which is a line of JSON.
import json { Json }
import ./receipts { EditNumber }
import ./refusal { Refusal }
import ./stamps { Device, Revision }

// A device's first line. Each of its later lines is a `state.Submission`.
pub data Hello is Json { token: Text }

// What the server sends.
pub type Message = welcome(Welcome) | saved(Saved) | refused(Refused) | closing(Closing)

pub Message is Json { tag = :member("type") }

pub data Welcome { device: Device, next_number: EditNumber }
pub data Saved { number: EditNumber, revision: Revision }
pub data Refused { number: EditNumber, reason: Refusal }
pub data Closing { reason: ClosingReason, detail: Text? = none }

pub type ClosingReason =
  | bad_token
  | malformed    // A line isn't a message, and `detail` says why.
  | too_long     // A line is over the limit.
  | unavailable  // Connect again later, and send the edits that weren't confirmed.

pub fn Message.line(self) -> Text { "{json.encode(self)}\n" }
