// The messages on a connection, each of which is a line of JSON.
import json { Json }
import ./refusal { Refusal }

// A device's first line. Each of its later lines is an edit.
pub data Hello is Json { token: Text }

// What the server sends.
pub type Message = welcome(Welcome) | saved | refused(Refused) | closing(Closing)

pub Message is Json { tag = :member("type") }

pub data Welcome { device: Text }
pub data Refused { reason: Refusal }
pub data Closing { reason: ClosingReason, detail: Text? = none }

pub type ClosingReason =
  | bad_token
  | malformed    // A line isn't a message, and `detail` says why.
  | too_long     // A line is over the limit.
  | unavailable  // Connect again later, and send the edits that weren't confirmed.

pub fn Message.line(self) -> Text { "{json.encode(self)}\n" }
