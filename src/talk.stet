// Handles one connection. An edit is confirmed, and shown to other devices, only once it's on disk.
import error
import json
import net
import tasks
import server/auth_throttle
import server/config
import server/listener
import server/rules
import server/saved_state
import ./protocol { Closing, Hello, Message, Refused, Saved, Welcome }
import ./questions { Question }
import ./refusal { Refusal }
import ./stamps { Device, Revision }
import ./state { database, State, Submission }

const max_hello_size = 4 << 10
const max_line_size = 8 << 20

pub const options: listener.Options = listener.Options {
  read_timeout: 60s,
  shutdown_timeout: 4s,
  files_per_connection: 0,
}

pub fn handle_connection(edit connection: listener.Connection, tokens: config.Tokens) {
  // Nothing is saved, and no note is sent, until the connection has given a valid token.
  claim before saved_state.Database.change { auth_throttle.verify_token_text returned :valid(_) }
  claim before protocol.send_updates { auth_throttle.verify_token_text returned :valid(_) }
  claim before protocol.answer { auth_throttle.verify_token_text returned :valid(_) }

  // Nor is the store read, so not even a refusal can depend on the notes.
  claim before saved_state.Database.state { auth_throttle.verify_token_text returned :valid(_) }
  claim before saved_state.Database.watch { auth_throttle.verify_token_text returned :valid(_) }
  claim never uses saved_state.Store except [
    saved_state.Database.change,
    saved_state.Database.state,
    saved_state.Database.watch,
  ]

  // An edit is saved in the name of the device whose token that was.
  claim before save(device, _) {
    any auth_throttle.verify_token_text(_, _, _) returned verdict {
      verdict is :valid(name) and Device(name) == device
    }
  }

  serve_device(edit connection, tokens) catch Closing(closing) {
    send(edit connection, :closing(closing))
  }
}

fn serve_device(edit connection: listener.Connection, tokens: config.Tokens) {
  connection.mark_idle()
  hello = parse<Hello>(connection.read_line(max_hello_size))
  device = sign_in(connection, hello.token, tokens)
  admit(device, hello.seen)
  next_number = database.state().receipts.next_number(device)
  send(edit connection, :welcome(Welcome { device, next_number }))

  connection.idle_timeout = forever  // A device may only listen. TCP keepalive drops a dead one.
  var sent = catch_up(edit connection, database.state(), hello.seen)
  loop {
    // Edits that have already arrived go first, so a burst of them doesn't resend a note for each.
    if database.state().revision > sent and not connection.buffered().has('\n') {
      sent = catch_up(edit connection, database.state(), sent)
    }

    news = database.watch(state => state.revision > sent) catch e { fail unavailable(e) }
    connection.mark_idle()
    line = connection.read_line_or(max_line_size, news.key, () => news.is_due()) else continue
    match parse_request(line) {
      :submission(submission) => send(edit connection, save(device, submission))
      :question(question) => sent = answer(edit connection, sent, question)
    }
  }
}

// Returns the revision that the device has been brought to. Its updates all come from one snapshot,
// whatever is saved while they're being sent.
fn catch_up(edit connection: listener.Connection, snapshot: State, seen: Revision) -> Revision {
  protocol.send_updates(snapshot, seen, message => {
    send(edit connection, message)
    _ = tasks.yield_now()  // A long catch-up mustn't hold up the other devices.
  })

  snapshot.revision
}

// Returns the revision that the device has been brought to. The answer comes from that very
// revision, or a title that's copied from it could mean another note.
fn answer(edit connection: listener.Connection, sent: Revision, question: Question) -> Revision {
  snapshot = database.state()
  if snapshot.revision > sent { _ = catch_up(edit connection, snapshot, sent) }
  send(edit connection, protocol.answer(snapshot, question))
  _ = tasks.yield_now()  // A burst of questions mustn't hold up the other devices.
  snapshot.revision
}

// A device that has been offline may write all of its edits before it reads anything.
fn send(edit connection: listener.Connection, message: Message) {
  connection.send_while_reading(message.line(), max_buffered: max_line_size)
}

type Request = submission(Submission) | question(Question)

// Most lines are edits, so those are only read once.
fn parse_request(line: [u8]) -> Request {
  submission = parse<Submission>(line) catch malformed {
    if questions.is_question(line) { return :question(parse<Question>(line)) }
    fail malformed
  }

  :submission(submission)
}

// Unknown fields are refused, since a misspelled one would otherwise change what an edit does.
fn parse<T: json.Json + Owned>(line: [u8]) -> T {
  json.decode_strict<T>(line) catch e { fail Closing { reason: :malformed, detail: "{e}" } }
}

// Returns the name of the device that has this token.
fn sign_in(connection: listener.Connection, token: Str, tokens: config.Tokens) -> Device {
  match auth_throttle.verify_token_text(connection.socket, token, tokens) {
    :valid(name) => Device(name)
    :invalid => fail Closing { reason: :bad_token }
    :try_later => fail Closing { reason: :unavailable }
  }
}

// The visit is on disk before the device is sent any revision.
fn admit(device: Device, seen: Revision) {
  is_admitted = database.change(rules.no_caller(), (state, tx) => {
    tx.allow_when_full()
    state.admit(device, seen)
  }) catch e {
    fail unavailable(e)
  }

  if not is_admitted { fail Closing { reason: :unknown_revision } }
}

fn save(device: Device, submission: Submission) -> Message {
  number = submission.number
  revision = database.change(
    rules.no_caller(),
    (state, tx) => state.submit(device, submission, tx.now),
  ) catch e {
    match e {
      Refusal(reason) => return :refused(Refused { number, reason })
      error.Error(failure) => fail unavailable(failure)
    }
  }

  :saved(Saved { number, revision })
}

fn unavailable(failure: error.Error) -> Closing {
  Log.line("the store failed: {failure}")
  Closing { reason: :unavailable }
}

pub fn send_goodbye(socket: net.Conn, end: listener.EndReason) {
  claim never uses saved_state.Store  // A stranger may be sent this.

  reason: protocol.ClosingReason = match end {
    :full | :draining => :unavailable
    :too_long => :too_long
    :idle | :stopped(_) | :closed | :aborted => return
  }

  _ = Net.write(socket, Message.closing(Closing { reason }).line())
}
