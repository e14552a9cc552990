// Handles one connection. An edit is confirmed only once it's on disk.
import error
import json
import net
import server/auth_throttle
import server/config
import server/listener
import server/rules
import ./protocol { Closing, Hello, Message, Refused, Saved, Welcome }
import ./refusal { Refusal }
import ./stamps { Device }
import ./state { database, Submission }

const max_hello_size = 4 << 10
const max_line_size = 8 << 20

pub const options: listener.Options = listener.Options {
  read_timeout: 60s,
  shutdown_timeout: 4s,
  files_per_connection: 0,
}

pub fn handle_connection(edit connection: listener.Connection, tokens: config.Tokens) {
  serve_device(edit connection, tokens) catch Closing(closing) {
    connection.send(Message.closing(closing).line())
  }
}

fn serve_device(edit connection: listener.Connection, tokens: config.Tokens) {
  connection.mark_idle()
  hello = parse<Hello>(connection.read_line(max_hello_size))
  device = sign_in(connection, hello.token, tokens)
  next_number = database.state().receipts.next_number(device)
  connection.send(Message.welcome(Welcome { device, next_number }).line())

  connection.idle_timeout = forever  // A device may only listen. TCP keepalive drops a dead one.
  loop {
    connection.mark_idle()
    submission = parse<Submission>(connection.read_line(max_line_size))
    connection.send(save(device, submission).line())
  }
}

// Unknown fields are refused, since a misspelled one would otherwise change what an edit does.
fn parse<T: json.Json + Owned>(line: [u8]) -> T {
  json.decode_strict<T>(line) catch e { fail Closing { reason: :malformed, detail: "{e}" } }
}

// Returns the name of the device that has this token.
fn sign_in(connection: listener.Connection, token: Str, tokens: config.Tokens) -> Device {
  match auth_throttle.verify_token_text(connection.socket, token, tokens) {
    :valid(name) => Device(name)
    :invalid => fail Closing { reason: :bad_token }
    :try_later => fail Closing { reason: :unavailable }
  }
}

fn save(device: Device, submission: Submission) -> Message {
  number = submission.number
  revision = database.change(
    rules.no_caller(),
    (state, _) => state.submit(device, submission),
  ) catch e {
    match e {
      Refusal(reason) => return :refused(Refused { number, reason })
      error.Error(failure) => {
        Log.line("can't save an edit: {failure}")
        fail Closing { reason: :unavailable }
      }
    }
  }

  :saved(Saved { number, revision })
}

pub fn send_goodbye(socket: net.Conn, end: listener.EndReason) {
  reason: protocol.ClosingReason = match end {
    :full | :draining => :unavailable
    :too_long => :too_long
    :idle | :stopped(_) | :closed | :aborted => return
  }

  _ = Net.write(socket, Message.closing(Closing { reason }).line())
}
