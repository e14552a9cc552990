// These tests run the real main on a simulated network, disk and clock.
import server/scenarios { checkpoint, power_loss, send_sigterm, start, write_bytes }

with scenarios

fn with_server(scenario: fn()) {
  devices = "DEVICES=laptop:laptop-0123456789abcdef,tablet:tablet-0123456789abcdef"
  scenarios.run(main, settings: ["--listen", "127.0.0.1:8090", devices], scenario)
}

// Sends a line on the named connection, which stays open, and returns the lines that come back.
fn send(connection: Str, line: Str) -> List<Text> {
  write_bytes(connection, "{line}\n", 10s).bytes().utf8_lossy().lines().map(reply => Text(reply))
}

fn sign_in(connection: Str, device: Str) -> List<Text> {
  send(connection, "\{\"token\":\"{device}-0123456789abcdef\"}")
}

fn saved(number: Int, revision: Int) -> Text {
  "\{\"type\":\"saved\",\"number\":{number},\"revision\":{revision}}"
}

const create_bees = `{"number":1,"seen":0,"type":"create","note":"bees","title":"Bees"}`

test "a confirmed note survives a power failure" {
  with_server(() => {
    expect sign_in("before", "laptop") == [`{"type":"welcome","device":"laptop","next_number":1}`]
    expect send("before", create_bees) == [saved(1, 1)]

    power_loss()
    start([])
    _ = sign_in("after", "tablet")
    expect send("after", create_bees) == [`{"type":"refused","number":1,"reason":"id_taken"}`]
  })
}

// This runs many times, with a crash, a power loss or a bad disk at each write and sync in turn.
test "whatever fails, a confirmed edit is kept, and one that's sent again is applied once" {
  with_server(() => {
    _ = sign_in("before", "laptop")
    replies = simulate(() => send("before", create_bees))

    welcome = sign_in("after", "laptop")[0]
    if replies.has(saved(1, 1)) { expect welcome.contains(`"next_number":2`) }
    expect send("after", create_bees)[0] == saved(1, 1)
    expect sign_in("later", "laptop")[0].contains(`"next_number":2`)
  })
}

test "a refused edit doesn't use up its number, so the edits after it wait" {
  with_server(() => {
    _ = sign_in("laptop", "laptop")
    expect send("laptop", create_bees.replace(`"seen":0`, `"seen":1`))
      == [`{"type":"refused","number":1,"reason":"unknown_revision"}`]
    expect send("laptop", create_bees.replace(`"number":1`, `"number":2`))
      == [`{"type":"refused","number":2,"reason":"out_of_order"}`]
    expect send("laptop", create_bees)[0] == saved(1, 1)
  })
}

test "a stranger is told nothing and changes nothing" {
  with_server(() => {
    reply = write_bytes("guesser", `{"token":"guess"}` + "\n{create_bees}\n", 1s)
    expect reply.bytes() == `{"type":"closing","reason":"bad_token"}` + "\n"
    expect reply.is_closed()
    expect send("hasty", create_bees)[0].starts_with(`{"type":"closing","reason":"malformed"`)
    expect send("long", "x".repeat(5000)) == [`{"type":"closing","reason":"too_long"}`]

    _ = sign_in("laptop", "laptop")
    expect send("laptop", create_bees)[0].starts_with(`{"type":"saved"`)
  })
}

test "a malformed line is explained, and closes the connection" {
  with_server(() => {
    _ = sign_in("laptop", "laptop")
    reply = write_bytes("laptop", "{create_bees.replace("Bees", "C#")}\n{create_bees}\n", 1s)
    expect reply.bytes().utf8_lossy().lines().size == 1
    expect reply.bytes().contains("without [, ] or #")
    expect reply.is_closed()
  })
}

test "a shutdown doesn't wait for an idle device" {
  with_server(() => {
    _ = sign_in("laptop", "laptop")
    since = checkpoint()
    send_sigterm()
    expect since.exit_codes() == [0]
    expect checkpoint().at - since.at < 1000
  })
}
