// These tests run the real main on a simulated network, disk and clock.
import tasks
import server/scenarios { checkpoint, power_loss, send_sigterm, set_disk_fault, start, write_bytes }

with scenarios

fn with_server(scenario: fn()) {
  devices = "DEVICES=laptop:laptop-0123456789abcdef,tablet:tablet-0123456789abcdef"
  scenarios.run(main, settings: ["--listen", "127.0.0.1:8090", devices], scenario)
}

// Sends a line on the named connection, which stays open, and returns the lines that come back.
fn send(connection: Str, line: Str) -> List<Text> { exchange(connection, "{line}\n") }

fn receive(connection: Str) -> List<Text> { exchange(connection, "") }

fn exchange(connection: Str, text: Str) -> List<Text> {
  write_bytes(connection, text, 10s).bytes().utf8_lossy().lines().map(reply => Text(reply))
}

fn sign_in(connection: Str, device: Str, seen: Int = 0) -> List<Text> {
  send(connection, "\{\"token\":\"{device}-0123456789abcdef\",\"seen\":{seen}}")
}

fn saved(number: Int, revision: Int) -> Text {
  "\{\"type\":\"saved\",\"number\":{number},\"revision\":{revision}}"
}

fn synced(revision: Int) -> Text { "\{\"type\":\"synced\",\"revision\":{revision}}" }

const bees = `{"type":"note","note":"bees","title":"Bees","paragraphs":[]}`
const no_backlinks = `{"type":"backlinks","note":"bees","from":[]}`
const create_bees = `{"number":1,"seen":0,"type":"create","note":"bees","title":"Bees"}`

test "a confirmed note survives a power failure" {
  with_server(() => {
    expect sign_in("before", "laptop")
      == [`{"type":"welcome","device":"laptop","next_number":1}`, synced(0)]
    expect send("before", create_bees) == [saved(1, 1), bees, no_backlinks, synced(1)]

    power_loss()
    start([])
    expect sign_in("after", "tablet")[1..] == [bees, no_backlinks, synced(1)]
    expect send("after", create_bees) == [`{"type":"refused","number":1,"reason":"id_taken"}`]
  })
}

// This runs many times, with a crash, a power loss or a bad disk at each write and sync in turn.
test "whatever fails, a confirmed edit is kept, and one that's sent again is applied once" {
  with_server(() => {
    _ = sign_in("before", "laptop")
    replies = simulate(() => send("before", create_bees))

    welcome = sign_in("after", "laptop")[0]
    if replies.has(saved(1, 1)) { expect welcome.contains(`"next_number":2`) }
    expect send("after", create_bees)[0] == saved(1, 1)
    expect sign_in("later", "laptop")[0].contains(`"next_number":2`)
  })
}

fn rewrite(number: Int, seen: Int, text: Str) -> Text {
  "\{\"number\":{number},\"seen\":{seen},\"text\":\"{text}\"," + `"type":"rewrite","paragraph":"p"}`
}

const create_with_text = `{"number":1,"seen":0,"type":"create","note":"bees","title":"Bees",`
  + `"paragraphs":[{"paragraph":"p","text":"old"}]}`

fn files_on_disk() -> Map<Text, List<u8>> {
  scenarios.main_host().edit_disk(disk => copy disk.files)
}

test "after a restore, a device that has lost revisions can't miss or overwrite the new ones" {
  with_server(() => {
    for device in ["laptop", "tablet"] { _ = sign_in("lost-{device}", device) }
    _ = send("lost-laptop", create_with_text)
    backup = files_on_disk()
    for number in [2, 3] { _ = send("lost-laptop", rewrite(number, 1, "lost")) }
    expect receive("lost-tablet").has(synced(3))

    send_sigterm()
    for path, _ in files_on_disk() { scenarios.remove_file(path) }
    for path, contents in backup { scenarios.write_file(path, contents) }
    start([])
    _ = sign_in("laptop", "laptop")
    _ = send("laptop", rewrite(2, 1, "laptop's"))
    ants = `{"number":3,"seen":2,"type":"create","note":"ants","title":"Ants"}`
    expect send("laptop", ants)[0] == saved(3, 3)
    expect sign_in("stale", "tablet", seen: 3) == [`{"type":"closing","reason":"unknown_revision"}`]

    everything = sign_in("tablet", "tablet").join("")
    expect everything.contains("laptop's") and everything.contains("Ants")
    expect send("tablet", rewrite(1, 3, "tablet's"))
      == [`{"type":"refused","number":1,"reason":"unknown_revision"}`]

    both = send("tablet", rewrite(1, 0, "tablet's"))[1]
    expect both.contains("laptop's") and both.contains("tablet's")
  })
}

test "whatever fails, a device is believed about a revision that it was sent" {
  with_server(() => {
    start([])
    _ = sign_in("laptop", "laptop")
    _ = send("laptop", create_bees)
    replies = simulate(() => sign_in("before", "tablet"))

    power_loss()
    start([])
    seen = if replies.has(synced(1)) { 1 } else { 0 }
    expect sign_in("after", "tablet", seen).last() == synced(1)
  })
}

test "an open device is sent each change, and one that returns is sent just what it missed" {
  with_server(() => {
    _ = sign_in("laptop", "laptop")
    _ = sign_in("tablet", "tablet")
    _ = send("laptop", create_bees)
    expect receive("tablet") == [bees, no_backlinks, synced(1)]

    _ = send("laptop", `{"number":2,"seen":1,"type":"create","note":"ants","title":"Ants"}`)
    expect sign_in("returning", "tablet", seen: 1)[1..] == [
      `{"type":"note","note":"ants","title":"Ants","paragraphs":[]}`,
      no_backlinks.replace("bees", "ants"),
      synced(2),
    ]
    expect sign_in("ahead", "tablet", seen: 3) == [`{"type":"closing","reason":"unknown_revision"}`]
  })
}

test "a tablet's offline link and embed catch up with a split and a rename" {
  with_server(() => {
    _ = sign_in("laptop", "laptop")
    for line in [
      create_bees,
      `{"number":2,"seen":1,"type":"insert","note":"bees","paragraph":"p","text":"They dance."}`,
      `{"number":3,"seen":2,"type":"split","paragraphs":["p"],"new_note":"dance","title":"Dance"}`,
      `{"number":4,"seen":3,"type":"rename","note":"bees","title":"Apis"}`,
      `{"number":5,"seen":4,"type":"create","note":"spelling","title":"Bees"}`,
    ] {
      _ = send("laptop", line)
    }

    _ = sign_in("tablet", "tablet", seen: 2)
    _ = send(
      "tablet",
      `{"number":1,"seen":2,"type":"create","note":"log","title":"Log",`
        + `"paragraphs":[{"paragraph":"q","text":"[[Bees]]: ![[Bees#p]]"}]}`,
    )
    expect receive("laptop") == [
      `{"type":"note","note":"log","title":"Log","paragraphs":[{"paragraph":"q","versions":[`
        + `{"device":"tablet","text":"[[Apis]]: ![[Dance#p]]","shown":"[[Apis]]: They dance."}]}]}`,
      `{"type":"backlinks","note":"bees","from":[{"note":"log","title":"Log"}]}`,
      `{"type":"backlinks","note":"dance","from":[{"note":"log","title":"Log"}]}`,
      `{"type":"backlinks","note":"log","from":[]}`,
      synced(6),
    ]

    _ = send("laptop", `{"number":6,"seen":6,"type":"merge","note":"dance","into":"bees"}`)
    lines = receive("tablet")
    expect lines.has(`{"type":"gone","note":"dance","merged_into":"bees"}`)
    expect lines.any(line => line.contains("[[Apis]]: ![[Apis#p]]"))
  })
}

test "an edit that can't be saved isn't shown to anyone" {
  with_server(() => {
    _ = sign_in("laptop", "laptop")
    _ = sign_in("tablet", "tablet")
    set_disk_fault(:full)
    expect send("laptop", create_bees) == [`{"type":"closing","reason":"unavailable"}`]
    expect receive("tablet").is_empty()
  })
}

test "notes can still be read after a restart on a full disk" {
  with_server(() => {
    _ = sign_in("laptop", "laptop")
    _ = send("laptop", create_bees)
    scenarios.main_host().edit_disk(disk => { disk.free_bytes = 0 })
    start([])
    expect sign_in("tablet", "tablet")[1..] == [bees, no_backlinks, synced(1)]
  })
}

test "devices that rewrite a paragraph at once both end up with both texts" {
  with_server(() => {
    devices = ["laptop", "tablet"]
    for device in devices { _ = sign_in(device, device) }
    _ = send("laptop", create_bees)
    _ = send(
      "tablet",
      `{"number":1,"seen":1,"type":"insert","note":"bees","paragraph":"p","text":"old"}`,
    )

    template = `{"number":2,"seen":2,"type":"rewrite","paragraph":"p","text":"by NAME"}`
    replies = simulate(only: [], () => {
      tasks.map(devices, device => send(device, template.replace("NAME", device)))
    })

    for i, device in devices {
      lines = replies[i] + receive(device)
      latest = lines.last_where(line => line.contains(`"type":"note"`)) else panic("no note")
      expect latest.contains("by laptop") and latest.contains("by tablet")
      expect not latest.contains("old") and lines.has(synced(4))
    }
  })
}

test "an edit that's sent on two connections at once is applied once" {
  with_server(() => {
    connections = ["stale", "fresh"]
    for connection in connections { _ = sign_in(connection, "laptop") }
    replies = simulate(only: [], () => tasks.map(connections, name => send(name, create_bees)))
    expect replies.all(lines => lines.has(saved(1, 1)))
    expect sign_in("tablet", "tablet")[1..] == [bees, no_backlinks, synced(1)]
  })
}

test "a refused edit doesn't use up its number, so the edits after it wait" {
  with_server(() => {
    _ = sign_in("laptop", "laptop")
    expect send("laptop", create_bees.replace(`"seen":0`, `"seen":1`))
      == [`{"type":"refused","number":1,"reason":"unknown_revision"}`]
    expect send("laptop", create_bees.replace(`"number":1`, `"number":2`))
      == [`{"type":"refused","number":2,"reason":"out_of_order"}`]
    expect send("laptop", create_bees)[0] == saved(1, 1)
  })
}

test "a stranger is told nothing and changes nothing" {
  with_server(() => {
    reply = write_bytes("guesser", `{"token":"guess","seen":0}` + "\n{create_bees}\n", 1s)
    expect reply.bytes() == `{"type":"closing","reason":"bad_token"}` + "\n"
    expect reply.is_closed()
    expect send("hasty", create_bees)[0].starts_with(`{"type":"closing","reason":"malformed"`)
    expect send("long", "x".repeat(5000)) == [`{"type":"closing","reason":"too_long"}`]

    _ = sign_in("laptop", "laptop")
    expect send("laptop", create_bees)[0].starts_with(`{"type":"saved"`)
  })
}

test "a stranger gets the same replies whatever the notes are" {
  with_server(() => {
    if each(true, false) {
      _ = sign_in("laptop", "laptop")
      _ = send("laptop", create_with_text)
    }

    for seen in 0..3 {
      expect sign_in("try-{seen}", "nobody", seen) == [`{"type":"closing","reason":"bad_token"}`]
    }
  })
}

test "a malformed line is explained, and closes the connection" {
  with_server(() => {
    _ = sign_in("laptop", "laptop")
    reply = write_bytes("laptop", "{create_bees.replace("Bees", "C#")}\n{create_bees}\n", 1s)
    expect reply.bytes().utf8_lossy().lines().size == 1
    expect reply.bytes().contains("without [, ] or #")
    expect reply.is_closed()
  })
}

test "a misspelled field or a number out of range is malformed" {
  with_server(() => {
    for i, line in [
      create_bees.replace(`"title"`, `"paragraph":[],"title"`),
      create_bees.replace(`"number":1`, `"number":0`),
      create_bees.replace(`"seen":0`, `"seen":-1`),
      create_bees.replace(`"bees"`, `"two words"`),
    ] {
      _ = sign_in("try-{i}", "laptop")
      expect send("try-{i}", line)[0].starts_with(`{"type":"closing","reason":"malformed"`)
    }
  })
}

test "a shutdown doesn't wait for an idle device" {
  with_server(() => {
    _ = sign_in("laptop", "laptop")
    since = checkpoint()
    send_sigterm()
    expect since.exit_codes() == [0]
    expect checkpoint().at - since.at < 1000
  })
}
