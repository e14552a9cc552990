// These tests run the real main on a simulated network, disk and clock.
import json
import tasks
import server/scenarios { checkpoint, power_loss, send_sigterm, set_disk_fault, start, write_bytes }
import ./questions { EntryView }

with scenarios

fn with_server(scenario: fn()) {
  devices = "DEVICES=laptop:laptop-0123456789abcdef,tablet:tablet-0123456789abcdef"
  scenarios.run(main, settings: ["--listen", "127.0.0.1:8090", devices], scenario)
}

// Sends a line on the named connection, which stays open, and returns the lines that come back.
fn send(connection: Str, line: Str) -> List<Text> { exchange(connection, "{line}\n") }

fn receive(connection: Str) -> List<Text> { exchange(connection, "") }

fn exchange(connection: Str, text: Str) -> List<Text> {
  write_bytes(connection, text, 10s).bytes().utf8_lossy().lines().map(reply => Text(reply))
}

fn sign_in(connection: Str, device: Str, seen: Int = 0) -> List<Text> {
  send(connection, "\{\"token\":\"{device}-0123456789abcdef\",\"seen\":{seen}}")
}

fn saved(number: Int, revision: Int) -> Text {
  "\{\"type\":\"saved\",\"number\":{number},\"revision\":{revision}}"
}

fn synced(revision: Int) -> Text { "\{\"type\":\"synced\",\"revision\":{revision}}" }

// The revision in the last of these lines, which is a `synced` or a `saved`.
fn revision_in(lines: [Text]) -> Int {
  digits = lines[lines.size - 1].cut_text(`"revision":`).1 else panic("no revision")
  digits.trim_suffix("}").to_int() else panic("not a number")
}

fn submission(number: Int, seen: Int, fields: Str) -> Text {
  "\{\"number\":{number},\"seen\":{seen},{fields}}"
}

const turned_away = `{"type":"closing","reason":"unknown_revision"}`
const not_believed = `{"type":"refused","number":1,"reason":"unknown_revision"}`
const bees = `{"type":"note","note":"bees","title":"Bees","paragraphs":[]}`
const no_backlinks = `{"type":"backlinks","note":"bees","from":[]}`
const create_bees = `{"number":1,"seen":0,"type":"create","note":"bees","title":"Bees"}`

test "a confirmed note survives a power failure" {
  with_server(() => {
    expect sign_in("before", "laptop")
      == [`{"type":"welcome","device":"laptop","next_number":1}`, synced(0)]
    replies = send("before", create_bees)
    first = revision_in(replies)
    expect first > 0 and replies == [saved(1, first), bees, no_backlinks, synced(first)]

    power_loss()
    start([])
    expect sign_in("after", "tablet")[1..] == [bees, no_backlinks, synced(first)]
    expect send("after", create_bees) == [`{"type":"refused","number":1,"reason":"id_taken"}`]
  })
}

// This runs many times, with a crash, a power loss or a bad disk at each write and sync in turn.
test "whatever fails, a confirmed edit is kept, and one that's sent again is applied once" {
  with_server(() => {
    _ = sign_in("before", "laptop")
    replies = simulate(() => send("before", create_bees))

    welcome = sign_in("after", "laptop")[0]
    again = send("after", create_bees)[0]
    if replies.first_where(line => line.contains(`"saved"`)) is some(confirmation) {
      expect welcome.contains(`"next_number":2`) and again == confirmation
    }

    later = sign_in("later", "laptop")
    expect later[0].contains(`"next_number":2`) and again == saved(1, revision_in(later))
  })
}

fn rewrite(number: Int, seen: Int, text: Str) -> Text {
  submission(number, seen, `"type":"rewrite","paragraph":"p","text":"TEXT"`.replace("TEXT", text))
}

fn create(number: Int, seen: Int, title: Str) -> Text {
  id = title.lower_ascii()
  submission(number, seen, "\"type\":\"create\",\"note\":\"{id}\",\"title\":\"{title}\"")
}

const create_with_text = `{"number":1,"seen":0,"type":"create","note":"bees","title":"Bees",`
  + `"paragraphs":[{"paragraph":"p","text":"old"}]}`

test "labels survive a rename and a power failure" {
  with_server(() => {
    _ = sign_in("before", "laptop")
    first = revision_in(send("before", create_bees))
    log = `"type":"create","note":"log","title":"Log","paragraphs":[{"paragraph":"r",`
      + `"text":"many [[bees|bees]] fly, [[Bees|THEY  hum ]], see [[bees]]"},`
      + `{"paragraph":"u","text":"[[Bees|hive #3]]"}]`
    _ = send("before", submission(2, first, log))
    _ = send("before", submission(3, first + 1, `"type":"rename","note":"bees","title":"Apis"`))

    power_loss()
    start([])
    lines = sign_in("after", "tablet")
    expect lines.join("").contains(`"many [[Apis|bees]] fly, [[Apis|THEY  hum ]], see [[Apis]]"`)
    expect lines.join("").contains(`"[[Apis|hive #3]]"`)
    expect lines.has(`{"type":"backlinks","note":"bees","from":[{"note":"log","title":"Log"}]}`)
  })
}

fn files_on_disk() -> Map<Text, List<u8>> {
  scenarios.main_host().edit_disk(disk => copy disk.files)
}

fn start_on(files: Map<Text, List<u8>>) {
  send_sigterm()
  for path, _ in files_on_disk() { scenarios.remove_file(path) }
  for path, contents in files { scenarios.write_file(path, contents) }
  start([])
}

test "after a restore, a device that has lost revisions can't miss or overwrite the new ones" {
  with_server(() => {
    for device in ["laptop", "tablet"] { _ = sign_in("lost-{device}", device) }
    first = revision_in(send("lost-laptop", create_with_text))
    backup = files_on_disk()
    for number in [2, 3] { _ = send("lost-laptop", rewrite(number, first, "lost")) }
    lost = first + 2
    expect receive("lost-tablet").has(synced(lost))

    start_on(backup)
    _ = sign_in("laptop", "laptop")
    second = revision_in(send("laptop", rewrite(2, first, "laptop's")))
    expect send("laptop", create(3, second, "Ants"))[0] == saved(3, second + 1)
    expect sign_in("stale", "tablet", lost) == [turned_away]

    everything = sign_in("tablet", "tablet").join("")
    expect everything.contains("laptop's") and everything.contains("Ants")
    expect send("tablet", rewrite(1, lost, "tablet's")) == [not_believed]

    both = send("tablet", rewrite(1, 0, "tablet's"))[1]
    expect both.contains("laptop's") and both.contains("tablet's")
  })
}

test "a revision from an older backup isn't believed back on the newer data" {
  with_server(() => {
    for device in ["laptop", "tablet"] { _ = sign_in("first-{device}", device) }
    first = revision_in(send("first-laptop", create_with_text))
    backup = files_on_disk()
    laptop_seen = revision_in(send("first-laptop", rewrite(2, first, "waggle")))
    newer = files_on_disk()

    start_on(backup)
    _ = sign_in("astray", "tablet", first)
    stray = revision_in(send("astray", create(1, first, "Stray")))

    start_on(newer)
    expect sign_in("stale", "tablet", stray) == [turned_away]
    _ = sign_in("tablet", "tablet")
    expect send("tablet", rewrite(1, stray, "hum")) == [not_believed]

    both = send("tablet", rewrite(1, 0, "hum"))[1]
    expect both.contains("waggle") and both.contains("hum")
    expect sign_in("laptop", "laptop", laptop_seen)[1] == both
  })
}

test "a revision from one data folder isn't believed in another" {
  with_server(() => {
    _ = sign_in("first", "laptop")
    laptop_seen = revision_in(send("first", create_bees))
    right_folder = files_on_disk()

    start_on(Map())
    _ = sign_in("astray", "tablet")
    _ = send("astray", create(1, 0, "Stray"))
    stray = revision_in(send("astray", create(2, 0, "Other")))
    expect sign_in("elsewhere", "laptop", laptop_seen) == [turned_away]

    start_on(right_folder)
    expect sign_in("laptop", "laptop", laptop_seen)[1..] == [synced(laptop_seen)]
    for number in 2..5 { _ = send("laptop", create(number, laptop_seen, "N{number}")) }
    expect sign_in("stale", "tablet", stray) == [turned_away]
  })
}

test "an edit on a lost revision is refused, though its device started again by itself" {
  with_server(() => {
    _ = sign_in("first", "laptop")
    first = revision_in(send("first", create_with_text))
    backup = files_on_disk()
    _ = sign_in("lost", "tablet")
    lost = revision_in(send("lost", create(1, first, "Lost")))

    start_on(backup)
    for device in ["tablet", "laptop"] { _ = sign_in(device, device) }
    _ = send("laptop", rewrite(2, first, "waggle"))
    waggle = receive("tablet")[0]
    expect send("tablet", rewrite(1, lost, "hum")) == [not_believed]

    // The edit may still have the number that it was given before the restore.
    expect send("tablet", rewrite(2, lost, "hum")) == [not_believed.replace("1", "2")]
    expect waggle.contains("waggle") and sign_in("later", "laptop")[1] == waggle
  })
}

test "whatever fails, a device is believed about a revision that it was sent" {
  with_server(() => {
    start([])
    _ = sign_in("laptop", "laptop")
    first = revision_in(send("laptop", create_bees))
    replies = simulate(() => sign_in("before", "tablet"))

    power_loss()
    start([])
    seen = if replies.has(synced(first)) { first } else { 0 }
    expect sign_in("after", "tablet", seen).last() == synced(first)
  })
}

test "a restart turns no device away, even if the clock was set back" {
  with_server(() => {
    _ = sign_in("before", "laptop")
    first = revision_in(send("before", create_bees))

    send_sigterm()
    scenarios.move_clock(scenarios.day * -400)
    start([])
    expect sign_in("after", "laptop", first)[1..] == [synced(first)]
    expect revision_in(send("after", create(2, first, "Ants"))) > first
  })
}

test "an open device is sent each change, and one that returns is sent just what it missed" {
  with_server(() => {
    _ = sign_in("laptop", "laptop")
    _ = sign_in("tablet", "tablet")
    first = revision_in(send("laptop", create_bees))
    expect receive("tablet") == [bees, no_backlinks, synced(first)]

    _ = send("laptop", create(2, first, "Ants"))
    expect sign_in("returning", "tablet", seen: first)[1..] == [
      `{"type":"note","note":"ants","title":"Ants","paragraphs":[]}`,
      no_backlinks.replace("bees", "ants"),
      synced(first + 1),
    ]
    expect sign_in("ahead", "tablet", seen: first + 2) == [turned_away]
  })
}

test "a tablet's offline link and embed catch up with a split and a rename" {
  with_server(() => {
    _ = sign_in("laptop", "laptop")
    first = revision_in(send("laptop", create_bees))
    for i, fields in [
      `"type":"insert","note":"bees","paragraph":"p","text":"They dance."`,
      `"type":"split","paragraphs":["p"],"new_note":"dance","title":"Dance"`,
      `"type":"rename","note":"bees","title":"Apis"`,
      `"type":"create","note":"spelling","title":"Bees"`,
    ] {
      _ = send("laptop", submission(2 + i, first + i, fields))
    }

    _ = sign_in("tablet", "tablet", seen: first + 1)
    log = `"type":"create","note":"log","title":"Log",`
      + `"paragraphs":[{"paragraph":"q","text":"[[Bees]]: ![[Bees#p]]"}]`
    _ = send("tablet", submission(1, first + 1, log))
    expect receive("laptop") == [
      `{"type":"note","note":"log","title":"Log","paragraphs":[{"paragraph":"q","versions":[`
        + `{"device":"tablet","text":"[[Apis]]: ![[Dance#p]]","shown":"[[Apis]]: They dance."}]}]}`,
      `{"type":"backlinks","note":"bees","from":[{"note":"log","title":"Log"}]}`,
      `{"type":"backlinks","note":"dance","from":[{"note":"log","title":"Log"}]}`,
      `{"type":"backlinks","note":"log","from":[]}`,
      synced(first + 5),
    ]

    _ = send("laptop", submission(6, first + 5, `"type":"merge","note":"dance","into":"bees"`))
    lines = receive("tablet")
    expect lines.has(`{"type":"gone","note":"dance","merged_into":"bees"}`)
    expect lines.any(line => line.contains("[[Apis]]: ![[Apis#p]]"))
  })
}

test "a paragraph that was split off offline outlives a deletion and a restart" {
  with_server(() => {
    _ = sign_in("laptop", "laptop")
    first = revision_in(send("laptop", create_with_text))
    _ = send("laptop", submission(2, first, `"type":"delete","note":"bees","paragraphs":["p"]`))

    power_loss()
    start([])
    _ = sign_in("tablet", "tablet", first)
    split = `"type":"split","paragraphs":["p"],"new_note":"s","title":"Stings"`
    expect send("tablet", submission(1, first, split)).has(
      `{"type":"note","note":"s","title":"Stings",`
        + `"paragraphs":[{"paragraph":"p","versions":[{"device":"laptop","text":"old"}]}]}`
    )
  })
}

const ask_history = `{"type":"history","note":"bees"}`

fn entries_in(answer: Str) -> List<EntryView> {
  json.parse(answer).at("entries").decode<List<EntryView>>()
}

test "a note's history and its past outlive a power failure" {
  with_server(() => {
    for device in ["laptop", "tablet"] { _ = sign_in(device, device) }
    first = revision_in(send("laptop", create_with_text))
    scenarios.move_clock(scenarios.day)
    _ = send("tablet", rewrite(1, first, "waggle"))

    power_loss()
    start([])
    _ = sign_in("after", "laptop")
    answers = send("after", ask_history)
    times = entries_in(answers[0]).map(entry => entry.time)
    expect 86_400 <= times[0] - times[1] < 86_460
    expect answers == [
      `{"type":"history","note":"bees","entries":[`
        + "\{\"revision\":{first + 1},\"device\":\"tablet\",\"edit\":\"rewrite\",\"time\":{times[0]}},"
        + "\{\"revision\":{first},\"device\":\"laptop\",\"edit\":\"create\",\"time\":{times[1]}}"
        + `],"more":false}`,
    ]

    expect send("after", "{ask_past(first - 1)}\n{ask_past(first)}") == [
      `{"type":"no_answer","note":"bees","reason":"unknown_past"}`,
      "\{\"type\":\"past\",\"note\":\"bees\",\"revision\":{first},\"title\":\"Bees\","
        + `"paragraphs":[{"paragraph":"p","versions":[{"device":"laptop","text":"old"}]}]}`,
    ]
  })
}

test "answers come in order, after the updates that are due, even if one has no answer" {
  with_server(() => {
    _ = sign_in("laptop", "laptop")
    lines = send("laptop", [ask_history, create_bees, ask_history].join("\n"))
    expect lines[0] == `{"type":"no_answer","note":"bees","reason":"unknown_note"}`

    first = entries_in(lines[5])[0].revision
    expect lines[1..5] == [saved(1, first), bees, no_backlinks, synced(first)] and lines.size == 6
    expect send("laptop", `{"type":"trash"}`) == [`{"type":"trash","notes":[]}`]
  })
}

fn revert(number: Int, seen: Int, revision: Int) -> Text {
  submission(number, seen, "\"type\":\"revert\",\"note\":\"bees\",\"revision\":{revision}")
}

fn ask_past(revision: Int) -> Text {
  "\{\"type\":\"past\",\"note\":\"bees\",\"revision\":{revision}}"
}

test "a revert waits until its device has seen every change, and is then applied once" {
  with_server(() => {
    for device in ["laptop", "tablet"] { _ = sign_in(device, device) }
    first = revision_in(send("laptop", create_with_text))
    _ = send("laptop", rewrite(2, first, "waggle"))
    _ = send("tablet", rewrite(1, first + 1, "hum"))
    expect receive("laptop")[0].contains("hum")
    expect send("laptop", revert(3, first + 1, first))
      == [`{"type":"refused","number":3,"reason":"unseen_change"}`]

    replies = send("laptop", revert(3, first + 2, first))
    expect replies[0] == saved(3, first + 3)
    expect replies[1].contains(`[{"device":"laptop","text":"old"}]`)
    expect send("laptop", revert(3, first + 2, first)) == [saved(3, first + 3)]
    expect entries_in(send("laptop", ask_history)[0]).size == 4
    expect send("laptop", ask_past(first + 2))[0].contains(`[{"device":"tablet","text":"hum"}]`)
  })
}

test "whatever fails, a revert is saved with its entry, and what it replaced can be read back" {
  with_server(() => {
    _ = sign_in("before", "laptop")
    first = revision_in(send("before", create_with_text))
    _ = send("before", rewrite(2, first, "waggle"))
    replies = simulate(() => send("before", revert(3, first + 1, first)))

    is_back = sign_in("after", "laptop")[1].contains(`"text":"old"`)
    expect is_back or not replies.any(line => line.contains(`"saved"`))
    expect entries_in(send("after", ask_history)[0]).size == if is_back { 3 } else { 2 }
    expect send("after", ask_past(first + 1))[0].contains("waggle")
  })
}

test "a revert that races with a rewrite never takes its text" {
  with_server(() => {
    for device in ["laptop", "tablet"] { _ = sign_in(device, device) }
    first = revision_in(send("laptop", create_with_text))
    _ = send("laptop", rewrite(2, first, "waggle"))

    edits = [("laptop", revert(3, first + 1, first)), ("tablet", rewrite(1, first + 1, "hum"))]
    replies = simulate(only: [], () => tasks.map(edits, ((device, line)) => send(device, line)))
    note = sign_in("later", "laptop")[1]
    expect note.contains("hum") and not note.contains("waggle")
    expect note.contains("old") != replies[0].any(line => line.contains("unseen_change"))
  })
}

test "an answer has the titles that its device was last sent, even during a rename" {
  with_server(() => {
    for device in ["laptop", "tablet"] { _ = sign_in(device, device) }
    first = revision_in(send("laptop", create_with_text.replace("old", "[[Bees]]")))
    requests = [
      ("laptop", "{create(2, first, "Ants")}\n{ask_past(first)}\n{ask_past(first)}"),
      ("tablet", submission(1, first, `"type":"rename","note":"bees","title":"Apis"`)),
    ]
    replies = simulate(only: [], () => tasks.map(requests, ((device, line)) => send(device, line)))

    var is_renamed = false
    expect replies[0].count(line => line.contains(`"past"`)) == 2
    for line in replies[0] {
      if line.contains(`"title":"Apis"`) { is_renamed = true }
      if line.contains(`"past"`) { expect line.contains("[[Apis]]") == is_renamed }
    }
  })
}

test "an edit that can't be saved isn't shown to anyone" {
  with_server(() => {
    _ = sign_in("laptop", "laptop")
    _ = sign_in("tablet", "tablet")
    set_disk_fault(:full)
    expect send("laptop", create_bees) == [`{"type":"closing","reason":"unavailable"}`]
    expect receive("tablet").is_empty()
  })
}

test "notes can still be read after a restart on a full disk" {
  with_server(() => {
    _ = sign_in("laptop", "laptop")
    first = revision_in(send("laptop", create_bees))
    scenarios.main_host().edit_disk(disk => { disk.free_bytes = 0 })
    start([])
    expect sign_in("tablet", "tablet")[1..] == [bees, no_backlinks, synced(first)]
  })
}

test "devices that rewrite a paragraph at once both end up with both texts" {
  with_server(() => {
    devices = ["laptop", "tablet"]
    for device in devices { _ = sign_in(device, device) }
    first = revision_in(send("laptop", create_bees))
    insert = `"type":"insert","note":"bees","paragraph":"p","text":"old"`
    _ = send("tablet", submission(1, first, insert))

    replies = simulate(only: [], () => {
      tasks.map(devices, device => send(device, rewrite(2, first + 1, "by {device}")))
    })

    for i, device in devices {
      lines = replies[i] + receive(device)
      latest = lines.last_where(line => line.contains(`"type":"note"`)) else panic("no note")
      expect latest.contains("by laptop") and latest.contains("by tablet")
      expect not latest.contains("old") and lines.has(synced(first + 3))
    }
  })
}

test "an edit that's sent on two connections at once is applied once" {
  with_server(() => {
    connections = ["stale", "fresh"]
    for connection in connections { _ = sign_in(connection, "laptop") }
    replies = simulate(only: [], () => tasks.map(connections, name => send(name, create_bees)))
    first = revision_in(replies[0])
    expect replies.all(lines => lines.has(saved(1, first)))
    expect sign_in("tablet", "tablet")[1..] == [bees, no_backlinks, synced(first)]
  })
}

test "a refused edit doesn't use up its number, so the edits after it wait" {
  with_server(() => {
    _ = sign_in("laptop", "laptop")
    expect send("laptop", create_bees.replace(`"seen":0`, `"seen":1`)) == [not_believed]
    expect send("laptop", create_bees.replace(`"number":1`, `"number":2`))
      == [`{"type":"refused","number":2,"reason":"out_of_order"}`]

    replies = send("laptop", create_bees)
    expect replies[0] == saved(1, revision_in(replies))
  })
}

test "a stranger is told nothing and changes nothing" {
  with_server(() => {
    reply = write_bytes("guesser", `{"token":"guess","seen":0}` + "\n{create_bees}\n", 1s)
    expect reply.bytes() == `{"type":"closing","reason":"bad_token"}` + "\n"
    expect reply.is_closed()
    expect send("hasty", create_bees)[0].starts_with(`{"type":"closing","reason":"malformed"`)
    expect send("nosy", ask_history)[0].starts_with(`{"type":"closing","reason":"malformed"`)
    expect send("long", "x".repeat(5000)) == [`{"type":"closing","reason":"too_long"}`]

    _ = sign_in("laptop", "laptop")
    expect send("laptop", create_bees)[0].starts_with(`{"type":"saved"`)
  })
}

test "a stranger gets the same replies whatever the notes are" {
  with_server(() => {
    if each(true, false) {
      _ = sign_in("laptop", "laptop")
      _ = send("laptop", create_with_text)
    }

    for seen in 0..3 {
      expect sign_in("try-{seen}", "nobody", seen) == [`{"type":"closing","reason":"bad_token"}`]
    }
  })
}

test "a malformed line is explained, and closes the connection" {
  with_server(() => {
    _ = sign_in("laptop", "laptop")
    reply = write_bytes("laptop", "{create_bees.replace("Bees", "C#")}\n{create_bees}\n", 1s)
    expect reply.bytes().utf8_lossy().lines().size == 1
    expect reply.bytes().contains("without [, ] or #")
    expect reply.is_closed()
  })
}

test "a misspelled field or a number out of range is malformed" {
  with_server(() => {
    for i, line in [
      create_bees.replace(`"title"`, `"paragraph":[],"title"`),
      create_bees.replace(`"number":1`, `"number":0`),
      create_bees.replace(`"seen":0`, `"seen":-1`),
      create_bees.replace(`"bees"`, `"two words"`),
      ask_history.replace("}", `,"seen":0}`),
      ask_history.replace("}", `,"before":-1}`),
      `{"type":"trash","note":"bees"}`,
    ] {
      _ = sign_in("try-{i}", "laptop")
      expect send("try-{i}", line)[0].starts_with(`{"type":"closing","reason":"malformed"`)
    }
  })
}

test "a shutdown doesn't wait for an idle device" {
  with_server(() => {
    _ = sign_in("laptop", "laptop")
    since = checkpoint()
    send_sigterm()
    expect since.exit_codes() == [0]
    expect checkpoint().at - since.at < 1000
  })
}
