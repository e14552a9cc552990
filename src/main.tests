// These tests run the real main on a simulated network, disk and clock.
import json
import tasks
import server/scenarios { checkpoint, power_loss, send_sigterm, set_disk_fault, start, write_bytes }
import ./questions { EntryView }
import ./wire { refused, saved, synced }

with scenarios

fn with_server(scenario: fn()) {
  devices = "DEVICES=laptop:laptop-0123456789abcdef,tablet:tablet-0123456789abcdef"
  scenarios.run(main, settings: ["--listen", "127.0.0.1:8090", devices], scenario)
}

fn files_on_disk() -> Map<Text, List<u8>> {
  scenarios.main_host().edit_disk(disk => copy disk.files)
}

fn start_on(files: Map<Text, List<u8>>) {
  send_sigterm()
  for path, _ in files_on_disk() { scenarios.remove_file(path) }
  for path, contents in files { scenarios.write_file(path, contents) }
  start([])
}

// Sends a line on the named connection, which stays open, and returns the lines that come back.
fn send(connection: Str, line: Str) -> List<Text> { exchange(connection, "{line}\n") }

fn receive(connection: Str) -> List<Text> { exchange(connection, "") }

fn exchange(connection: Str, text: Str) -> List<Text> {
  write_bytes(connection, text, 10s).bytes().utf8_lossy().lines().map(reply => Text(reply))
}

fn sign_in(connection: Str, device: Str, seen: Int = 0) -> List<Text> {
  send(connection, wire.hello("{device}-0123456789abcdef", seen))
}

// The revision in the last of these lines, which is a `synced` or a `saved`.
fn revision_in(lines: [Text]) -> Int {
  digits = lines[lines.size - 1].cut_text(`"revision":`).1 else panic("no revision")
  digits.trim_suffix("}").to_int() else panic("not a number")
}

fn entries_in(answer: Str) -> List<EntryView> {
  json.parse(answer).at("entries").decode<List<EntryView>>()
}

// The rest of this line is a `detail`.
fn is_malformed(reply: Str) -> Bool {
  reply.starts_with(wire.closing("malformed").trim_suffix("}"))
}

const create_bees = wire.create(1, 0, "bees", "Bees")
const create_with_text = wire.create(1, 0, "bees", "Bees", [("p", "old")])
const ask_history = wire.ask_history("bees")
const bees = wire.note("bees", "Bees")
const no_backlinks = wire.backlinks("bees")
const turned_away = wire.closing("unknown_revision")

// ## Edits, updates and answers

test "an open device is sent each change, and one that returns is sent just what it missed" {
  with_server(() => {
    _ = sign_in("laptop", "laptop")
    _ = sign_in("tablet", "tablet")
    first = revision_in(send("laptop", create_bees))
    expect receive("tablet") == [bees, no_backlinks, synced(first)]

    _ = send("laptop", wire.create(2, first, "ants", "Ants"))
    expect sign_in("returning", "tablet", seen: first)[1..]
      == [wire.note("ants", "Ants"), wire.backlinks("ants"), synced(first + 1)]
    expect sign_in("ahead", "tablet", seen: first + 2) == [turned_away]
  })
}

test "a tablet's offline link and embed catch up with a split and a rename" {
  with_server(() => {
    _ = sign_in("laptop", "laptop")
    first = revision_in(send("laptop", create_bees))
    for line in [
      wire.insert(2, first, "bees", "p", "They dance."),
      wire.split(3, first + 1, ["p"], "dance", "Dance"),
      wire.rename(4, first + 2, "bees", "Apis"),
      wire.create(5, first + 3, "spelling", "Bees"),
    ] {
      _ = send("laptop", line)
    }

    _ = sign_in("tablet", "tablet", seen: first + 1)
    _ = send("tablet", wire.create(1, first + 1, "log", "Log", [("q", "[[Bees]]: ![[Bees#p]]")]))
    caught_up = wire.paragraph("q", "tablet", "[[Apis]]: ![[Dance#p]]", "[[Apis]]: They dance.")
    expect receive("laptop") == [
      wire.note("log", "Log", [caught_up]),
      wire.backlinks("bees", [("log", "Log")]),
      wire.backlinks("dance", [("log", "Log")]),
      wire.backlinks("log"),
      synced(first + 5),
    ]

    _ = send("laptop", wire.merge(6, first + 5, "dance", "bees"))
    lines = receive("tablet")
    expect lines.has(wire.merged("dance", into: "bees"))
    expect lines.any(line => line.contains("[[Apis]]: ![[Apis#p]]"))
  })
}

test "answers come in order, after the updates that are due, even if one has no answer" {
  with_server(() => {
    _ = sign_in("laptop", "laptop")
    lines = send("laptop", [ask_history, create_bees, ask_history].join("\n"))
    expect lines[0] == wire.no_answer("bees", "unknown_note")

    first = entries_in(lines[5])[0].revision
    expect lines[1..5] == [saved(1, first), bees, no_backlinks, synced(first)] and lines.size == 6
    expect send("laptop", wire.ask_trash()) == [wire.empty_trash()]
  })
}

test "a revert waits until its device has seen every change, and is then applied once" {
  with_server(() => {
    for device in ["laptop", "tablet"] { _ = sign_in(device, device) }
    first = revision_in(send("laptop", create_with_text))
    _ = send("laptop", wire.rewrite(2, first, "p", "waggle"))
    _ = send("tablet", wire.rewrite(1, first + 1, "p", "hum"))
    expect receive("laptop")[0].contains("hum")
    expect send("laptop", wire.revert(3, first + 1, "bees", first)) == [refused(3, "unseen_change")]

    replies = send("laptop", wire.revert(3, first + 2, "bees", first))
    expect replies[0] == saved(3, first + 3)
    expect replies[1].contains(wire.paragraph("p", "laptop", "old"))
    expect send("laptop", wire.revert(3, first + 2, "bees", first)) == [saved(3, first + 3)]
    expect entries_in(send("laptop", ask_history)[0]).size == 4
    expect send("laptop", wire.ask_past("bees", first + 2))[0]
      .contains(wire.paragraph("p", "tablet", "hum"))
  })
}

test "a refused edit doesn't use up its number, so the edits after it wait" {
  with_server(() => {
    _ = sign_in("laptop", "laptop")
    expect send("laptop", wire.create(1, 1, "bees", "Bees")) == [refused(1, "unknown_revision")]
    expect send("laptop", wire.create(2, 0, "bees", "Bees")) == [refused(2, "out_of_order")]

    replies = send("laptop", create_bees)
    expect replies[0] == saved(1, revision_in(replies))
  })
}

// ## Crashes, faults and restarts

test "a confirmed note survives a power failure" {
  with_server(() => {
    expect sign_in("before", "laptop") == [wire.welcome("laptop", 1), synced(0)]
    replies = send("before", create_bees)
    first = revision_in(replies)
    expect first > 0 and replies == [saved(1, first), bees, no_backlinks, synced(first)]

    power_loss()
    start([])
    expect sign_in("after", "tablet")[1..] == [bees, no_backlinks, synced(first)]
    expect send("after", create_bees) == [refused(1, "id_taken")]
  })
}

test "labels survive a rename and a power failure" {
  with_server(() => {
    _ = sign_in("before", "laptop")
    first = revision_in(send("before", create_bees))
    text = "many [[bees|bees]] fly, [[Bees|THEY  hum ]], see [[bees]]"
    log = wire.create(2, first, "log", "Log", [("r", text), ("u", "[[Bees|hive #3]]")])
    _ = send("before", log)
    _ = send("before", wire.rename(3, first + 1, "bees", "Apis"))

    power_loss()
    start([])
    lines = sign_in("after", "tablet")
    expect lines.join("").contains(`"many [[Apis|bees]] fly, [[Apis|THEY  hum ]], see [[Apis]]"`)
    expect lines.join("").contains(`"[[Apis|hive #3]]"`)
    expect lines.has(wire.backlinks("bees", [("log", "Log")]))
  })
}

test "a paragraph that was split off offline outlives a deletion and a restart" {
  with_server(() => {
    _ = sign_in("laptop", "laptop")
    first = revision_in(send("laptop", create_with_text))
    _ = send("laptop", wire.delete(2, first, "bees", ["p"]))

    power_loss()
    start([])
    _ = sign_in("tablet", "tablet", first)
    replies = send("tablet", wire.split(1, first, ["p"], "s", "Stings"))
    expect replies.has(wire.note("s", "Stings", [wire.paragraph("p", "laptop", "old")]))
  })
}

test "a note's history and its past outlive a power failure" {
  with_server(() => {
    for device in ["laptop", "tablet"] { _ = sign_in(device, device) }
    first = revision_in(send("laptop", create_with_text))
    scenarios.move_clock(scenarios.day)
    _ = send("tablet", wire.rewrite(1, first, "p", "waggle"))

    power_loss()
    start([])
    _ = sign_in("after", "laptop")
    answers = send("after", ask_history)
    times = entries_in(answers[0]).map(entry => entry.time)
    expect 86_400 <= times[0] - times[1] < 86_460
    entries: List<Text> = [
      wire.entry(first + 1, "tablet", "rewrite", times[0]),
      wire.entry(first, "laptop", "create", times[1]),
    ]
    expect answers == [wire.whole_history("bees", entries)]

    asked = [first - 1, first].map(revision => wire.ask_past("bees", revision))
    expect send("after", asked.join("\n")) == [
      wire.no_answer("bees", "unknown_past"),
      wire.past("bees", first, "Bees", [wire.paragraph("p", "laptop", "old")]),
    ]
  })
}

// This runs many times, with a crash, a power loss or a bad disk at each write and sync in turn.
test "whatever fails, a confirmed edit is kept, and one that's sent again is applied once" {
  with_server(() => {
    _ = sign_in("before", "laptop")
    replies = simulate(() => send("before", create_bees))

    welcome = sign_in("after", "laptop")[0]
    again = send("after", create_bees)[0]
    if replies.first_where(line => line.contains(`"saved"`)) is some(confirmation) {
      expect welcome == wire.welcome("laptop", 2) and again == confirmation
    }

    later = sign_in("later", "laptop")
    expect later[0] == wire.welcome("laptop", 2) and again == saved(1, revision_in(later))
  })
}

test "whatever fails, a device is believed about a revision that it was sent" {
  with_server(() => {
    start([])
    _ = sign_in("laptop", "laptop")
    first = revision_in(send("laptop", create_bees))
    replies = simulate(() => sign_in("before", "tablet"))

    power_loss()
    start([])
    seen = if replies.has(synced(first)) { first } else { 0 }
    expect sign_in("after", "tablet", seen).last() == synced(first)
  })
}

test "whatever fails, a revert is saved with its entry, and what it replaced can be read back" {
  with_server(() => {
    _ = sign_in("before", "laptop")
    first = revision_in(send("before", create_with_text))
    _ = send("before", wire.rewrite(2, first, "p", "waggle"))
    replies = simulate(() => send("before", wire.revert(3, first + 1, "bees", first)))

    is_back = sign_in("after", "laptop")[1].contains(`"text":"old"`)
    expect is_back or not replies.any(line => line.contains(`"saved"`))
    expect entries_in(send("after", ask_history)[0]).size == if is_back { 3 } else { 2 }
    expect send("after", wire.ask_past("bees", first + 1))[0].contains("waggle")
  })
}

test "an edit that can't be saved isn't shown to anyone" {
  with_server(() => {
    _ = sign_in("laptop", "laptop")
    _ = sign_in("tablet", "tablet")
    set_disk_fault(:full)
    expect send("laptop", create_bees) == [wire.closing("unavailable")]
    expect receive("tablet").is_empty()
  })
}

test "notes can still be read after a restart on a full disk" {
  with_server(() => {
    _ = sign_in("laptop", "laptop")
    first = revision_in(send("laptop", create_bees))
    scenarios.main_host().edit_disk(disk => { disk.free_bytes = 0 })
    start([])
    expect sign_in("tablet", "tablet")[1..] == [bees, no_backlinks, synced(first)]
  })
}

test "a restart turns no device away, even if the clock was set back" {
  with_server(() => {
    _ = sign_in("before", "laptop")
    first = revision_in(send("before", create_bees))

    send_sigterm()
    scenarios.move_clock(scenarios.day * -400)
    start([])
    expect sign_in("after", "laptop", first)[1..] == [synced(first)]
    expect revision_in(send("after", wire.create(2, first, "ants", "Ants"))) > first
  })
}

test "a shutdown doesn't wait for an idle device" {
  with_server(() => {
    _ = sign_in("laptop", "laptop")
    since = checkpoint()
    send_sigterm()
    expect since.exit_codes() == [0]
    expect checkpoint().at - since.at < 1000
  })
}

// ## Restores

test "after a restore, a device that has lost revisions can't miss or overwrite the new ones" {
  with_server(() => {
    for device in ["laptop", "tablet"] { _ = sign_in("lost-{device}", device) }
    first = revision_in(send("lost-laptop", create_with_text))
    backup = files_on_disk()
    for number in [2, 3] {
      _ = send("lost-laptop", wire.rewrite(number, first, "p", "lost"))
    }

    lost = first + 2
    expect receive("lost-tablet").has(synced(lost))

    start_on(backup)
    _ = sign_in("laptop", "laptop")
    second = revision_in(send("laptop", wire.rewrite(2, first, "p", "laptop's")))
    expect send("laptop", wire.create(3, second, "ants", "Ants"))[0] == saved(3, second + 1)
    expect sign_in("stale", "tablet", lost) == [turned_away]

    everything = sign_in("tablet", "tablet").join("")
    expect everything.contains("laptop's") and everything.contains("Ants")
    expect send("tablet", wire.rewrite(1, lost, "p", "tablet's"))
      == [refused(1, "unknown_revision")]

    both = send("tablet", wire.rewrite(1, 0, "p", "tablet's"))[1]
    expect both.contains("laptop's") and both.contains("tablet's")
  })
}

test "a revision from an older backup isn't believed back on the newer data" {
  with_server(() => {
    for device in ["laptop", "tablet"] { _ = sign_in("first-{device}", device) }
    first = revision_in(send("first-laptop", create_with_text))
    backup = files_on_disk()
    laptop_seen = revision_in(send("first-laptop", wire.rewrite(2, first, "p", "waggle")))
    newer = files_on_disk()

    start_on(backup)
    _ = sign_in("astray", "tablet", first)
    stray = revision_in(send("astray", wire.create(1, first, "stray", "Stray")))

    start_on(newer)
    expect sign_in("stale", "tablet", stray) == [turned_away]
    _ = sign_in("tablet", "tablet")
    expect send("tablet", wire.rewrite(1, stray, "p", "hum")) == [refused(1, "unknown_revision")]

    both = send("tablet", wire.rewrite(1, 0, "p", "hum"))[1]
    expect both.contains("waggle") and both.contains("hum")
    expect sign_in("laptop", "laptop", laptop_seen)[1] == both
  })
}

test "a revision from one data folder isn't believed in another" {
  with_server(() => {
    _ = sign_in("first", "laptop")
    laptop_seen = revision_in(send("first", create_bees))
    right_folder = files_on_disk()

    start_on(Map())
    _ = sign_in("astray", "tablet")
    _ = send("astray", wire.create(1, 0, "stray", "Stray"))
    stray = revision_in(send("astray", wire.create(2, 0, "other", "Other")))
    expect sign_in("elsewhere", "laptop", laptop_seen) == [turned_away]

    start_on(right_folder)
    expect sign_in("laptop", "laptop", laptop_seen)[1..] == [synced(laptop_seen)]
    for number in 2..5 {
      _ = send("laptop", wire.create(number, laptop_seen, "n{number}", "N{number}"))
    }

    expect sign_in("stale", "tablet", stray) == [turned_away]
  })
}

test "an edit on a lost revision is refused, though its device started again by itself" {
  with_server(() => {
    _ = sign_in("first", "laptop")
    first = revision_in(send("first", create_with_text))
    backup = files_on_disk()
    _ = sign_in("lost", "tablet")
    lost = revision_in(send("lost", wire.create(1, first, "lost", "Lost")))

    start_on(backup)
    for device in ["tablet", "laptop"] { _ = sign_in(device, device) }
    _ = send("laptop", wire.rewrite(2, first, "p", "waggle"))
    waggle = receive("tablet")[0]
    expect send("tablet", wire.rewrite(1, lost, "p", "hum")) == [refused(1, "unknown_revision")]

    // The edit may still have the number that it was given before the restore.
    expect send("tablet", wire.rewrite(2, lost, "p", "hum")) == [refused(2, "unknown_revision")]
    expect waggle.contains("waggle") and sign_in("later", "laptop")[1] == waggle
  })
}

// ## Races

test "devices that rewrite a paragraph at once both end up with both texts" {
  with_server(() => {
    devices = ["laptop", "tablet"]
    for device in devices { _ = sign_in(device, device) }
    first = revision_in(send("laptop", create_bees))
    _ = send("tablet", wire.insert(1, first, "bees", "p", "old"))

    replies = simulate(only: [], () => {
      tasks.map(devices, device => send(device, wire.rewrite(2, first + 1, "p", "by {device}")))
    })

    for i, device in devices {
      lines = replies[i] + receive(device)
      latest = lines.last_where(line => line.contains(`"type":"note"`)) else panic("no note")
      expect latest.contains("by laptop") and latest.contains("by tablet")
      expect not latest.contains("old") and lines.has(synced(first + 3))
    }
  })
}

test "an edit that's sent on two connections at once is applied once" {
  with_server(() => {
    connections = ["stale", "fresh"]
    for connection in connections { _ = sign_in(connection, "laptop") }
    replies = simulate(only: [], () => tasks.map(connections, name => send(name, create_bees)))
    first = revision_in(replies[0])
    expect replies.all(lines => lines.has(saved(1, first)))
    expect sign_in("tablet", "tablet")[1..] == [bees, no_backlinks, synced(first)]
  })
}

test "a revert that races with a rewrite never takes its text" {
  with_server(() => {
    for device in ["laptop", "tablet"] { _ = sign_in(device, device) }
    first = revision_in(send("laptop", create_with_text))
    _ = send("laptop", wire.rewrite(2, first, "p", "waggle"))

    edits = [
      ("laptop", wire.revert(3, first + 1, "bees", first)),
      ("tablet", wire.rewrite(1, first + 1, "p", "hum")),
    ]
    replies = simulate(only: [], () => tasks.map(edits, ((device, line)) => send(device, line)))
    note = sign_in("later", "laptop")[1]
    expect note.contains("hum") and not note.contains("waggle")
    expect note.contains("old") != replies[0].any(line => line.contains("unseen_change"))
  })
}

test "an answer has the titles that its device was last sent, even during a rename" {
  with_server(() => {
    for device in ["laptop", "tablet"] { _ = sign_in(device, device) }
    first = revision_in(send("laptop", wire.create(1, 0, "bees", "Bees", [("p", "[[Bees]]")])))
    ask_past = wire.ask_past("bees", first)
    requests = [
      ("laptop", [wire.create(2, first, "ants", "Ants"), ask_past, ask_past].join("\n")),
      ("tablet", wire.rename(1, first, "bees", "Apis")),
    ]
    replies = simulate(only: [], () => tasks.map(requests, ((device, line)) => send(device, line)))

    var is_renamed = false
    expect replies[0].count(line => line.contains(`"past"`)) == 2
    for line in replies[0] {
      if line.contains(`"title":"Apis"`) { is_renamed = true }
      if line.contains(`"past"`) { expect line.contains("[[Apis]]") == is_renamed }
    }
  })
}

// ## Strangers and malformed lines

test "a stranger is told nothing and changes nothing" {
  with_server(() => {
    reply = write_bytes("guesser", "{wire.hello("guess", 0)}\n{create_bees}\n", 1s)
    expect reply.bytes() == wire.closing("bad_token") + "\n"
    expect reply.is_closed()
    expect is_malformed(send("hasty", create_bees)[0])
    expect is_malformed(send("nosy", ask_history)[0])
    expect send("long", "x".repeat(5000)) == [wire.closing("too_long")]

    _ = sign_in("laptop", "laptop")
    replies = send("laptop", create_bees)
    expect replies[0] == saved(1, revision_in(replies))
  })
}

test "a stranger gets the same replies whatever the notes are" {
  with_server(() => {
    if each(true, false) {
      _ = sign_in("laptop", "laptop")
      _ = send("laptop", create_with_text)
    }

    for seen in 0..3 {
      expect sign_in("try-{seen}", "nobody", seen) == [wire.closing("bad_token")]
    }
  })
}

test "a malformed line is explained, and closes the connection" {
  with_server(() => {
    _ = sign_in("laptop", "laptop")
    bad_title = wire.create(1, 0, "bees", "C#")
    reply = write_bytes("laptop", "{bad_title}\n{create_bees}\n", 1s)
    expect reply.bytes().utf8_lossy().lines().size == 1
    expect reply.bytes().contains("without [, ] or #")
    expect reply.is_closed()
  })
}

test "a misspelled field or a number out of range is malformed" {
  with_server(() => {
    for i, line in [
      `{"number":1,"seen":0,"type":"create","note":"bees","paragraph":[],"title":"Bees"}`,
      `{"number":0,"seen":0,"type":"create","note":"bees","title":"Bees"}`,
      `{"number":1,"seen":-1,"type":"create","note":"bees","title":"Bees"}`,
      `{"number":1,"seen":0,"type":"create","note":"two words","title":"Bees"}`,
      `{"type":"history","note":"bees","seen":0}`,
      `{"type":"history","note":"bees","before":-1}`,
      `{"type":"trash","note":"bees"}`,
    ] {
      _ = sign_in("try-{i}", "laptop")
      expect is_malformed(send("try-{i}", line)[0])
    }
  })
}
