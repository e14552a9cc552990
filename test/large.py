#!/usr/bin/env python3
# Runs the built server at full size: a collection of thousands of notes, the largest notes and
# lines that it allows, and a kill. The test runner sets PROGRAM and PORT.
import contextlib
import json
import os
import resource
import socket
import subprocess
import tempfile
import time

PORT = int(os.environ["PORT"])
TOKENS = {name: f"{name}-0123456789abcdef" for name in ["laptop", "tablet"]}
NOTES = 5000
MAX_NOTE_SIZE = 4 << 20
BACKLOG = 5000
LINKED_NOTES = 10


@contextlib.contextmanager
def server(folder="data"):
    devices = ",".join(f"{name}:{token}" for name, token in TOKENS.items())
    process = subprocess.Popen(
        [os.environ["PROGRAM"], "--listen", f"127.0.0.1:{PORT}", "--data", folder],
        env={**os.environ, "DEVICES": devices},
        stdout=subprocess.PIPE,
    )
    try:
        assert process.stdout.readline().startswith(b"listening")
        yield process
    finally:
        process.kill()
        process.wait()


@contextlib.contextmanager
def timed(what):
    start = time.monotonic()
    yield
    print(f"{time.monotonic() - start:6.2f} s  {what}", flush=True)


class Device:
    def __init__(self, name):
        self.socket = socket.create_connection(("127.0.0.1", PORT), timeout=120)
        self.lines = self.socket.makefile("rb")
        self.notes, self.backlinks, self.seen = {}, {}, -1
        self.send([{"token": TOKENS[name], "seen": 0}])
        self.next_number = self.receive()["next_number"]
        self.sync(0)

    def send(self, messages):
        self.socket.sendall("".join(json.dumps(message) + "\n" for message in messages).encode())

    def receive(self):
        message = json.loads(self.lines.readline())
        if message["type"] == "note":
            self.notes[message["note"]] = message
        elif message["type"] == "backlinks":
            self.backlinks[message["note"]] = message["from"]
        elif message["type"] == "gone":
            self.notes.pop(message["note"], None)
            self.backlinks.pop(message["note"], None)
        elif message["type"] == "synced":
            self.seen = message["revision"]
        return message

    def sync(self, revision):
        while self.seen < revision:
            self.receive()

    def reply(self):
        while (message := self.receive())["type"] not in ["saved", "refused", "closing"]:
            pass
        return message

    def submit(self, edits):
        """Sends every edit before it reads any reply, and then catches up."""
        numbered = enumerate(edits, self.next_number)
        self.send({"number": number, "seen": self.seen, **edit} for number, edit in numbered)
        for _ in edits:
            reply = self.reply()
            if reply["type"] != "saved":
                return reply["reason"]
            self.next_number += 1
        self.sync(reply["revision"])
        return "saved"

    def first_version(self, note):
        return self.notes[note]["paragraphs"][0]["versions"][0]


def paragraph_ids(note, count):
    return [f"{note}-{i}" for i in range(count)]


def create(note, title, texts):
    ids = paragraph_ids(note, len(texts))
    paragraphs = [{"paragraph": id, "text": text} for id, text in zip(ids, texts)]
    return {"type": "create", "note": note, "title": title, "paragraphs": paragraphs}


def save(device, what, *edits):
    with timed(what):
        assert device.submit(edits) == "saved"


def use_large_collection(laptop, tablet):
    def texts(i):
        return [f"[[Hub]] [[Note {(i + 1) % NOTES}]] ![[Hub#hub-0]]"] + ["words " * 30] * 5

    save(laptop, "add the hub", create("hub", "Hub", ["quoted"]))
    tablet.sync(laptop.seen)
    notes = (create(f"n{i}", f"Note {i}", texts(i)) for i in range(NOTES))
    save(laptop, f"add {NOTES} notes that link to it and embed it", *notes)
    save(laptop, "rename the hub", {"type": "rename", "note": "hub", "title": "Center"})
    save(laptop, "rewrite the hub", {"type": "rewrite", "paragraph": "hub-0", "text": "new"})
    save(laptop, "rewrite a note", {"type": "rewrite", "paragraph": "n7-1", "text": "short"})
    save(tablet, "add a link that was written offline", create("late", "Late", ["[[Hub]]"]))
    assert tablet.first_version("late")["text"] == "[[Center]]"
    assert tablet.first_version("n7")["shown"] == "[[Center]] [[Note 8]] new"
    assert len(tablet.backlinks["hub"]) == NOTES + 1


def use_largest_notes(laptop):
    save(laptop, "add the longest text", create("long", "Long", ["x" * (MAX_NOTE_SIZE - 100)]))

    links = [f"[[Note {i}]]" for i in range((MAX_NOTE_SIZE - 100) // 300)]
    save(laptop, "add the most links", create("links", "Links", ["".join(links)]))

    count = MAX_NOTE_SIZE // 100
    ids = paragraph_ids("many", count)
    save(laptop, "add the most paragraphs", create("many", "Many", [""] * count))
    split = {"type": "split", "paragraphs": ids, "new_note": "s", "title": "Split"}
    save(laptop, "split them off", split)
    save(laptop, "merge them back", {"type": "merge", "note": "s", "into": "many"})
    assert len(laptop.notes["many"]["paragraphs"]) == count
    tablet = Device("tablet")
    save(laptop, "delete them", {"type": "delete", "note": "many", "paragraphs": ids})
    save(tablet, "bring them back", {**split, "new_note": "back", "title": "Back"})
    tablet.socket.shutdown(socket.SHUT_RDWR)
    laptop.sync(tablet.seen)
    assert len(laptop.notes["back"]["paragraphs"]) == count

    doubling = [f"![[#bomb-{i + 1}]]" * 2 for i in range(90)] + ["end"]
    save(laptop, "add embeds that double 90 times", create("bomb", "Bomb", doubling))

    room = MAX_NOTE_SIZE - 100
    for note, what, text in [
        ("code", "the longest code", "`" + "x[[1]]" * (room // 6 - 1) + "`"),
        ("spans", "the most pieces of code", "` " * (room // 2)),
        ("runs", "the most runs without a partner", "[".join("`" * i for i in range(1, 2890))),
    ]:
        save(laptop, f"add {what}", create(note, note, [text]))
        assert laptop.first_version(note)["text"] == text

    with timed("refuse the longest lines"):
        unknown = [f"[[{i}]]" for i in range(800_000)]
        assert laptop.submit([create("over", "Over", ["".join(unknown)])]) == "too_large"
        assert laptop.submit([create("over", "Over", [""] * 200_000)]) == "too_large"
        assert Device("tablet").submit([create("over", "Over", ["x" * (8 << 20)])]) == "too_long"


def cpu_seconds(edits, is_offline):
    """Returns what a new server spends on these edits, which noise affects less than the clock."""
    before = resource.getrusage(resource.RUSAGE_CHILDREN)
    with tempfile.TemporaryDirectory(dir=".") as folder, server(folder):
        tablet = Device("tablet")
        notes = [create(f"n{i}", f"Note {i}", ["text"]) for i in range(LINKED_NOTES)]
        assert tablet.submit(notes) == "saved"
        if not is_offline:
            edits = [{**edit, "seen": seen} for seen, edit in enumerate(edits, tablet.seen)]
        assert tablet.submit(edits) == "saved"
    after = resource.getrusage(resource.RUSAGE_CHILDREN)
    return after.ru_utime + after.ru_stime - before.ru_utime - before.ru_stime


def linking_text(i):
    return " ".join(f"[[Note {linked}]]" for linked in range(LINKED_NOTES)) + f" {i}"


# Each of these returns one round of a habit. Between them, they have every kind of edit.
def keep_typing(i):
    return [{"type": "rewrite", "paragraph": "n0-0", "text": linking_text(i)}]


def remove_and_undo(i):
    return [{"type": "remove", "paragraph": "n0-0"}, *keep_typing(i)]


def rename_and_link(i):
    return [
        {"type": "rename", "note": "n1", "title": f"Draft {i}"},
        {"type": "rewrite", "paragraph": "n0-0", "text": f"[[Draft {i}]] [[Unwritten]]"},
    ]


def rearrange(i):
    return [
        create(f"a{i}", "Inbox", []),
        {"type": "insert", "note": f"a{i}", "paragraph": f"p{i}", "text": "[[Inbox]] [[Note 1]]"},
        {"type": "split", "paragraphs": [f"p{i}"], "new_note": f"b{i}", "title": "Part"},
        {"type": "move", "paragraphs": [f"p{i}"], "note": f"a{i}"},
        {"type": "merge", "note": f"b{i}", "into": f"a{i}"},
        {"type": "delete", "note": f"a{i}", "paragraphs": [f"p{i}"]},
    ]


def check_backlog(habit):
    """An edit costs about the same, however many its device has made since it was last online."""
    edits = [edit for i in range(BACKLOG // len(habit(0))) for edit in habit(i)]
    online, offline = (cpu_seconds(edits, is_offline) for is_offline in [False, True])
    print(f"{offline:6.2f} s  {habit.__name__} offline, against {online:.2f} s online", flush=True)
    return offline < 3 * online


habits = [keep_typing, remove_and_undo, rename_and_link, rearrange]
slow_habits = [habit.__name__ for habit in habits if not check_backlog(habit)]
assert not slow_habits, slow_habits

with server() as process:
    laptop, tablet = Device("laptop"), Device("tablet")
    use_large_collection(laptop, tablet)
    tablet.socket.shutdown(socket.SHUT_RDWR)
    laptop.sync(tablet.seen)
    use_largest_notes(laptop)

with timed("restart after a kill, and send everything to a new device"), server() as process:
    fresh = Device("tablet")
    assert fresh.seen == laptop.seen
    assert fresh.notes == laptop.notes and fresh.backlinks == laptop.backlinks
    process.terminate()
    assert process.wait(timeout=30) == 0
