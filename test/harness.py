# Starts the built server, and plays a device. The test runner sets PROGRAM and PORT.
import contextlib
import json
import os
import socket
import subprocess
import time

MAX_NOTE_SIZE = 4 << 20
PORT = int(os.environ["PORT"])
TOKENS = {name: f"{name}-0123456789abcdef" for name in ["laptop", "tablet"]}


@contextlib.contextmanager
def server(folder="data"):
    devices = ",".join(f"{name}:{token}" for name, token in TOKENS.items())
    process = subprocess.Popen(
        [os.environ["PROGRAM"], "--listen", f"127.0.0.1:{PORT}", "--data", folder],
        env={**os.environ, "DEVICES": devices},
        stdout=subprocess.PIPE,
    )
    try:
        assert process.stdout.readline().startswith(b"listening")
        yield process
    finally:
        process.kill()
        process.wait()


class Device:
    def __init__(self, name):
        self.socket = socket.create_connection(("127.0.0.1", PORT), timeout=120)
        self.lines = self.socket.makefile("rb")
        self.notes, self.backlinks, self.seen = {}, {}, -1
        self.send([{"token": TOKENS[name], "seen": 0}])
        self.next_number = self.receive()["next_number"]
        self.sync(0)

    def send(self, messages):
        self.socket.sendall("".join(json.dumps(message) + "\n" for message in messages).encode())

    def receive(self):
        message = json.loads(self.lines.readline())
        if message["type"] == "note":
            self.notes[message["note"]] = message
        elif message["type"] == "backlinks":
            self.backlinks[message["note"]] = message["from"]
        elif message["type"] == "gone":
            self.notes.pop(message["note"], None)
            self.backlinks.pop(message["note"], None)
        elif message["type"] == "synced":
            self.seen = message["revision"]
        return message

    def sync(self, revision):
        while self.seen < revision:
            self.receive()

    def reply(self):
        while (message := self.receive())["type"] in ["note", "gone", "backlinks", "synced"]:
            pass
        return message

    def ask(self, question):
        self.send([question])
        return self.reply()

    def submit(self, edits):
        """Sends every edit before it reads any reply, and then catches up."""
        numbered = enumerate(edits, self.next_number)
        self.send({"number": number, "seen": self.seen, **edit} for number, edit in numbered)
        for _ in edits:
            reply = self.reply()
            if reply["type"] != "saved":
                return reply["reason"]
            self.next_number += 1
        self.sync(reply["revision"])
        return "saved"

    def first_version(self, note):
        return self.notes[note]["paragraphs"][0]["versions"][0]


@contextlib.contextmanager
def timed(what):
    start = time.monotonic()
    yield
    print(f"{time.monotonic() - start:6.2f} s  {what}", flush=True)


def save(device, what, *edits):
    with timed(what):
        assert device.submit(edits) == "saved"


def paragraph_ids(note, count):
    return [f"{note}-{i}" for i in range(count)]


def create(note, title, texts):
    ids = paragraph_ids(note, len(texts))
    paragraphs = [{"paragraph": id, "text": text} for id, text in zip(ids, texts)]
    return {"type": "create", "note": note, "title": title, "paragraphs": paragraphs}
