#!/usr/bin/env python3
# Looks back at the largest notes on the built server and puts them back, and does the same with a
# long history and a full trash.
import time

from harness import MAX_NOTE_SIZE, Device, create, save, server, timed

EDITS = 3000
NOTES = 2000


def ask(device, what, question):
    with timed(what):
        return device.ask(question)


def past(note, revision):
    return {"type": "past", "note": note, "revision": revision}


def revert(note, revision):
    return {"type": "revert", "note": note, "revision": revision}


def undo(laptop, note, what, *edits):
    """Returns a question about the note as it was before the edits, and its answer."""
    original = laptop.notes[note]
    revision = laptop.ask({"type": "history", "note": note})["entries"][0]["revision"]
    save(laptop, what, *edits)
    answer = ask(laptop, "  look back", past(note, revision))
    assert answer == {**original, "type": "past", "revision": revision}
    save(laptop, "  put it back", revert(note, revision))
    assert laptop.notes[note] == original
    return past(note, revision), answer


def undo_in_largest_notes(laptop):
    room = MAX_NOTE_SIZE - 100
    for note, text in [("text", "x" * room), ("links", "[[text]]" * (room // 300))]:
        save(laptop, f"add the most {note}", create(note, note, [text]))
        rewrite = {"type": "rewrite", "paragraph": f"{note}-0", "text": text[8:]}
        yield undo(laptop, note, "rewrite that", rewrite)

    # The longest ids make the largest changes to the store.
    note, ids = "n" * 64, [f"{i:064}" for i in range(MAX_NOTE_SIZE // 100)]
    paragraphs = [{"paragraph": id, "text": ""} for id in ids]
    save(laptop, "add the most paragraphs", {**create(note, "Many", []), "paragraphs": paragraphs})
    yield undo(laptop, note, "reverse them", {"type": "move", "paragraphs": ids[::-1], "note": note})
    yield undo(
        laptop,
        note,
        "move them to another note, and delete that",
        create("o" * 64, "Other", []),
        {"type": "move", "paragraphs": ids, "note": "o" * 64},
        {"type": "delete", "note": "o" * 64, "paragraphs": ids},
    )
    emptied = laptop.ask({"type": "history", "note": note})["entries"][1]["revision"]
    yield undo(laptop, note, "take them by a revert", revert(note, emptied))


def undo_long_history(laptop):
    started = int(time.time())
    assert laptop.submit([create("log", "Log", ["first"])]) == "saved"
    rewrites = ({"type": "rewrite", "paragraph": "log-0", "text": str(i)} for i in range(EDITS))
    yield undo(laptop, "log", f"rewrite a paragraph {EDITS} times", *rewrites)

    with timed("list its entries"):
        page = laptop.ask({"type": "history", "note": "log"})
        entries = page["entries"]
        while page["more"]:
            page = laptop.ask({"type": "history", "note": "log", "before": entries[-1]["revision"]})
            entries += page["entries"]
    assert [entry["edit"] for entry in entries] == ["revert"] + ["rewrite"] * EDITS + ["create"]
    assert all(started <= entry["time"] <= time.time() for entry in entries)


def fill_trash(laptop):
    notes = [f"n{i}" for i in range(NOTES)]
    deletions = [{"type": "delete", "note": note, "paragraphs": []} for note in notes]
    save(laptop, f"add and delete {NOTES} notes", *(create(id, id, []) for id in notes), *deletions)
    answer = ask(laptop, "list the trash", {"type": "trash"})
    assert [gone["note"] for gone in answer["notes"][:NOTES]] == notes[::-1]
    yield {"type": "trash"}, answer


with server():
    laptop = Device("laptop")
    answered = [*undo_in_largest_notes(laptop), *undo_long_history(laptop), *fill_trash(laptop)]

with timed("restart after a kill, and ask again"), server():
    tablet = Device("tablet")
    assert all(tablet.ask(question) == answer for question, answer in answered)
