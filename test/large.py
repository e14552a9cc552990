#!/usr/bin/env python3
# Runs the built server at full size: a collection of thousands of notes, the largest notes and
# lines that it allows, and a kill.
import socket

from harness import MAX_NOTE_SIZE, Device, create, paragraph_ids, save, server, timed

NOTES = 5000


def use_large_collection(laptop, tablet):
    def texts(i):
        return [f"[[Hub]] [[Note {(i + 1) % NOTES}]] ![[Hub#hub-0]]"] + ["words " * 30] * 5

    save(laptop, "add the hub", create("hub", "Hub", ["quoted"]))
    tablet.sync(laptop.seen)
    notes = (create(f"n{i}", f"Note {i}", texts(i)) for i in range(NOTES))
    save(laptop, f"add {NOTES} notes that link to it and embed it", *notes)
    save(laptop, "rename the hub", {"type": "rename", "note": "hub", "title": "Center"})
    save(laptop, "rewrite the hub", {"type": "rewrite", "paragraph": "hub-0", "text": "new"})
    save(laptop, "rewrite a note", {"type": "rewrite", "paragraph": "n7-1", "text": "short"})
    save(tablet, "add a link that was written offline", create("late", "Late", ["[[Hub]]"]))
    assert tablet.first_version("late")["text"] == "[[Center]]"
    assert tablet.first_version("n7")["shown"] == "[[Center]] [[Note 8]] new"
    assert len(tablet.backlinks["hub"]) == NOTES + 1


def use_largest_notes(laptop):
    save(laptop, "add the longest text", create("long", "Long", ["x" * (MAX_NOTE_SIZE - 100)]))

    links = [f"[[Note {i}]]" for i in range((MAX_NOTE_SIZE - 100) // 300)]
    save(laptop, "add the most links", create("links", "Links", ["".join(links)]))

    count = MAX_NOTE_SIZE // 100
    ids = paragraph_ids("many", count)
    save(laptop, "add the most paragraphs", create("many", "Many", [""] * count))
    split = {"type": "split", "paragraphs": ids, "new_note": "s", "title": "Split"}
    save(laptop, "split them off", split)
    save(laptop, "merge them back", {"type": "merge", "note": "s", "into": "many"})
    assert len(laptop.notes["many"]["paragraphs"]) == count
    tablet = Device("tablet")
    save(laptop, "delete them", {"type": "delete", "note": "many", "paragraphs": ids})
    save(tablet, "bring them back", {**split, "new_note": "back", "title": "Back"})
    tablet.socket.shutdown(socket.SHUT_RDWR)
    laptop.sync(tablet.seen)
    assert len(laptop.notes["back"]["paragraphs"]) == count

    doubling = [f"![[#bomb-{i + 1}]]" * 2 for i in range(90)] + ["end"]
    save(laptop, "add embeds that double 90 times", create("bomb", "Bomb", doubling))

    room = MAX_NOTE_SIZE - 100
    for note, what, text in [
        ("code", "the longest code", "`" + "x[[1]]" * (room // 6 - 1) + "`"),
        ("spans", "the most pieces of code", "` " * (room // 2)),
        ("runs", "the most runs without a partner", "[".join("`" * i for i in range(1, 2890))),
    ]:
        save(laptop, f"add {what}", create(note, note, [text]))
        assert laptop.first_version(note)["text"] == text

    with timed("refuse the longest lines"):
        unknown = [f"[[{i}]]" for i in range(800_000)]
        assert laptop.submit([create("over", "Over", ["".join(unknown)])]) == "too_large"
        assert laptop.submit([create("over", "Over", [""] * 200_000)]) == "too_large"
        assert Device("tablet").submit([create("over", "Over", ["x" * (8 << 20)])]) == "too_long"


def use_most_labels(laptop):
    for note, label in [("shortest", "x"), ("longest", "x" * 200)]:
        count = (MAX_NOTE_SIZE - 100) // (300 + len(label))
        link = f"[[Center|{label}]]"
        assert laptop.submit([create(note, note, [link * (count + 1)])]) == "too_large"
        save(laptop, f"add the most of the {note} labels", create(note, note, [link * count]))
        assert laptop.first_version(note)["text"] == link * count

    text = laptop.first_version("shortest")["text"]
    save(laptop, "rewrite them", {"type": "rewrite", "paragraph": "shortest-0", "text": text})
    save(laptop, "add a title that reads like them", create("alike", "Center|x", []))
    assert laptop.first_version("shortest")["text"] == text.replace("|", "#note:hub|")


def use_most_missing_links(laptop):
    text = "".join(f"[[Page {i} | Site]]" for i in range((MAX_NOTE_SIZE - 100) // 300))
    save(laptop, "add the most missing links", create("missing", "Missing", [text]))
    save(laptop, "add them to another note", create("joined", "Joined", [text]))
    sent = laptop.first_version("missing")["text"]
    assert sent.startswith("[[Page 0 | Site#missing:")
    assert laptop.first_version("joined")["text"] == sent


def move_most_paragraphs(laptop):
    ids = paragraph_ids("scratch", MAX_NOTE_SIZE // 100 - 1)
    notes = [create("scratch", "Scratch", [""] * len(ids)), create("keep", "Keep", [""])]
    save(laptop, "fill a note", *notes)
    tablet = Device("tablet")
    junk = {"type": "move", "paragraphs": ["keep-0"], "note": "scratch"}
    delete = {"type": "delete", "note": "scratch", "paragraphs": ["keep-0", *ids]}
    save(laptop, "move a paragraph into it, and delete it", junk, delete)
    rescue = {"type": "move", "paragraphs": ids, "note": "keep", "after": "keep-0"}
    save(tablet, "move the rest out, after that paragraph", rescue)
    tablet.socket.shutdown(socket.SHUT_RDWR)
    laptop.sync(tablet.seen)
    assert [it["paragraph"] for it in laptop.notes["keep"]["paragraphs"]] == ids


with server() as process:
    laptop, tablet = Device("laptop"), Device("tablet")
    use_large_collection(laptop, tablet)
    tablet.socket.shutdown(socket.SHUT_RDWR)
    laptop.sync(tablet.seen)
    use_largest_notes(laptop)
    use_most_labels(laptop)
    use_most_missing_links(laptop)
    move_most_paragraphs(laptop)

with timed("restart after a kill, and send everything to a new device"), server() as process:
    fresh = Device("tablet")
    assert fresh.seen == laptop.seen
    assert fresh.notes == laptop.notes and fresh.backlinks == laptop.backlinks
    process.terminate()
    assert process.wait(timeout=30) == 0
