#!/usr/bin/env python3
# Checks that thousands of edits cost the built server about the same offline as online.
import resource
import tempfile

from harness import Device, create, server

BACKLOG = 5000
LINKED_NOTES = 10


def cpu_seconds(edits, is_offline):
    """Returns what a new server spends on these edits, which noise affects less than the clock."""
    before = resource.getrusage(resource.RUSAGE_CHILDREN)
    with tempfile.TemporaryDirectory(dir=".") as folder, server(folder):
        tablet = Device("tablet")
        notes = [create(f"n{i}", f"Note {i}", ["text"]) for i in range(LINKED_NOTES)]
        assert tablet.submit(notes) == "saved"
        for edit in edits:
            if edit["type"] == "revert":
                edit["revision"] = tablet.seen
        if not is_offline:
            edits = [{**edit, "seen": seen} for seen, edit in enumerate(edits, tablet.seen)]
        assert tablet.submit(edits) == "saved"
    after = resource.getrusage(resource.RUSAGE_CHILDREN)
    return after.ru_utime + after.ru_stime - before.ru_utime - before.ru_stime


def linking_text(i):
    return " ".join(f"[[Note {linked}]]" for linked in range(LINKED_NOTES)) + f" {i}"


# Each of these returns one round of a habit. Between them, they have every kind of edit.
def keep_typing(i):
    return [{"type": "rewrite", "paragraph": "n0-0", "text": linking_text(i)}]


def remove_and_undo(i):
    return [{"type": "remove", "paragraph": "n0-0"}, *keep_typing(i)]


def rename_and_link(i):
    return [
        {"type": "rename", "note": "n1", "title": f"Draft {i}"},
        {"type": "rewrite", "paragraph": "n0-0", "text": f"[[Draft {i}]] [[Unwritten]]"},
    ]


def rearrange(i):
    return [
        create(f"a{i}", "Inbox", []),
        {"type": "insert", "note": f"a{i}", "paragraph": f"p{i}", "text": "[[Inbox]] [[Note 1]]"},
        {"type": "split", "paragraphs": [f"p{i}"], "new_note": f"b{i}", "title": "Part"},
        {"type": "move", "paragraphs": [f"p{i}"], "note": f"a{i}"},
        {"type": "merge", "note": f"b{i}", "into": f"a{i}"},
        {"type": "delete", "note": f"a{i}", "paragraphs": [f"p{i}"]},
    ]


def rewrite_and_revert(i):
    last = f"n{LINKED_NOTES - 1}"
    return [
        {"type": "rewrite", "paragraph": f"{last}-0", "text": linking_text(i)},
        {"type": "revert", "note": last},  # to the revision that made it
    ]


def check_backlog(habit):
    """An edit costs about the same, however many its device has made since it was last online."""
    edits = [edit for i in range(BACKLOG // len(habit(0))) for edit in habit(i)]
    online, offline = (cpu_seconds(edits, is_offline) for is_offline in [False, True])
    print(f"{offline:6.2f} s  {habit.__name__} offline, against {online:.2f} s online", flush=True)
    return offline < 3 * online


habits = [keep_typing, remove_and_undo, rename_and_link, rearrange, rewrite_and_revert]
slow_habits = [habit.__name__ for habit in habits if not check_backlog(habit)]
assert not slow_habits, slow_habits
