# Notes

## Rules that must always hold
1. A link leads to the note that I meant when I wrote it, under that note's present title, even in text that I read back or put back. It never switches to an unrelated note that later takes the same title.
2. Nothing that I wrote is overwritten, deleted or reverted by a device that hadn't seen it, whichever copy of the data the server starts on. Conflicting rewrites are both kept.
3. Text that I take out of a note survives another device's deletion of that note, whichever arrives first.
4. A revert never changes the text that another note holds.
5. Any text that the server has confirmed since it began to keep history can be read back from its note's history, whatever happens to the note later.
6. Code and labels come back exactly as I typed them, whatever happens to the note or paragraph that a link leads to.
7. An embed shows its paragraph's present text, wherever splits and merges have taken it. A circle of embeds stops with a marker.
8. A device that has caught up has the same text, embeds and backlinks as the server.
9. An edit that the server confirmed survives a crash, and sending it again doesn't apply it twice.
10. Only my own devices can read or change my notes, and each of them may read and change them all.

## Other rules
**Titles and links**
- A title that's in use gets a number, as in "Ideas (2)". Its device's offline links to "Ideas" follow it there.
- A title that a note has given up still leads to that note, even a deleted one, until the writer has seen another note take it.
- If an offline device shows one title on two notes, a link means the one that it named last. Once it has renamed, merged or deleted one of them, a link means the other.
- A paragraph keeps the links that it already showed when its device gives their title to another note offline. That includes a link to which the server added `#note:n`, and a link to A with the label "B" when the new title is "A|B".
- A link to a title that no note has had is shown as missing. It goes to the first note that's given that title, even by a revert that leaves the title as it is, on a device that knew of the link. Any other note is unrelated.
  - A second link, by a device that was showing the first, goes wherever the first does, even if the note reached the server before it. Of several, it follows the oldest.
  - A link that had been taken out by a device's `seen` still goes to that device's note, so it works when it's read back, unless a later link has already joined it. A link that's written or put back after that `seen` stays missing, even if its writer was still showing the first, and may get a new id.
- After a split, a link to the whole note means the half that keeps the note's id.
- Brackets that don't make a link are plain text, and so is a link by an unknown note id, or a `missing` link without its title. A whole note can't be embedded.
- Brackets that have the form of a link keep their backticks to themselves, even inside code, or with an unknown id.

**Bars**
- A label begins after the last `|`, so `[[A|B|c]]` is a link to "A|B". If what's before it isn't a link, as in `[[|c]]`, there's no label.
- With no space before the bar, `[[A|B]]` is a whole title, in any case of letters, if a live note had that title at the device's `seen`, or the device has given it to a note since. A title that was given up before then, or that only a missing link has, doesn't count.
- In `[[A | B]]`, a title leads to a note if it's been given up, or its note is deleted, but not if only a missing link has it. A link that's already saved keeps its meaning. Until a device hears from the server, such brackets keep the reading that they have in a paragraph that it has written or put back.

**Edits that cross**
- Of two renames of a note, or two splits or moves of a paragraph, the one that arrives later wins. A split takes only the paragraphs that it lists.
- A new paragraph goes after its neighbor, wherever that has gone. So does each paragraph of a move, unless the neighbor has since gone into a note that the paragraph is being taken out of.
  - It's being taken out of each other note that its device has shown it in since `seen`. Unless the device has shown it in the note that the move names, it's also being taken out of the one that has it now.
  - If following its neighbor brings it into a note that the move didn't mean, or into one that's then merged into such a note, a deletion there that hadn't seen the move spares it.
- Conflicting rewrites that read the same are shown once.
- A deletion spares the paragraphs that have left the note, and any text that its device hadn't seen. The note stays if anything is left in it.
- A move within a deleted note, or a second merge of it, brings back none of its text, though a later split or move out of it still does. A device that has deleted the note too brings back nothing.
- Nor does text come back if a removal or a rewrite would have replaced it but for the deletion, or if it was deleted by a release that didn't keep it.
- Text that's brought back keeps its device, and its place among the versions. A device that last synced while it was deleted counts as not having seen it, even for a revert's `unseen_change`, unless that device wrote it or deleted it.
- Writing in a deleted note, or moving or merging into it, brings it back with just that text.
- Merging into or adding to a note that has been merged acts on the note that took it in. Renaming or deleting it leaves that note alone.

**History**
- An edit that leaves a note reading as it did adds no entry, even if it's a revert, or another device's rewrite in the same words.
- Renaming a deleted note adds an entry, and merging one adds none. Neither changes its place or its title in the trash.
- The trash's `merged_into` is the note that took it in at the time, as in `gone`.
- An entry takes room for the paragraphs that changed, and not for its whole note.
- A "start" entry has the revision that the data was at, and the time of the upgrade. A note that had gone by then has an empty history.

**Reverts**
- A revert takes back a paragraph that a deletion or a revert took from another note, but only if its device had seen or made that edit. One that had been removed comes back whatever has happened to its note.
- Taking a paragraph back counts as a rewrite, so neither a revert of that other note nor an offline split or merge of it then brings back the text that the paragraph had there, if the reverting device had seen it. That note can then come back empty, but the text can still be read in its past.
- A paragraph stays if any move or merge since that entry brought it from another note, even one that began in this note. One that only a revert brought doesn't stay.
- A paragraph that's removed, or that the revert takes, keeps its place after the one that it followed.
- Until a device hears from the server, the links that it put back have the titles that they had at its `seen`, or that it has typed since.

**Text that an earlier release saved**
- It keeps the reading that it had then, even through a revert, until it's rewritten. So it may have links between backticks, or a label that was misread for its `#`. If such a label lost the space before its `#`, that has to be typed again. `[[Bees|the bees#missing:n]]` only gains its label once the `#missing:n` is taken off.

**What's sent**
- Backlinks are in the order of their titles, and leave out a note's links to itself.
- A device may be sent a note or a list that hasn't changed, or told that a note it never had is gone.

**Sizes**
- In a note's 4 MiB, a link or an embed counts as 300 bytes plus its label's, and each paragraph, even a removed one, as 100 more. The note's history doesn't count. An edit that would exceed that is refused, even if it's another device's text that took the room.
- A note's embeds may show another 4 MiB, and go 100 deep. They take that room in order, so after a large tangle of them, even a short one may be shown as too large. A link's label takes some of that room, and an embed's takes none.
- A line may be 8 MiB, and the first one 4 KiB.
- What each title and link once meant is never dropped, since a device may be offline for any length of time.

**Restarts and restores**
- A device is believed about a revision only if the saved data shows that the server was at that revision between one of the device's sign-ins and the next stop, or before the data's first restart. Otherwise its sign-in or its edit gets `unknown_revision`, whatever the edit's number is. A device that's given a new name in DEVICES has to start again too.
- The jump after a start doesn't depend on the clock. If a copy of the data has had 10,000 edits of its own, the chance that it mistakes another's revision for one of them is about one in ten million. Revisions from releases that counted 1, 2, 3 are still believed, and two copies may share those.
- A start by itself makes no revision, so an empty server is at 0. Set `DATA_THERE=1` to keep the server from starting on an empty folder.
- Each start is saved, and so is each device's first sign-in after it. That works on a full disk, but not on one that takes no writes at all.
