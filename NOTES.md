# Notes

## Open questions
None.

## Rules that must always hold
1. A link leads to the note that I meant when I wrote it, under that note's present title. It never switches to an unrelated note that later takes the same title.
2. Nothing that I wrote is overwritten or deleted by a device that hadn't seen it, whichever copy of the data the server starts on. Conflicting rewrites are both kept.
3. An embed shows its paragraph's present text, wherever splits and merges have taken it. A circle of embeds stops with a marker.
4. A device that has caught up has the same text, embeds and backlinks as the server.
5. An edit that the server confirmed survives a crash, and sending it again doesn't apply it twice.
6. Only my own devices can read or change my notes.
7. Code comes back exactly as I typed it.
8. Text that I take out of a note survives another device's deletion of that note, whichever arrives first.
9. Any text that the server has confirmed since it began to keep history can be read back from its note's history, whatever happens to the note later.
10. A link in text that I read back or put back leads to the note that I meant when I wrote it.
11. A revert never changes the text that another note holds, and never takes text that its device hadn't seen.
12. A label comes back exactly as I typed it, whatever happens to the note or paragraph that it leads to.

## Other rules
**Devices**
- A server holds one researcher's collection, and each of its devices may read and change all of it.

**Titles**
- A title that's in use gets a number, as in "Ideas (2)". Its device's offline links to "Ideas" follow it there.
- A title that a note has given up still leads to that note, even a deleted one, until the writer has seen another note take it.
- If an offline device shows one title on two notes, a link means the one that it named last. Once it has renamed, merged or deleted one of them, a link means the other.
- If a device gives a title to another note while offline, a paragraph that already showed that title keeps its link, and other paragraphs get the new note, even if the link was pasted from the first.
- A link to a title that no note has had is shown as missing, and goes to the first note that's given that title by a device that knew of the link. A note that another device made without knowing of the link counts as unrelated.
- A second link, by a device that was showing the first as missing, goes wherever the first does, even if the note reached the server before it. If that device was showing several, it follows the oldest.
- A link that had been taken out by a device's `seen` doesn't make that device know of a link that's written or put back later, even by a device that was still showing the first. The later link stays missing, and may get a new id.
- A link that had been taken out still goes to a note that such a device makes, so it works when it's read back. But if a later link has already joined it, both stay missing.
- After a split, a link to the whole note means the half that keeps the note's id. A link to a paragraph follows that paragraph.
- Brackets that don't make a link are plain text, and so is a link by an unknown note id, or a `missing` link without its title. A whole note can't be embedded.

**Labels**
- Titles may have a `|`. If a note has the title "Bees|Wasps", `[[Bees|Wasps]]` means that note, even if there's a Bees too. While that note is live, a link to Bees with the label "Wasps" is written `[[Bees#note:n|Wasps]]`.
- A label begins after the last `|`, so `[[A|B|c]]` is a link to "A|B". If what's before it isn't a link, as in `[[|c]]`, there's no label.
- With no space before the bar, `[[A|B]]` is a whole title if a live note had that title at the device's `seen`, or the device has given it to a note since. A title that was given up before then, or that only a missing link has, doesn't count.
- If a device gives a note the title "A|B" while offline, a paragraph that already showed a link to A with the label "B" keeps that link.
- In `[[A | B]]`, a title leads to a note if it's been given up, or its note is deleted, but not if only a missing link has it.
- Until a device hears from the server, a paragraph in which it has written or put back a link to A with the label " B" reads `[[A | B]]` as that link. If it wrote the whole title there, that stays a title.
- A paragraph counts as having shown a labeled link's title, even if the server added `#note:n` to it.
- A label that an earlier release misread for its `#` stays as it was saved. If it lost the space before the `#`, that has to be typed again.
- A revert gives no labels to text that an earlier release saved. Nor does sending back `[[A|B#missing:n]]`, until its `#missing:n` is taken off.

**Code**
- Brackets that have the form of a link keep their backticks to themselves, even inside code, or with an unknown id.
- A paragraph that an earlier release saved keeps its links, even between backticks, until it's rewritten.

**Edits that cross**
- Of two renames of a note, or two splits or moves of a paragraph, the one that arrives later wins.
- A new paragraph goes after its neighbor, wherever that has gone. A split takes only the paragraphs that it lists.
- A moved paragraph follows its neighbor too, unless that has since gone into a note that it's being taken out of. Then it goes to the end of the note that the move names. That's decided for each paragraph of a move.
- A paragraph is being taken out of each other note that its device has shown it in since `seen`. Unless the device has shown it in the note that the move names, it's also being taken out of the one that has it now.
- Conflicting rewrites that read the same are shown once. A rewrite by a device that has seen all of the versions ends the conflict.
- A deletion spares the paragraphs that have left the note, and any text that its device hadn't seen. The note stays if anything is left in it.
- It also spares a paragraph that an unseen move meant for another note, if following its neighbor brought it into this one, or into a note that was then merged into this one.
- Text that's brought back keeps its device, and its place among the versions. A device that last synced while it was deleted counts as not having seen it, unless that device wrote it or deleted it.
- A move within a note doesn't bring back text that an unseen deletion of that note took. A later move out of it still does.
- A second merge of a note brings back no deleted text. So if the laptop merges Inbox into Bees and deletes Bees, the tablet's offline merge of Inbox into Taxes doesn't save Inbox's text. A split or a move of those paragraphs does.
- If two devices delete a note, neither brings its text back.
- Writing in a deleted note, or moving or merging into it, brings it back with just that text.
- Merging into or adding to a note that has been merged acts on the note that took it in. Renaming or deleting it leaves that note alone.

**History**
- An edit that leaves a note reading as it did adds no entry, even if it's a revert, or another device's rewrite in the same words.
- Renaming a deleted note adds an entry, and merging one adds none. Neither changes its place or its title in the trash.
- The trash's `merged_into` is the note that took it in at the time, as in `gone`.
- A "start" entry has the revision that the data was at, and the time of the upgrade. A note that had gone by then has an empty history.

**Reverts**
- A revert supplies a missing link to the note's title, if its device knew of the link, even if it leaves that title as it is.
- A revert takes back a paragraph that a deletion or a revert took from another note, but only if its device had seen or made that edit. One that had been removed comes back whatever has happened to its note.
- Taking a paragraph back counts as a rewrite, so neither a revert of that other note nor an offline split or merge of it then brings back the text that the paragraph had there, if the reverting device had seen it. That text can still be read in the other note's past.
- Text that a device counts as not having seen, because it was deleted when the device last synced, gets its revert refused with `unseen_change`.
- A paragraph stays if any move or merge since that entry brought it from another note, even one that began in this note. One that only a revert brought doesn't stay.
- A paragraph that's removed, or that the revert takes, keeps its place after the one that it followed.
- Until a device hears from the server, the links that it put back have the titles that they had at its `seen`, or that it has typed since.

**What's sent**
- Backlinks are in the order of their titles, and leave out a note's links to itself.
- A device may be sent a note or a list that hasn't changed, or told that a note it never had is gone.

**Limits**
- A note holds 4 MiB, in which a link or an embed counts as 300 bytes plus its label's, and each paragraph, even a removed one, as 100 more. An edit that would exceed that is refused, even if it's another device's text that took the room, or the edit is a conflicting rewrite.
- A note's embeds may show another 4 MiB, and go 100 deep. They take that room in order, so after a large tangle of them, even a short one may be shown as too large. A link's label takes some of that room, and an embed's takes none.
- A line may be 8 MiB, and the first one 4 KiB. A malformed line closes the connection.
- A repeat of one of a device's last 10,000 edits is confirmed again. An older one is refused with `number_used`.
- The history of titles and links is never dropped, since a device may be offline for any length of time. Nor are a note's entries and its past text. All of those are held in memory with the notes, and don't count toward a note's size.

**Restarts and restores**
- A device is believed about a revision only if the saved data shows that the server was at that revision between one of the device's sign-ins and the next stop. Otherwise its sign-in or its edit gets `unknown_revision`, whatever the edit's number is. A device that's given a new name in DEVICES has to start again too.
- Every device is believed about the revisions that this data was at before its first restart.
- An unsent edit that was made on a revision that a restore has lost is refused, since the server can't know what its device had seen. The device may send it again with `seen` 0.
- A start by itself leaves the revision as it was, so an empty server is at 0. Set `DATA_THERE=1` to keep the server from starting on an empty folder.
- Each start is saved, and so is each device's first sign-in after it. That works on a full disk, but not on one that takes no writes at all.
