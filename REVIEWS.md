# Reviews

## 2027-01-08, at 3615f6f
Tried on the built server:
- 1,520 random runs of 70 edits from three devices at old revisions, with kills, labels, backticks and titles that have a `|`. A device that had caught up always matched a new one, every confirmed text could be read back, and text that was copied as it was sent kept its links and labels.
- Each gap that README.md and NOTES.md name about links, labels, merges and reverts, and the largest and oddest notes.
- A stranger, malformed lines, a repeat, two writers at once, two servers on one folder, a restore through a symbolic link, and a journal cut short. Upgrades weren't tried.

### Gaps for the owner to decide
Each was seen, and each follows the rules as they're written.
- **A label can be taken for a title.** With a note "Bees|Wasps", `[[Bees|WASPS]]` links to that note, and becomes `[[Both]]` when it's renamed.
- **A title can be taken for a label.** Write `[[P(A|B)]]`, and then create the note "P(A|B)". The link stays `[[P(A#missing:N|B)]]`, as README.md's Limits say.
- **An old title never lapses.** Rename Meeting to Budget. At any later time, write `[[Meeting|today]]`, and then create Meeting. The link is `[[Budget|today]]`.
- **A pasted link can switch notes,** as README.md's Limits say. A label makes that harder to notice.
- **A note can come back from the trash empty.** The laptop creates Bees with q "draft" (R1), splits q into Stings, rewrites q to "final" (R3), deletes Stings, and reverts Bees to R1. If it later reverts Stings to R3, Stings has no text, though `past` shows "final".
- **A second merge is confirmed, and saves nothing.** The laptop merges Inbox into Bees and deletes Bees. The tablet's offline merge of Inbox into Taxes leaves Taxes empty, and Inbox's text is only in the trash.
- **A full note can refuse text, or its own past.** The second of two conflicting 3 MB rewrites gets `too_large`. So does a revert to an entry that filled the note, once another paragraph has been added.
- **Text about brackets can be changed.** ``Type `[[`, a title and ]] to link`` comes back as ``Type `[[`, a title and#missing:N]] to link``.

Also noticed: 1,000 merges, each of the last result into the next note, took 62 s, with one link in each note. Merging the same notes straight into one took 0.9 s.

## 2027-01-08, at e8c85a2
This review looked where the one above didn't. Tried on the built server:
- Upgrades: 600 random runs of offline edits that began on one of five earlier releases, and passed through up to two more. Text, backlinks, repeats, the past and the trash all carried over. The two earlier releases that were tried on today's data refused it, and left it whole.
- 1,364 pairings of one device's moves, splits and merges before a deletion with another's attempt to take text out of that note.
- Long backlogs, long notes, thousands of notes with one title, tangled embeds, unusual Unicode titles, and Markdown that looks like links.
- The 10,000th repeat, the longest line, 8 MiB sent without reading, a line sent a byte at a time among updates, and a half-closed connection.
- Stops and kills in the middle of a backlog, copies of a running store, a write that fails, and full memory. A full disk wasn't tried.

### Bugs
Each case begins on a new server.

**1. Pasting a long text into a note takes minutes, and writes gigabytes.**
- Input: create Readings with no paragraphs. Then send 20,000 inserts, each after the last, with UUIDs for ids and a line such as "2027-01-08 hive 3: 17 g". That's 0.5 MB of text, and well within a note's limit. No edit adds several new paragraphs to an existing note.
- Right answer: seconds. The same inserts spread over notes of 20 paragraphs took 11 s and wrote 47 MB. As one `create`, the text took 0.2 s.
- What it did: it took 441 s, and wrote 11 GB. With 5,000 inserts, it took 21 s and wrote 700 MB.

**2. A link to a note that its device has just brought back goes to another note.**
- Input: the laptop creates Bees with p "dance" (R1). The tablet, at `seen` R1, deletes it, creates another Bees, and renames that to Wasps. Still at R1, it undoes the deletion by rewriting p to "dance", and creates Log with `[[Bees]]`.
- Right answer: `[[Bees]]`, by rule 1. NOTES.md says that writing in a deleted note brings it back, so that's the one note with this title, on the tablet and on the server.
- What it did: Log has `[[Wasps]]`, and is in Wasps's backlinks. The link is right if the tablet syncs before writing it, or brings the note back by a revert.

### Gaps for the owner to decide
Each was seen, and each follows the rules as they're written.
- **History can fill the memory, and then every edit is turned away.** With `STET_MEMORY=512MB` and 2,000 notes, 503 rewrites of a 27 KB paragraph that links to them all were enough. As many rewrites of plain text took 24 MB in all. From then on, even a small rewrite, a removal or a deletion gets `unavailable`, which tells the device to try again later. A restart made room for a few edits at most, and nothing drops history.
- **Opposite merges can leave nothing.** The laptop merges Bees into Inbox and deletes Inbox. The tablet's offline merge of Inbox into Bees is confirmed, and both notes stay in the trash. If it arrives first, Bees has all the text. A move from Inbox into Bees is lost in the same way.
- **Undoing a typo can capture a missing link.** Sky has `[[Mercury|the planet]]`, which rightly stays missing when the tablet makes an unrelated Mercury about the metal. After any revert of that note by a device that has synced, the link leads to the metal.
- **Going from a backup back to newer data can lose an edit silently.** The laptop starts again on the backup, and sends edit 2 as the server stops. On the newer data it's welcomed with `next_number` 3, so README.md tells it to count that edit as saved, though it never was. Sending it again would have got `number_used`. Its offline rewrite there also replaces its own newer text, which it was no longer showing, without a conflict.
- **A tangle of embeds makes each edit huge.** With 300 short notes that each embed two others, in circles, one rewrite sent the device 400 MB and took 6 s.
- **Some common Markdown is changed.** `[[1]](url)` comes back as `[[1#missing:N]](url)`. `![[bee.png]]`, and `x[[1]]` in code that's indented or fenced with `~~~`, get a `#missing:N` too.
- **A heading link doesn't follow its note.** `[[Bees#Life cycle]]` is plain text, and stays as it is after a rename. `[[Taxes#Intro]]` goes to whichever note has a paragraph with the id `Intro`.
