# Reviews

## 2027-01-08, at 3615f6f
Tried on the built server:
- 1,520 random runs of 70 edits from three devices at old revisions, with kills, labels, backticks and titles that have a `|`. A device that had caught up always matched a new one, every confirmed text could be read back, and text that was copied as it was sent kept its links and labels.
- Each gap that README.md and NOTES.md name about links, labels, merges and reverts, and the largest and oddest notes.
- A stranger, malformed lines, a repeat, two writers at once, two servers on one folder, a restore through a symbolic link, and a journal cut short. Upgrades weren't tried.

### Bugs
Each case begins on a new server. The laptop has seen all that came before its edits, unless the case says otherwise.

**1. Text that's split out offline is swapped for an older draft, if another device's deletion arrives first.**
- Input: the laptop creates Bees with q "draft" (R1), splits q into Stings, rewrites q to "final" (R3), and deletes Stings. The tablet, at `seen` R3, reverts Bees to R1, and then splits q into Keep.
- Right answer: Keep has "final". By rule 8, text that's taken out of a note survives another device's deletion of that note, whichever arrives first. On the tablet, Stings still showed q, so its revert left q there.
- What it did: both edits were confirmed, and Keep has only "draft". "final" is left only in Stings's past. If the deletion arrives last, Keep has "final".
- NOTES.md says that a revert takes a paragraph back from a note in the trash, and that a split then doesn't bring its text back. If that's meant to cover a device that hadn't seen the deletion, it contradicts rule 8.

**2. A missing link goes to an unrelated note, if an earlier link to that title was once written and taken out.**
- Input: the laptop creates Log with r `[[Mercury]]`, and rewrites r to "nothing" (R2). The tablet signs in for the first time, so it's sent no link at all. The laptop creates Sky with q `[[Mercury|the planet]]`. The tablet, at `seen` R2, creates Mercury with "a metal", and renames it to Quicksilver.
- Right answer: q stays `[[Mercury#missing:N|the planet]]`, as it does if r never had a link. NOTES.md says that a note made without knowing of the link is unrelated, and rule 1 that a link never switches to one.
- What it did: q is `[[Quicksilver|the planet]]`, and Quicksilver's backlinks have Sky. The same happens if Sky arrives last, at `seen` R2.

### Gaps for the owner to decide
Each was seen, and each follows the rules as they're written.
- **Wording with a `#` can be lost.** `[[Bees|hive #3]]` has no label, and is a link to the paragraph whose id is `3`. If Taxes has one, it comes back as `[[Taxes#3]]`. With no such paragraph, `[[Bees|hive #4]]` loses its space, and doesn't link to Bees.
- **A label can be taken for a title.** With a note "Bees|Wasps", `[[Bees|WASPS]]` links to that note, and becomes `[[Both]]` when it's renamed. This is the open question in NOTES.md.
- **A title can be taken for a label.** Write `[[P(A|B)]]`, and then create the note "P(A|B)". The link stays `[[P(A#missing:N|B)]]`.
- **An old title never lapses.** Rename Meeting to Budget. At any later time, write `[[Meeting|today]]`, and then create Meeting. The link is `[[Budget|today]]`.
- **A pasted link can switch notes,** as README.md's Limits say. A label makes that harder to notice.
- **A note can come back from the trash empty.** If the laptop makes the revert in bug 1, and later reverts Stings to R3, Stings has no text, though `past` shows "final".
- **A second merge is confirmed, and saves nothing.** The laptop merges Inbox into Bees and deletes Bees. The tablet's offline merge of Inbox into Taxes leaves Taxes empty, and Inbox's text is only in the trash.
- **A full note can refuse text, or its own past.** The second of two conflicting 3 MB rewrites gets `too_large`. So does a revert to an entry that filled the note, once another paragraph has been added.
- **Text about brackets can be changed.** ``Type `[[`, a title and ]] to link`` comes back as ``Type `[[`, a title and#missing:N]] to link``.

Also noticed: 1,000 merges, each of the last result into the next note, took 62 s, with one link in each note. Merging the same notes straight into one took 0.9 s.
