# Linked Notes Across Devices

A TCP server that keeps a researcher's notes in step across devices. Notes link to one another by title and embed each other's paragraphs. The server resolves each link as it was meant when it was written, even on a device that was offline, and rewrites it as notes are renamed, split and merged. Open devices are sent changed text, refreshed embeds and backlinks. Any note can be read as it once was, and put back that way.

**Removed text is kept.** Whatever is rewritten, removed or deleted stays in its note's history for good, on disk, in backups and in the server's memory. Every one of your devices can read it, and no edit erases it. So if you paste a password into a note by mistake, change the password.

## Running it
Build it with `stet build`, and give each device a name and a random token of its own:

    DEVICES=laptop:2f1c9a7e5b3d4086a1c7,tablet:8d40b6e2c95f1a73d0e4 tmp/main --listen 127.0.0.1:7000 --data data

Connections aren't encrypted, so reach it from other machines through a VPN or an SSH tunnel. Take a backup before you upgrade, since earlier releases can't open the data afterwards.

In this example, a laptop renames a note and reuses its title. Then a tablet sends a link and an embed that it wrote before that, at the revision `$first`. Run it in bash, on a new server:

    exec 3<> /dev/tcp/127.0.0.1/7000 4<> /dev/tcp/127.0.0.1/7000
    echo '{"token":"2f1c9a7e5b3d4086a1c7","seen":0}
    {"number":1,"seen":0,"type":"create","note":"a","title":"Bees","paragraphs":[{"paragraph":"p","text":"They dance."}]}' >&3
    first=$(timeout 1 cat <&3 | tail -n 1 | tr -dc 0-9)
    echo '{"number":2,"seen":'$first',"type":"rename","note":"a","title":"Honeybees"}
    {"number":3,"seen":'$first',"type":"create","note":"b","title":"Bees"}' >&3
    timeout 1 cat <&3
    echo '{"token":"8d40b6e2c95f1a73d0e4","seen":'$first'}
    {"number":1,"seen":'$first',"type":"create","note":"c","title":"Log","paragraphs":[{"paragraph":"q","text":"[[Bees]]: ![[Bees#p]]"}]}' >&4
    timeout 1 cat <&3

The laptop is sent the tablet's note, with `"text":"[[Honeybees]]: ![[Honeybees#p]]"` and `"shown":"[[Honeybees]]: They dance."`.

## Getting a deleted note back
Ask for the trash, and revert the note to the revision that's listed with it. Run this in bash, on a new server:

    exec 3<> /dev/tcp/127.0.0.1/7000
    echo '{"token":"2f1c9a7e5b3d4086a1c7","seen":0}
    {"number":1,"seen":0,"type":"create","note":"a","title":"Bees","paragraphs":[{"paragraph":"p","text":"They dance."}]}
    {"number":2,"seen":0,"type":"delete","note":"a","paragraphs":["p"]}' >&3
    seen=$(timeout 1 cat <&3 | tail -n 1 | tr -dc 0-9)
    echo '{"type":"trash"}' >&3
    revision=$(timeout 1 cat <&3 | tr -dc 0-9)
    echo '{"type":"past","note":"a","revision":'$revision'}
    {"number":3,"seen":'$seen',"type":"revert","note":"a","revision":'$revision'}' >&3
    timeout 1 cat <&3

The trash lists `{"note":"a","title":"Bees","revision":…}`, and `past` shows what will come back. After the revert, every device is sent the note, and links to it work again.

## Links
| Text | Meaning |
|-|-|
| `[[Title]]` | A link to a note. Case doesn't matter |
| `[[Title\|label]]` | The same, in your own words. Every form below can have a label too |
| `[[Title#p]]` | A link to the paragraph whose id is `p`, wherever it now is. The id decides, and the title may be left out |
| `![[Title#p]]` | An embed of that paragraph |
| `[[Title#note:n]]` | A link to the note whose id is `n`, whatever its title |
| `[[Title#deleted:n]]`, `[[Title#missing:n]]`, `[[Title#removed:p]]` | How the server writes a link to a deleted note, a note that hasn't been written, and a removed paragraph. Send these back as they are. A `missing` link whose id doesn't go with its title is read as `[[Title]]` |

A label keeps your wording. If you write `many [[Bees|bees]] fly` and rename the note, it becomes `many [[Apis|bees]] fly`.
- It goes just before the closing brackets, as in `[[Bees#p|here]]` or `[[Bees#deleted:n|bees]]`. It's 1 to 200 bytes, with no `[`, `]`, `|` or ASCII control character, and its case and spaces are kept.
- It may have a `#` only just after one of its own spaces, as in `[[Bees|hive #3]]` (see Limits).
- It's part of your text, so changing it adds a history entry and can conflict, and its bytes count toward the note's size. A link has its label in `shown` too. An embed's label is only in `text`.
- A title may also have a `|`. If your device has a note called "Bees|Wasps", `[[Bees|Wasps]]` is a link to that note. A link to Bees with the label "Wasps" is then written `[[Bees#note:n|Wasps]]`, by you and by the server.
- If there's a space just before the last `|`, as in `[[Waggle dance | Nature]]`, and all that's in the brackets could be a title, it's read as that title, even a missing or given-up one. It has a label only if the part before the bar leads to a note, and the whole doesn't. The server writes a label with no space before its bar. Links that are already saved keep their meaning.
- Text that an earlier release saved gains no labels until it's rewritten. If it shows `[[Bees|the bees#missing:n]]`, take off the `#missing:n`.

Code goes from a run of backticks to the next run of the same length in that paragraph, even across line breaks. It comes back exactly as typed, and makes no link, embed or backlink. A run without a partner is ordinary text. A backtick within a link's own brackets belongs to its title or label, and neither opens nor closes code.

Where an embed can't be filled in, it's shown as `[circular embed]`, `[removed paragraph]`, `[missing paragraph]`, `[embed too deep]` or `[embed too large]`. A paragraph that's in conflict is embedded as `[conflict: one | other]`.

## The protocol
Each message is a line of JSON. A device begins with `{"token":…,"seen":…}`, where `seen` is the revision that it has, or 0. Each line after that is a question (see History) or an edit. An edit has these fields:
- `number` counts the device's edits from 1. If no reply came, send the same edit again. It's applied only once.
- `seen` is the revision that the device was showing when the edit was made, and not when it's sent. The device's own earlier edits count as seen.
- `type` is one of these:

| Type | Fields | What it does |
|-|-|-|
| `create` | `note`, `title`, optional `paragraphs` of `{paragraph, text}` | Adds a note |
| `rename` | `note`, `title` | Changes its title |
| `split` | `paragraphs`, `new_note`, `title` | Moves those paragraphs to a new note |
| `merge` | `note`, `into` | Adds a note to the end of another, which takes over its links. If `note` has already been merged, this is confirmed and changes no note |
| `delete` | `note`, `paragraphs` | Deletes a note. List every paragraph that the device shows in it |
| `insert` | `note`, optional `after`, `paragraph`, `text` | Adds a paragraph after another, or at the start |
| `rewrite` | `paragraph`, `text` | Replaces the versions that the device has seen |
| `move` | `paragraphs`, `note`, optional `after` | Moves paragraphs, which keep their links and embeds |
| `remove` | `paragraph` | Removes the versions that the device has seen |
| `revert` | `note`, `revision` | Puts a note back as it was after that entry in its history |

A moved paragraph follows `after`, wherever that has gone. But if it has since gone into a note that the paragraph is being taken out of, the paragraph goes to the end of `note`.

A split, move or merge by a device that hadn't seen a note's deletion brings back the text that the deletion took from the paragraphs that it carries out of that note. A merge carries them all. Text that a `remove` or a `rewrite` replaced, or would have but for the deletion, doesn't come back. Nor does text that was deleted by a release that didn't keep it.

Devices choose the ids of new notes and paragraphs, such as UUIDs. An id is 1 to 64 letters, digits, `-` and `_`, and can't be used again. A title is 1 to 200 bytes, with no `[`, `]`, `#` or ASCII control character, and no space at either end. A device leaves the rewriting of links to the server.

The server's messages have a `type` too:

| Type | Fields | Meaning |
|-|-|-|
| `welcome` | `device`, `next_number` | The token was accepted |
| `saved` | `number`, `revision` | The edit is on disk |
| `refused` | `number`, `reason` | Nothing changed, and the number is still unused, unless the reason is `number_used`. src/refusal.stet explains each reason |
| `note` | `note`, `title`, `paragraphs` of `{paragraph, versions}` | A note as it now is. A version has `device` and `text`, and `shown` if it has embeds. There are several if rewrites have conflicted |
| `gone` | `note`, optional `merged_into` | The note was deleted or merged, so drop it and its backlinks |
| `backlinks` | `note`, `from` of `{note, title}` | The notes that link to it or embed it |
| `synced` | `revision` | The updates since the last `synced` bring the device to this revision |
| `closing` | `reason`, optional `detail` | The connection ends. src/protocol.stet explains each reason |

A device should show a batch of updates only once its `synced` has come, and that revision includes all of the device's own edits. That revision is then its `seen`. It may send 8 MiB of edits before it has to read. Only its last 10,000 edits can be confirmed again, so after a broken connection it should count those that it had sent below `next_number` as saved.

## History
An edit adds an entry to each note whose title, text, order of paragraphs or being live it changes. A change that only shows through a link or an embed adds none. An entry has `revision`, `device`, `edit` (the edit's type) and `time` (the server's Unix seconds). It's never dropped, and takes room for the paragraphs that changed. On an upgrade, each live note gets one entry, with `edit` "start" and no `device`.

A question has no `number` or `seen`, and changes nothing. Its answer has the same `type` and any `note`, and comes in order, after any updates that are due.

| Type | Fields | Answer |
|-|-|-|
| `history` | `note`, optional `before` | `entries`, the newest 100 below that revision, newest first, and `more`, which is true if there are older ones |
| `past` | `note`, and the `revision` of an entry that left it live | That `revision`, and the `title` and `paragraphs` then, as in a `note` message but without `shown`. Links and embeds are written as they would be today, so the text can be copied |
| `trash` | | `notes`, the deleted and merged notes that have such an entry, the most recently gone first. Each has `note`, the `title` and `revision` of its last such entry, and any `merged_into` |

Failing that, the answer is `no_answer`, with the `note`, and a `reason` of `unknown_note` or `unknown_past`. The connection stays open.

A `revert` takes the same `note` and `revision` as `past`:
- The note takes its old title, as by a rename. A deleted note comes back.
- It gets back the paragraphs that it showed then, in that order, with their ids and all their versions. But one that another note now shows stays there, and so does one that it would show but for a deletion that this device hadn't seen.
- Text that's put back counts as rewritten by this device. A paragraph that already reads as it did keeps its versions.
- Paragraphs that a move or a merge has since brought from another note stay, at the end. Any others are taken as a deletion takes them, so an offline split can still save them.
- It's an entry like any other. To undo it, revert to the entry before it.

It's refused for the first of these that applies: `unknown_note`; `merged`, since a merge is final; `unknown_past`; `unseen_change`, if since `seen` another device has made an entry in the note, or written text that's now in it; and `too_large`. After `unseen_change`, catch up, look at the note, and send the revert again with the same number and the new `seen`.

## Revisions and restores
Revisions rise and stay below 2^53, so a device needs more than 32 bits for one. The first edit after each start jumps ahead by a random amount, so that two copies of the data don't use the same revisions. That doesn't depend on the clock. If a copy has had 10,000 edits of its own, the chance that it mistakes another's revision for one of them is about one in ten million. Revisions from releases that counted 1, 2, 3 are still believed, and two copies may share those.

`unknown_revision`, at sign-in or on an edit, means that the server is on a copy of the data that lacks what the device has, such as a backup or another folder. The device has to start again: it signs in with `seen` 0, and replaces its notes with those that it's sent. It also has to start again if it's welcomed with a `next_number` that isn't above the number of its last confirmed edit, since that edit has been lost.

To save an edit from before it started again, a device sends it with `seen` 0 and a number from `next_number`, so that no other device's text is replaced. A title in such an edit can only mean a note that the device itself gave that title, so write other links as `[[Title#note:n]]`.

## Limits
- **A pasted link can switch notes.** If a device gives a title to another note while offline, and then pastes an older link with that title into another paragraph, the server takes it for a link to the new note. The same goes for a pasted `[[Bees|Wasps]]`, if it has given a note that whole title. To keep its note, the device should send a pasted link as `[[Title#note:n]]`, with any label.
- **A label's `#` needs a space before it.** Any other `#` after the last `|` means that there's no label. So `[[P(A|B)#k]]` and `[[Bees|hive#3]]` are links to the paragraphs `k` and `3`, and `[[Bees|C#]]` is plain text.
- **A bar can be misread.** The text can't always say whether it begins a label. With no space before it, `[[P(A|B)]]` is a link to "P(A" with the label "B)", unless the device has a note with the whole title, so create that note first. With a space, `[[Elk | an elk]]` waits for a note called "Elk | an elk" if there's no Elk yet, so write `[[Elk|an elk]]`. And if there's a Waggle dance, `[[Waggle dance | Nature]]` is a labeled link to it until a note has had the whole title.
- **A conflict can overfill a note.** A note holds 4 MiB, counting every version. A rewrite that doesn't fit beside the one that it conflicts with is refused with `too_large`, so the device has to hold on to its text. It can make room with a split or a move, and send the rewrite again with the same `seen` and the next number. Or it can save the text in another note.

## What's proved, and what's tested
The proofs take the store's tables and the library's check of a token on trust. They don't rule out a panic, or show that an edit is accepted. Reading, storing and writing text are proved as separate steps, so it's only tested that together they give back the words, links and labels that were sent. The proofs about saved data start from an empty server, and don't cover what an earlier release saved. REVIEWS.md lists the known bugs, which are in parts that are only tested.

**Proved about links**
- Every edit records the titles that it gives out, and leaves their earlier history alone. It also keeps the titles and links that it replaces.
- So a title that a device was shown on a note still means that note, whatever other devices have done since.
- If the device has itself given that title to another note since, it means that one. Once the device renames, merges or deletes that one, the title goes back to a note that the device still shows under it.
- But a title that a paragraph already showed keeps its note in that paragraph. Working out which links and titles the paragraph showed is only tested.
- Any other title means a note that had it by the device's `seen`, or one that the device gave it to, or else makes a missing link. Where a missing link ends up is only tested, so it isn't proved that such a link never goes to an unrelated note.
- A last step, before text is saved or put back, may give a link another target. It only does so if the link's note is recorded as one that was missing, and that a device which showed no link to it has supplied without the writer's knowledge. It keeps every label, and changes nothing else. Making that record, and the new target, are only tested.
- A link is written back with the present title of its note, after any merges, or of the note that now holds its paragraph. `[[Title]]` by itself reads back as that title. For a title with a `|`, that's only proved if the device was sent it on a live note.
- No edit merges any note but the one that it names, and a second merge of a note changes no note.
- Only tested: which note a merge leads to, reading a link that has an id, and finding links and code in a longer text.

**Proved about labels**
- If a link is read as having a label, the label is exactly what follows its last `|`. It's stored, put back and written unchanged, whatever has happened to the link's note or paragraph.
- With no space before the bar, `[[A|B]]` is only read as one title if a note had that title by the device's `seen`, or the device has given it to one. While a live note has it, a link to A with the label "B" is written with A's id.
- If `[[A | B]]` could be either, it has a label just when the device has known a note as "A" and none as "A | B", unless the link is already in the device's unsynced text for that paragraph.
- Only tested: that a label is recognized as one, including one with a `#`, finding the links in that unsynced text, and what `[[A|B]]` means if that title was given offline or has been given up.

**Proved about text**
- After any edit, including a deletion, merge, split, move or revert, each text that another device wrote after the edit's `seen` is still in its paragraph, in a live note. Each paragraph is listed once, by its own note alone.
- The step that rewrites or removes a paragraph drops just the versions that the device had seen, and keeps the new text that it's given.
- A deletion keeps aside every version that it takes. A split, a move or a note's first merge brings those back in the paragraphs that it carries, unless its device had seen the deletion or is putting them in the deleted note. It changes no other text.
- Only tested: that such a version stays aside until it's brought back, removed or rewritten, the order of paragraphs, which note an edit puts them in, which paragraphs a deletion spares for having followed a neighbor, and turning a stored note into a message. So it isn't proved that text taken out of a note survives that note's deletion, whichever arrives first.

**Proved about history**
- Given the paragraphs that an edit changed, the history keeps exactly the versions that they had, with their devices and the notes that their links lead to. No later edit drops or changes those.
- A paragraph's text at a revision is read from what was kept at its next change, or from its present text if there has been none.
- A revert changes no text in another note, and takes no paragraph that another note shows.
- The step that prepares old text to be put back keeps its words and embeds, and each link's note and label. The last step for links, above, comes after it.
- Only tested: finding the paragraphs that an edit changed, which edits add entries, a note's past title and order, the trash, turning the past into a message, which paragraphs a revert puts back, keeps or takes, and when it's refused. So it isn't proved that every confirmed text can be read back.

**Proved about devices**
- Until a connection has given a valid token, the store is neither read nor changed for it. Its edits are saved under that token's device.
- A confirmed edit uses up its number for good on that copy of the data, and an edit with a used number changes nothing.
- An edit whose `seen` the server doesn't believe gets `unknown_revision`, and changes nothing. A restart doesn't change which revisions are believed, and a revision that was jumped over never is.
- After a start on a backup, a device is only believed about a later revision if it had signed in again by then.
- Only tested: that a device is believed about each revision that it was sent, that each start and sign-in is saved, and that the jumps keep copies of the data apart.

**Checked on every edit:** the revision is below 2^53, no two live notes share a title, the history of titles, links and notes is never changed, a merge is never undone, a paragraph is listed once by its own note, and only a live note has text.

**Only tested:** everything else, including embeds, backlinks and which updates are sent.
- Random offline edits from three devices are compared with a model of what each meant. That covers titles, the order of paragraphs, conflicts, splits, merges, deletions, reverts, embeds, backlinks, the updates that are sent, the trash, and each note's entries and its past at every one. It draws links by title, in either case, by note and by paragraph, with and without labels, and titles that have a `|` with or without a space, that have been given up, that a screen shows twice or that no note has had. After each edit, it tries every title on that device's screen.
- Random edits around a deletion show that the text is the same whether it arrives before or after a split, move or merge, even one that follows a revert. Random moves on two devices, in every order that they can arrive, show that text which is moved out of a note survives its deletion.
- A link is taken out and another is written in each of several ways, and a device that showed neither never supplies the second.
- Random texts show that code comes back as typed, also when embedded, and that no rename turns a link into code. Random labels that look like parts of links come back as typed. Random titles with a `|` show that a link that's copied as it was sent keeps its note and its label.
- Simulated crashes, disk faults and races show that a confirmed edit is kept, and is applied once, and that a revert is saved with its entry and never takes a rewrite that races with it. Simulated restores, and random switches among copies of the data, show that each copy believes the revisions that it sent and none that another made, and that links keep their titles when they're sent again.
- test/large.py runs the built server with 5,000 notes, and with the largest notes and lines and the most labels that it allows. test/history.py reads the largest notes back and reverts them. test/backlog.py checks that 5,000 edits cost about the same offline as online.
