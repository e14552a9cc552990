# Linked Notes Across Devices

This is a TCP server that keeps a researcher's notes in step across devices. Notes link to one another by title, and embed each other's paragraphs. When a note is renamed, split or merged, the server repairs the links to it, even those that an offline device wrote in the meantime. If two devices rewrite one paragraph, it keeps both texts. Any note can be read as it once was, and put back that way. The editor on each device is a client that you write, and it talks to the server in lines of JSON.

**Removed text is kept.** Whatever is rewritten, removed or deleted stays in its note's history for good, on disk, in backups and in the server's memory. Every one of your devices can read it, and no edit erases it. So if you paste a password into a note by mistake, change the password.

## Running it
Build the server, and start it with a name and a token for each device. For real notes, make up random tokens of your own.

    stet build
    DEVICES=laptop:2f1c9a7e5b3d4086a1c7,tablet:8d40b6e2c95f1a73d0e4 tmp/main --listen 127.0.0.1:7000 --data data

Connections aren't encrypted, so reach it from other machines through a VPN or an SSH tunnel. Take a backup before you upgrade, since an earlier release may not open the data afterwards.

### A link that survives a rename
In this example, a laptop creates Bees, renames it to Honeybees, and gives the old title to a new note. Then a tablet, which has only seen the first of those edits, sends a link to Bees and an embed. While the server is running on an empty data folder, run this in bash in another terminal:

    exec 3<> /dev/tcp/127.0.0.1/7000 4<> /dev/tcp/127.0.0.1/7000
    echo '{"token":"2f1c9a7e5b3d4086a1c7","seen":0}
    {"number":1,"seen":0,"type":"create","note":"a","title":"Bees","paragraphs":[{"paragraph":"p","text":"They dance."}]}' >&3
    first=$(timeout 1 cat <&3 | tail -n 1 | tr -dc 0-9)
    echo '{"number":2,"seen":'$first',"type":"rename","note":"a","title":"Honeybees"}
    {"number":3,"seen":'$first',"type":"create","note":"b","title":"Bees"}' >&3
    timeout 1 cat <&3
    echo '{"token":"8d40b6e2c95f1a73d0e4","seen":'$first'}
    {"number":1,"seen":'$first',"type":"create","note":"c","title":"Log","paragraphs":[{"paragraph":"q","text":"[[Bees]]: ![[Bees#p]]"}]}' >&4
    timeout 1 cat <&3

The tablet's note reaches the laptop with `"text":"[[Honeybees]]: ![[Honeybees#p]]"` and `"shown":"[[Honeybees]]: They dance."`. Its link leads to the note that the tablet meant, and not to the new Bees.

### Getting a deleted note back
Ask for the trash, and revert the note to the revision that's listed with it. To try that, start the server on another empty folder, and run this:

    exec 3<> /dev/tcp/127.0.0.1/7000
    echo '{"token":"2f1c9a7e5b3d4086a1c7","seen":0}
    {"number":1,"seen":0,"type":"create","note":"a","title":"Bees","paragraphs":[{"paragraph":"p","text":"They dance."}]}
    {"number":2,"seen":0,"type":"delete","note":"a","paragraphs":["p"]}' >&3
    seen=$(timeout 1 cat <&3 | tail -n 1 | tr -dc 0-9)
    echo '{"type":"trash"}' >&3
    revision=$(timeout 1 cat <&3 | tr -dc 0-9)
    echo '{"type":"past","note":"a","revision":'$revision'}
    {"number":3,"seen":'$seen',"type":"revert","note":"a","revision":'$revision'}' >&3
    timeout 1 cat <&3

The `past` answer shows what will come back. After the revert, every device is sent the note, and links to it work again.

## Writing links
| Text | Meaning |
|-|-|
| `[[Title]]` | A link to a note. Case doesn't matter |
| `[[Title#p]]` | A link to the paragraph whose id is `p`, wherever it now is. The id decides, and the title may be left out |
| `![[Title#p]]` | An embed of that paragraph |
| `[[Title#note:n]]` | A link to the note whose id is `n`, whatever its title |
| `[[Title\|label]]` | A link in your own words. Any form can have a label, just before its closing brackets |

A label keeps your wording, so a rename turns `many [[Bees|bees]] fly` into `many [[Apis|bees]] fly`. Code between backticks comes back exactly as typed, and makes no link.

## The protocol
Each message is a line of JSON. A device begins with `{"token":…,"seen":…}`, where `seen` is the revision that it has, or 0. Each line after that is an edit or a question.

### Edits
Every edit has these fields:
- `number` counts the device's edits from 1. If no reply came, send the same edit again. It's applied only once.
- `seen` is the revision that the device was showing when the edit was made, and not when it's sent. The device's own earlier edits count as seen.
- `type` is one of these:

| Type | Fields | What it does |
|-|-|-|
| `create` | `note`, `title`, optional `paragraphs` of `{paragraph, text}` | Adds a note |
| `rename` | `note`, `title` | Changes its title |
| `split` | `paragraphs`, `new_note`, `title` | Moves those paragraphs to a new note |
| `merge` | `note`, `into` | Adds a note to the end of another, which takes over its links. If `note` has already been merged, this is confirmed and changes no note |
| `delete` | `note`, `paragraphs` | Deletes a note. List every paragraph that the device shows in it |
| `insert` | `note`, optional `after`, `paragraph`, `text` | Adds a paragraph after another, or at the start |
| `rewrite` | `paragraph`, `text` | Replaces the versions that the device has seen |
| `move` | `paragraphs`, `note`, optional `after` | Moves paragraphs, which keep their links and embeds |
| `remove` | `paragraph` | Removes the versions that the device has seen |
| `revert` | `note`, `revision` | Puts a note back as it was after that entry in its history |

Devices choose the ids of new notes and paragraphs, such as UUIDs. An id is 1 to 64 letters, digits, `-` and `_`, and can't be used again. A title is 1 to 200 bytes, with no `[`, `]`, `#` or ASCII control character, and no space at either end. A device leaves the rewriting of links to the server.

A moved paragraph follows `after`, wherever that has gone. But if that has since gone into a note that the paragraph is being taken out of, the paragraph goes to the end of `note`.

A split, move or merge by a device that hadn't seen a note's deletion brings back the deleted text of the paragraphs that it takes out of that note. Text that a `remove` or a `rewrite` replaced doesn't come back. NOTES.md has the other rules for edits that cross.

### What the server sends
| Type | Fields | Meaning |
|-|-|-|
| `welcome` | `device`, `next_number` | The token was accepted |
| `saved` | `number`, `revision` | The edit is on disk |
| `refused` | `number`, `reason` | Nothing changed, and the number is still unused, unless the reason is `number_used`. src/refusal.stet explains each reason |
| `note` | `note`, `title`, `paragraphs` of `{paragraph, versions}` | A note as it now is. A version has `device` and `text`, and `shown` if it has embeds. There are several if rewrites have conflicted |
| `gone` | `note`, optional `merged_into` | The note was deleted or merged, so drop it and its backlinks |
| `backlinks` | `note`, `from` of `{note, title}` | The notes that link to it or embed it |
| `synced` | `revision` | The updates since the last `synced` bring the device to this revision |
| `closing` | `reason`, optional `detail` | The connection ends, as it does after a malformed line. src/protocol.stet explains each reason |

A device should show a batch of updates only once its `synced` has come, and that revision includes all of the device's own edits. That revision is then its `seen`. It may send 8 MiB of edits before it has to read. Only its last 10,000 edits can be confirmed again, and an older one gets `number_used`. So after a broken connection, it should count those that it had sent below `next_number` as saved.

### History
An edit adds an entry to each note whose title, text, order of paragraphs or being live it changes. A change that only shows through a link or an embed adds none. An entry has `revision`, `device`, `edit` (the edit's type) and `time` (the server's Unix seconds). A note that's older than the history begins with an entry that has `edit` "start" and no `device`.

A question has no `number` or `seen`, and changes nothing. Its answer has the same `type` and any `note`, and comes in order, after any updates that are due.

| Type | Fields | Answer |
|-|-|-|
| `history` | `note`, optional `before` | `entries`, the newest 100 below that revision, newest first, and `more`, which is true if there are older ones |
| `past` | `note`, and the `revision` of an entry that left it live | That `revision`, and the `title` and `paragraphs` then, as in a `note` message but without `shown`. Links and embeds are written as they would be today, so the text can be copied |
| `trash` | | `notes`, the deleted and merged notes that have such an entry, the most recently gone first. Each has `note`, the `title` and `revision` of its last such entry, and any `merged_into` |

Failing that, the answer is `no_answer`, with the `note`, and a `reason` of `unknown_note` or `unknown_past`. The connection stays open.

A `revert` takes the same `note` and `revision` as `past`:
- The note takes its old title, as by a rename. A deleted note comes back.
- It gets back the paragraphs that it showed then, in that order, with their ids and all their versions. But one that another note now shows stays there, and so does one that it would show but for a deletion that this device hadn't seen.
- Text that's put back counts as rewritten by this device. A paragraph that already reads as it did keeps its versions.
- Paragraphs that a move or a merge has since brought from another note stay, at the end. Any others are taken as a deletion takes them, so an offline split can still save them.
- It's an entry like any other. To undo it, revert to the entry before it.

It's refused for the first of these that applies: `unknown_note`; `merged`, since a merge is final; `unknown_past`; `unseen_change`, if since `seen` another device has made an entry in the note, or written text that's now in it; and `too_large`. After `unseen_change`, catch up, look at the note, and send the revert again with the same number and the new `seen`.

### Revisions and restores
Revisions rise and stay below 2^53, so a device needs more than 32 bits for one. The first edit after each start jumps ahead by a random amount, so that two copies of the data don't use the same revisions.

`unknown_revision`, at sign-in or on an edit, means that the server is on a copy of the data that lacks what the device has, such as a backup or another folder. The device has to start again: it signs in with `seen` 0, and replaces its notes with those that it's sent. It also has to start again if it's welcomed with a `next_number` that isn't above the number of its last confirmed edit, since that edit has been lost.

To save an edit from before it started again, a device sends it with `seen` 0 and a number from `next_number`, so that no other device's text is replaced. A title in such an edit can only mean a note that the device itself gave that title, so write other links as `[[Title#note:n]]`.

### The details of text
The server writes `[[Title#deleted:n]]` for a link to a deleted note, `[[Title#missing:n]]` for a note that hasn't been written, and `[[Title#removed:p]]` for a removed paragraph. Send these back as they are. A `missing` link whose id doesn't go with its title is read as `[[Title]]`.

Where an embed can't be filled in, it's shown as `[circular embed]`, `[removed paragraph]`, `[missing paragraph]`, `[embed too deep]` or `[embed too large]`. A paragraph that's in conflict is embedded as `[conflict: one | other]`.

Code goes from a run of backticks to the next run of the same length in that paragraph, even across line breaks. It makes no link, embed or backlink. A run without a partner is ordinary text. A backtick within a link's own brackets belongs to its title or label, and neither opens nor closes code.

A label is 1 to 200 bytes, with no `[`, `]`, `|` or ASCII control character, and its case and spaces are kept. It may have a `#` only just after one of its own spaces, as in `[[Bees|hive #3]]`. It's part of the text, so changing it adds a history entry and can conflict. A link has its label in `shown` too, but an embed's is only in `text`.

A title may also have a `|`:
- If the device has a note called "Bees|Wasps", `[[Bees|Wasps]]` is a link to that note. A link to Bees with the label "Wasps" is then written `[[Bees#note:n|Wasps]]`, by the device and by the server.
- Brackets with a space just before the last bar, as in `[[Waggle dance | Nature]]`, are read as one title if they could be one. They only have a label if the part before the bar leads to a note, and the whole doesn't. The server never writes a space before a label's bar.

## Limits
**Two known faults fall short of the rules in NOTES.md.**
- **A link to a note that's brought back offline can go to another note,** against rule 1. Say that an offline device deletes Bees, creates another Bees, renames that to Wasps, and then brings the first back by writing in it. Its next `[[Bees]]` leads to Wasps. The link is right if the device syncs first, brings the note back by a revert, or writes `[[Bees#note:n]]`.
- **Text that's moved or merged into a note is deleted if that note is merged back and deleted,** against rule 3. Say that the laptop merges Bees into Inbox and deletes Inbox, while the offline tablet moves a paragraph from Inbox to Bees, or merges Inbox into Bees. The tablet's edit is confirmed, but both notes can end up in the trash. To get the text back, ask for the trash, and revert the deleted note, Inbox, to the revision that's listed with it. Bees can't be reverted, since it was merged.

**Some things are costly.**
- **Many inserts into one note are slow,** since each saves the note's whole list of paragraphs. 5,000 took about 20 s and wrote 700 MB, and 20,000 took 7 minutes and wrote 11 GB. Send a long text as one `create`, which takes under a second, and merge that into the note.
- **History is held in memory, and nothing drops it.** Links cost the most: 600 rewrites of a paragraph with 2,000 links filled 512 MB. Once memory is full, every edit ends its connection with `unavailable`, even a deletion, and a restart frees almost nothing.
- **A long chain of merges is slow.** 1,000 merges, each of the last result into the next note, took about a minute. Merging the same notes straight into one took a second.
- **A tangle of embeds makes each edit huge.** With 300 short notes that each embed two others, in circles, one rewrite sent a device 400 MB.

**Some text isn't read as you may expect.**
- **A pasted link can switch notes.** If a device gives a title to another note while offline, and then pastes an older link with that title into another paragraph, the link goes to the new note. So does a pasted `[[Bees|Wasps]]`, if it has given a note that whole title. A device should send a pasted link as `[[Title#note:n]]`, with any label.
- **A bar can be misread.** `[[P(A|B)]]` is a link to "P(A" with the label "B)", unless the device has a note with the whole title, so create that note first. `[[Elk | an elk]]` waits for a note called "Elk | an elk" if there's no Elk yet, so write `[[Elk|an elk]]`.
- **A `#` begins a paragraph's id, and never a heading.** `[[Taxes#Intro]]` goes to whichever note has a paragraph with the id `Intro`, and `[[Bees#Life cycle]]` is plain text, which no rename changes. Likewise, `[[Bees|hive#3]]` is a link to the paragraph `3`, and `[[Bees|C#]]` is plain text.
- **Other double brackets become missing links.** `[[1]](url)`, `![[bee.png]]`, and `x[[1]]` in code that's indented or fenced with `~~~`, all gain a `#missing:n`. So does ``Type `[[`, a title and ]] to link``. Put the whole of such text between backticks.
- **A revert can capture a missing link.** A missing link to Mercury rightly ignores a Mercury that was made without knowing of it. But any revert of that note, by a device that has seen the link, makes the link lead there.

**An edit may have to be saved again.**
- **A full note can refuse a conflict, or its own past.** A note holds 4 MiB, counting every version, and a rewrite or a revert that doesn't fit gets `too_large`. The device has to hold on to a refused rewrite. It can make room with a split or a move, and send the rewrite again with the same `seen` and the next number.
- **Going from a backup back to newer data can lose an edit silently.** If an edit that was sent to the backup got no reply, the newer data's `next_number` may be above its number, though it was never saved there. Sending it again shows that, with `number_used`. An offline rewrite can also replace the same device's newer text there, without a conflict.

## What's proved, and what's tested
A proof covers every input, and a test covers only those that it tries. The proofs trust the library's store and its check of a token, and don't cover data that an earlier release saved. They don't rule out a panic, or show that an edit is accepted. Reading, storing and writing a text are proved as separate steps, so it's only tested that together they give back what you sent. Each paragraph below begins with a rule, and says how much of it is proved.

**A link leads to the note that you meant.** It's proved that a title which your device showed on a note still means that note, whatever other devices have done since. If your device has itself given the title to another note, and left it there, a new link means that one. It's also proved that a link is written out with its note's present title. Finding the links in a text, knowing which of them a paragraph already had, reading a link that has an id, and which note a merge leads to are only tested. So are missing links, and it isn't proved that one never goes to an unrelated note. Limits has a case that the proofs don't cover, where a link goes astray.

**No device overwrites text that it hadn't seen.** It's proved that after any edit, each text that another device wrote since the edit's `seen` is still in its paragraph, in a live note.

**Text that you take out of a note survives that note's deletion.** It's proved that a deletion sets aside all the text that it takes, and that a split, move or first merge out of that note, by a device that hadn't seen the deletion, brings back what's still set aside. That the text stays there meanwhile, and which note a paragraph ends up in, are only tested. So the rule as a whole isn't proved, and Limits has a case where it fails.

**Labels and code come back as you typed them.** It's proved that a label, once it's recognized, is stored, put back and written out exactly as typed, and that a title that your device was sent is never cut short to make a label. Recognizing labels and code is only tested.

**The past can be read back.** It's proved that no edit drops or changes a text that the history has kept, and that a revert changes no text in another note. That the history notices every change, what a question answers, and what a revert puts back are only tested. So it isn't proved that every confirmed text can be read back.

**An edit is applied once.** It's proved that a confirmed edit uses up its number on that copy of the data, and that an edit with a used number changes nothing. That it survives a crash is only tested.

**Only your devices can read or change your notes.** It's proved that the notes are neither read nor changed for a connection until it has given a valid token, and that its edits are saved under that token's device.

**A restore is noticed.** It's proved that an edit changes nothing unless the saved data shows that its device could have been sent its `seen`. That each sign-in is saved, and that the random jumps keep copies of the data apart, are only tested.

The server also checks some rules on every edit, and saves nothing if one is broken. No two live notes share a title, each paragraph is in just one note, only a live note has text, a merge is never undone, and the history is never changed.

Take everything else as only tested, including embeds, backlinks, the order of paragraphs and which updates are sent. Random offline edits from three devices are compared with a model of what each meant. Other tests simulate crashes, disk faults, races and restores, and scripts run the built server with 5,000 notes and with the largest that it allows. To run it all, use `stet prove --thorough` and `stet test --thorough --scripts`.
