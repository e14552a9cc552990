# Linked Notes Across Devices

A TCP server that keeps a researcher's notes in step across devices. Notes link to one another by title and embed each other's paragraphs. The server resolves each link as it was meant when it was written, even on a device that was offline, and rewrites it as notes are renamed, split and merged. Open devices are sent changed text, refreshed embeds and backlinks.

## Running it
Build it with `stet build`, and give each device a name and a random token of its own:

    DEVICES=laptop:2f1c9a7e5b3d4086a1c7,tablet:8d40b6e2c95f1a73d0e4 tmp/main --listen 127.0.0.1:7000 --data data

Connections aren't encrypted, so reach it from other machines through a VPN or an SSH tunnel.

In this example, a laptop renames a note and reuses its title. Then a tablet sends a link and an embed that it wrote before that, at revision 1. Run it in bash:

    exec 3<> /dev/tcp/127.0.0.1/7000 4<> /dev/tcp/127.0.0.1/7000
    echo '{"token":"2f1c9a7e5b3d4086a1c7","seen":0}
    {"number":1,"seen":0,"type":"create","note":"a","title":"Bees","paragraphs":[{"paragraph":"p","text":"They dance."}]}
    {"number":2,"seen":1,"type":"rename","note":"a","title":"Honeybees"}
    {"number":3,"seen":2,"type":"create","note":"b","title":"Bees"}' >&3
    timeout 1 cat <&3
    echo '{"token":"8d40b6e2c95f1a73d0e4","seen":1}
    {"number":1,"seen":1,"type":"create","note":"c","title":"Log","paragraphs":[{"paragraph":"q","text":"[[Bees]]: ![[Bees#p]]"}]}' >&4
    timeout 1 cat <&3

The laptop is sent the tablet's note, with `"text":"[[Honeybees]]: ![[Honeybees#p]]"` and `"shown":"[[Honeybees]]: They dance."`.

## Links
| Text | Meaning |
|-|-|
| `[[Title]]` | A link to a note. Case doesn't matter |
| `[[Title#p]]` | A link to the paragraph whose id is `p`, wherever it now is. The id decides, and the title may be left out |
| `![[Title#p]]` | An embed of that paragraph |
| `[[Title#note:n]]` | A link to the note whose id is `n`, whatever its title |
| `[[Title#deleted:n]]`, `[[Title#missing:n]]`, `[[Title#removed:p]]` | How the server writes a link to a deleted note, a note that hasn't been written, and a removed paragraph. Send these back as they are |

Where an embed can't be filled in, it's shown as `[circular embed]`, `[removed paragraph]`, `[missing paragraph]`, `[embed too deep]` or `[embed too large]`. A paragraph that's in conflict is embedded as `[conflict: one | other]`.

## The protocol
Each message is a line of JSON. A device begins with `{"token":…,"seen":…}`, where `seen` is the revision that it has, or 0. Each line after that is an edit, with these fields:
- `number` counts the device's edits from 1. If no reply came, send the same edit again. It's applied only once.
- `seen` is the revision that the device was showing when the edit was made, and not when it's sent. The device's own earlier edits count as seen.
- `type` is one of these:

| Type | Fields | What it does |
|-|-|-|
| `create` | `note`, `title`, optional `paragraphs` of `{paragraph, text}` | Adds a note |
| `rename` | `note`, `title` | Changes its title |
| `split` | `paragraphs`, `new_note`, `title` | Moves those paragraphs to a new note |
| `merge` | `note`, `into` | Adds a note to the end of another, which takes over its links |
| `delete` | `note`, `paragraphs` | Deletes a note. List every paragraph that the device shows in it |
| `insert` | `note`, optional `after`, `paragraph`, `text` | Adds a paragraph after another, or at the start |
| `rewrite` | `paragraph`, `text` | Replaces the versions that the device has seen |
| `move` | `paragraphs`, `note`, optional `after` | Moves paragraphs, which keep their links and embeds |
| `remove` | `paragraph` | Removes the versions that the device has seen |

Devices choose the ids of new notes and paragraphs, such as UUIDs. An id is 1 to 64 letters, digits, `-` and `_`, and can't be used again. A title is 1 to 200 bytes, with no `[`, `]`, `#` or control character, and no space at either end. A device leaves the rewriting of links to the server.

The server's messages have a `type` too:

| Type | Fields | Meaning |
|-|-|-|
| `welcome` | `device`, `next_number` | The token was accepted |
| `saved` | `number`, `revision` | The edit is on disk |
| `refused` | `number`, `reason` | Nothing changed, and the number is still unused. src/refusal.stet explains each reason |
| `note` | `note`, `title`, `paragraphs` of `{paragraph, versions}` | A note as it now is. A version has `device` and `text`, and `shown` if it has embeds. There are several if rewrites have conflicted |
| `gone` | `note`, optional `merged_into` | The note was deleted or merged, so drop it and its backlinks |
| `backlinks` | `note`, `from` of `{note, title}` | The notes that link to it or embed it |
| `synced` | `revision` | The updates since the last `synced` bring the device to this revision |
| `closing` | `reason`, optional `detail` | The connection ends. src/protocol.stet explains each reason |

A device should show a batch of updates only once its `synced` has come, and that revision includes all of the device's own edits. That revision is then its `seen`. It may send 8 MiB of edits before it has to read.

`unknown_revision` means that the server has been restored from a backup that lacks what the device has. The device has to start again: it signs in with `seen` 0, and replaces its notes with those that it's sent. To save an edit from before that, it sends it with `seen` 0 and a number from `next_number`, so that no other device's text is replaced. A title in such an edit can only mean a note that the device itself gave that title, so write other links as `[[Title#note:n]]`.

## What's proved, and what's tested
**Proved**
- Rewriting or removing a paragraph keeps each version that another device wrote after the author's `seen`, and drops the rest. A rewrite's new text is kept.
- Given a title's history, the title means the last note that the author knew by it, and never one that took it without the author's knowledge. Recording that history, and keeping the links that a paragraph already had, are only tested.
- A connection can't save an edit or be sent notes until it has given a valid token. This takes the library's check of the token on trust.

**Checked on every edit:** no two notes share a title, a title's history is never changed, and a merge is never undone.

**Only tested:** everything else.
- Random offline edits from three devices are compared with a model of what each meant. That covers links, conflicts, splits, merges, deletions, embeds, backlinks and the updates that are sent.
- Simulated crashes, disk faults and races show that a confirmed edit is kept, and is applied once.
- test/large.py runs the built server with 5,000 notes, and with the largest notes and lines that it allows.
