# Notes

## Open questions
- **What does a link to a title that no note has ever had mean?** It's shown as missing, and goes to the first note that's given that title by a device that knew of the link. A note that another device made without knowing of the link counts as unrelated.
- **Which half of a split note does a link to the whole note mean?** The half that keeps the note's id. A link to a paragraph follows that paragraph.
- **Is there more than one researcher?** No. A server holds one collection, and each of its devices may read and change all of it.

## Rules that must always hold
1. A link leads to the note that I meant when I wrote it, under that note's present title. It never switches to an unrelated note that later takes the same title.
2. Nothing that I wrote is overwritten or deleted by a device that hadn't seen it. Conflicting rewrites are both kept.
3. An embed shows its paragraph's present text, wherever splits and merges have taken it. A circle of embeds stops with a marker.
4. A device that has caught up has the same text, embeds and backlinks as the server.
5. An edit that the server confirmed survives a crash, and sending it again doesn't apply it twice.
6. Only my own devices can read or change my notes.
