// The stored notes and paragraphs. None is ever removed, so a stored id always finds its row.
part collection_notes
part collection_titles
part collection_placeholders
part collection_paragraphs
part collection_moves
part collection_deletions
part collection_headings
part collection_shown_links
part collection_rules, collection_spec

import server/saved_state
import server/store
import ./names { Label, NoteId, ParagraphId, Title, TitleKey, title_key }
import ./paragraphs { Absence, Link, Paragraph, Piece, Version }
import ./refusal { Refusal }
import ./stamps { Author, Device, Revision, Stamp }
import ./titles { Naming }

// Only a live note holds its title, or any paragraph that hasn't been removed. A missing note
// is a placeholder, which was made by a link to a title that meant nothing to its author.
pub type Status = live | merged(into: NoteId) | deleted | missing(first_link: Stamp)

pub data Note { title: Title, status: Status = :live, paragraphs: List<ParagraphId> = [] }

// The part of a note that links to it depend on.
pub data Heading { title: Title, status: Status }

pub fn Note.heading(self) -> Heading { Heading { title: @title, status: @status } }

pub data NoteIndexes {
  title: store.Index<TitleKey>,
  merged_into: store.Index<NoteId>,
  placeholder_title: store.Index<TitleKey>,  // even once its note has been supplied
}

pub NoteIndexes is store.Indexes<NoteId, Note> {
  fn add_keys(edit self, id: NoteId, note: Note) {
    if id.is_placeholder() { @placeholder_title.add(title_key(note.title)) }
    match note.status {
      :live => @title.add_unique(title_key(note.title))
      :merged(into) => @merged_into.add(into)
      :deleted | :missing(_) => {}
    }
  }
}

pub data ParagraphIndexes {
  linked_note: store.Index<NoteId>,
  cited: store.Index<ParagraphId>,  // by a link or an embed
  embedded: store.Index<ParagraphId>,
  label: store.Index<TitleKey>,
  placeholder: store.Index<(NoteId, Revision)>,  // with the revision that wrote the link to it
}

pub ParagraphIndexes is store.Indexes<ParagraphId, Paragraph> {
  fn add_keys(edit self, _id: ParagraphId, paragraph: Paragraph) {
    for piece in paragraph.pieces() {
      if piece.label() is some(label) { @label.add(names.label_search_key(label)) }
      match piece {
        :words(_) => {}
        :link(link) => @linked_note.add(link.note)
        :passage(passage) => @cited.add(passage.paragraph)
        :embed(passage) => {
          @cited.add(passage.paragraph)
          @embedded.add(passage.paragraph)
        }
      }
    }

    for version in paragraph.versions {
      for piece in version.content {
        if piece is :link(link) and link.note.is_placeholder() {
          @placeholder.add((link.note, version.stamp.revision))
        }
      }
    }
  }
}

// This has the revision that ended a version, and then the one that wrote it.
type PastLinksKey = (ParagraphId, Revision, Revision)

data PastLinksIndexes {
  placeholder: store.Index<(NoteId, Revision)>,  // with the revision that ended the link to it
}

PastLinksIndexes is store.Indexes<PastLinksKey, VersionLinks> {
  fn add_keys(edit self, key: PastLinksKey, past: VersionLinks) {
    for link in past.links {
      if link.note.is_placeholder() { @placeholder.add((link.note, key.1)) }
    }
  }
}

pub type Collection {
  pub readonly notes: store.Table<NoteId, Note, store.InMemory, NoteIndexes> = store.Table(),
  pub readonly paragraphs: store.Table<ParagraphId, Paragraph, store.InMemory, ParagraphIndexes> =
    store.Table(),
  namings: store.Table<(TitleKey, Revision), Naming> = store.Table(),

  // When each device last took a note's title off its own screen, by renaming, reverting, merging
  // or deleting the note.
  releases: store.Table<(NoteId, Device), Revision> = store.Table(),

  // The heading that a note had until that revision.
  past_headings: store.Table<(NoteId, Revision), Heading> = store.Table(),

  past_links: store.Table<PastLinksKey, VersionLinks, store.InMemory, PastLinksIndexes> =
    store.Table(),

  // The edit that supplied a placeholder unprompted, which is when its device showed no link to it.
  unprompted_supplies: store.Table<NoteId, Stamp> = store.Table(),

  // The text that a split, move or merge may still bring back.
  deleted_versions: store.Table<ParagraphId, List<DeletedVersion>> = store.Table(),

  // The edits that have taken each paragraph somewhere.
  carries: store.Table<(ParagraphId, Revision), Carry> = store.Table(),
}

pub Collection is store.Tables { unprompted_supplies as "closings" }  // as it was first saved

pub fn Collection.new() -> Collection { Collection {} }
