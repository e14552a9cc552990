// One paragraph, and the rule for conflicting edits. Other modules can't write its versions.
import server/store
import ./names { Label, NoteId, ParagraphId, TitleKey }
import ./stamps { Author, Revision, Stamp }

pub type Piece = words(Text) | link(Link) | passage(Passage) | embed(Passage)

// `typed` is the title that its author wrote, or none if the author gave the note's id.
pub data Link { note: NoteId, typed: TitleKey? = none, label: Label? = none }

// Refers to one paragraph, in whichever note it now is. `typed_title` is only shown for as long as
// there's no such paragraph.
pub data Passage { paragraph: ParagraphId, typed_title: Text, label: Label? = none }

pub fn Piece.label(self) -> Str? {
  match self {
    :words(_) => none
    :link(link) => link.label
    :passage(passage) | :embed(passage) => passage.label
  }
}

// A deletion took a version, and it was brought back at the revision `end`.
pub data Absence { deletion: Stamp, end: Revision }

pub data Version { stamp: Stamp, content: List<Piece>, absences: List<Absence> = [] }

// A device that synced during an absence may never have been sent this version.
pub fn Version.is_known_to(self, author: Author) -> Bool {
  device = author.stamp.device
  was_absent = @absences.any(absence => {
    absence.deletion.revision <= author.seen < absence.end and absence.deletion.device != device
  })

  if was_absent { @stamp.device == device } else { author.knows(@stamp) }
}

// A paragraph has one version, or several while its rewrites conflict. A removed paragraph has
// none, but keeps its place, since an offline device may still rewrite it or add another after it.
pub type Paragraph { pub note: NoteId, pub readonly versions: List<Version> = [] }

pub Paragraph is store.Row, Equal

pub fn Paragraph.new(note: NoteId) -> Paragraph { Paragraph { note } }

pub fn Paragraph.is_removed(self) -> Bool { @versions.is_empty() }

pub fn Paragraph.pieces(self) -> List<Piece> { @versions.flat_map(version => version.content) }

// Whether another device wrote this version after the author last heard from the server, or had
// deleted it by then.
pub spec fn is_news_to(version: Version, author: Author) -> Bool {
  version.stamp.device != author.stamp.device
    and (version.stamp.revision > author.seen or any absence in version.absences {
      absence.deletion.device != author.stamp.device
        and absence.deletion.revision <= author.seen
        and author.seen < absence.end
    })
}

pub fn Paragraph.remove(edit self, author: Author) {
  // What the author hadn't seen is kept, and nothing else is.
  claim every version in old @versions { @versions.has(version) == is_news_to(version, author) }
  claim every version in @versions { (old @versions).has(version) }

  @versions.retain(version => not version.is_known_to(author))
}

// Each of the contents becomes a version. There are several if a conflict is being put back.
pub fn Paragraph.rewrite(edit self, author: Author, contents: [List<Piece>]) {
  // The new text is kept, along with what the author hadn't seen, and nothing else is.
  claim every content in contents { @versions.has(Version { stamp: author.stamp, content }) }
  claim every version in old @versions {
    if is_news_to(version, author) { @versions.has(version) }
  }

  claim every version in @versions {
    (contents.has(version.content)
        and version == Version { stamp: author.stamp, content: version.content })
      or ((old @versions).has(version) and is_news_to(version, author))
  }

  @remove(author)
  @versions.append(contents.map(content => Version { stamp: author.stamp, content }))
}

// Puts deleted versions back where they would have been.
pub fn Paragraph.restore(edit self, versions: [Version]) {
  claim every version: Version {
    @versions.has(version) == ((old @versions).has(version) or versions.has(version))
  }

  @versions.extend(versions)
  @versions.sort_by(version => version.stamp.revision)
}
