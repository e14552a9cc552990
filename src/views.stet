// What a device is shown of a note.
import ./collection { Collection }
import ./links
import ./names { NoteId, ParagraphId, Title }
import ./stamps { Device }

pub data NoteView { note: NoteId, title: Title, paragraphs: List<ParagraphView> }

// There's more than one version if rewrites have conflicted.
pub data ParagraphView { paragraph: ParagraphId, versions: List<VersionView> }

pub data VersionView { device: Device, text: Text }

pub fn note_view(collection: Collection, id: NoteId) -> NoteView {
  note = collection.note(id)
  var paragraphs = List<ParagraphView>()
  for paragraph in note.paragraphs {
    stored = collection.paragraph(paragraph).versions
    versions = links.distinct_versions(collection, stored).map(version => {
      VersionView { device: version.stamp.device, text: links.spell(collection, version.content) }
    })

    if not versions.is_empty() { paragraphs.push(ParagraphView { paragraph, versions }) }
  }

  NoteView { note: id, title: note.title, paragraphs }
}
