// What a device is shown of a note.
import ./collection { Collection }
import ./comparison
import ./embeds { Expander }
import ./names { NoteId, ParagraphId, Title }
import ./spelling
import ./stamps { Device }

pub data NoteView { note: NoteId, title: Title, paragraphs: List<ParagraphView> }

// There's more than one version if rewrites have conflicted.
pub data ParagraphView { paragraph: ParagraphId, versions: List<VersionView> }

// `text` is for editing. If it has embeds, `shown` is the same with their paragraphs filled in.
pub data VersionView { device: Device, text: Text, shown: Text? }

pub fn note_view(collection: Collection, id: NoteId) -> NoteView {
  note = collection.note(id)
  var paragraphs = List<ParagraphView>(), expander = Expander.new()
  for paragraph in note.paragraphs {
    stored = collection.paragraph(paragraph).versions
    versions = comparison.distinct_versions(collection, stored).map(version => {
      has_embeds = version.content.any(piece => piece is :embed(_))
      VersionView {
        device: version.stamp.device,
        text: spelling.spell(collection, version.content),
        shown: if has_embeds {
          expander.expand(collection, paragraph, version.content)
        } else {
          none
        },
      }
    })

    if not versions.is_empty() { paragraphs.push(ParagraphView { paragraph, versions }) }
  }

  NoteView { note: id, title: note.title, paragraphs }
}
