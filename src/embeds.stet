// Puts each embedded paragraph's text in the place of its embed.
import ./collection { Collection }
import ./comparison
import ./names { ParagraphId }
import ./paragraphs { Piece }
import ./sizes
import ./spelling

const max_depth_of_embeds = 100

// Expands the embeds of one note, which share its `room`. Without that limit, 30 paragraphs that
// each embed the next one twice would make a billion copies of the last.
pub type Expander { room: Int, open: List<ParagraphId> = [] }

pub fn Expander.new() -> Expander { Expander { room: sizes.max_note_size } }

// Returns the text of one of this paragraph's versions, as it's shown to a reader.
pub fn Expander.expand(
  edit self,
  collection: Collection,
  id: ParagraphId,
  content: [Piece],
) -> Text {
  var text = ""
  @open.push(id)
  for piece in content {
    text.add(match piece {
      // allow(may-not-terminate): each level adds to `open`, whose size is limited.
      :embed(passage) => @embedded_text(collection, passage.paragraph)
      :words(_) | :link(_) | :passage(_) => spelling.spell_piece(collection, piece)
    })
  }

  _ = @open.pop()
  text
}

fn Expander.embedded_text(edit self, collection: Collection, id: ParagraphId) -> Text {
  if @open.has(id) { return "[circular embed]" }
  if @open.size > max_depth_of_embeds { return "[embed too deep]" }
  size = collection.paragraphs.read(id, sizes.shown_size_of) else return "[missing paragraph]"
  if size > @room { return "[embed too large]" }
  @room -= size

  versions = comparison.distinct_versions(collection, collection.paragraph(id).versions)
  match versions.map(version => @expand(collection, id, version.content)) {
    [] => "[removed paragraph]"
    [text] => text
    texts => "[conflict: {texts.join(" | ")}]"
  }
}
