// Makes the data that earlier releases saved, for upgrades.tests. Only this module may write it.
import ./paragraphs { Piece }

pub fn forget_history(edit state: State) { state.history = History.new() }

// Writes a paragraph's content as given, in place of what the laptop's last edit wrote there.
pub fn store_content(edit state: State, id: ParagraphId, content: List<Piece>) {
  stamp = Stamp { device: "laptop", revision: state.revision }
  state.collection.rewrite(Author { stamp, seen: stamp.revision - 1 }, id, [content])
}
