// Finds the links and embeds in a paragraph's text. Any text is valid, since brackets that don't
// make a link are just words.
import unicode
import ./names { NoteId, Title }
import ./paragraphs { Passage }

pub type Mark =
  | words(Text)
  | title(Title)                          // [[Title]]
  | pinned(note: NoteId, as_typed: Text)  // [[Title#note:id]] or [[Title#deleted:id]]
  | missing(note: NoteId, title: Title)   // [[Title#missing:id]], with a placeholder's id
  | passage(Passage)                      // [[Title#id]] or [[Title#removed:id]]
  | embed(Passage)                        // The same, after a "!"

pub fn parse(text: Str) -> List<Mark> {
  // A link to a live note reads back as that title, whatever the title is.
  claim every title: Title {
    if text == "[[{title}]]" { result == [Mark.title(title)] }
  }

  var marks = List<Mark>(), taken = 0, at = 0
  while text.bytes[at..].find_bytes("[[") is some(offset) {
    invariant every title: Title {
      if text == "[[{title}]]" {
        (at == 0 and taken == 0 and marks.size == 0)
          or (at == text.size and taken == at and marks == [Mark.title(title)])
      }
    }

    start = at + offset
    at = start + 1
    inside = bracketed(text[start + 2..]) else continue
    var mark = parse_link(inside) else continue
    var words = text[taken..start]
    if mark is :passage(passage) and words.strip_suffix("!") is some(rest) {
      mark = :embed(passage)
      words = rest
    }

    if not words.is_empty() { marks.push(:words(words)) }
    marks.push(mark)
    taken = start + inside.size + 4
    at = taken
  }

  if taken < text.size { marks.push(:words(text[taken..])) }
  marks
}

const brackets = ascii_set("[]")

// Returns the text up to the next bracket, if that's the start of "]]".
fn bracketed(text: Str) -> Str? {
  claim every end in 0..text.size - 1 {
    if text.bytes[end] == ']'
        and text.bytes[end + 1] == ']'
        and every i in 0..end { text.bytes[i] is not '[' | ']' } {
      result is some(found) and found.bytes == text.bytes[..end]
    }
  }

  end = try text.find_in(brackets)
  if text[end..].starts_with("]]") { text[..end] } else { none }
}

fn parse_link(inside: Str) -> Mark? {
  claim if Title.of(inside) is some(title) { result == Mark.title(title) }

  (before_hash, after_hash) = inside.cut('#')
  title = unicode.trim(before_hash)
  target = after_hash else return :title(try Title.of(title))
  if not title.is_empty() and Title.of(title) is none { return none }
  if target.cut(':') is ("note" | "deleted" | "missing", some(id)) {
    note = try names.parse_note_id(id)
    if note.is_placeholder() { return :missing(note, try Title.of(title)) }
    return :pinned(note, "[[{inside}]]")
  }

  paragraph = try names.parse_paragraph_id(target.trim_prefix("removed:"))
  :passage(Passage { paragraph, typed_title: title })
}
