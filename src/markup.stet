// Finds the links and embeds in a paragraph's text. Any text is valid, since brackets that don't
// make a link are just words. So is code, which goes from a run of backticks to the next run of
// that size.
import unicode
import ./names { Label, NoteId, Title }
import ./paragraphs { Passage }

// Any link may have "|label" before its closing brackets.
pub type Mark =
  | words(Text)
  | title(Titled)                                        // [[Title]]
  | ambiguous(whole: Title, labeled: Titled)             // [[A|B]], if that could be one title
  | pinned(note: NoteId, label: Label?, as_typed: Text)  // [[Title#note:id]] or #deleted:id
  | missing(NoteId, Titled)                              // [[Title#missing:id]], of a placeholder
  | passage(Passage)                                     // [[Title#id]] or [[Title#removed:id]]
  | embed(Passage)                                       // The same, after a "!"

pub data Titled { title: Title, label: Label? = none }

spec fn Mark.reads_as(self, title: Title) -> Bool {
  self == :title(Titled { title })
    or (self is :ambiguous(whole, _) and whole == title and title.has('|'))
}

pub spec fn Mark.label(self) -> Label? {
  match self {
    :words(_) => none
    :title(titled) | :ambiguous(_, titled) | :missing(_, titled) => titled.label
    :pinned(_, label, _) => label
    :passage(passage) | :embed(passage) => passage.label
  }
}

pub fn parse(text: Str) -> List<Mark> {
  // A link to a live note reads back as that title, whatever the title is. If that has a bar, it
  // may have a second reading.
  claim every title: Title {
    if text == "[[{title}]]" { result.size == 1 and result[0].reads_as(title) }
  }

  last_runs = last_runs_by_size(text)
  var marks = List<Mark>(), taken = 0, at = 0
  while text.bytes[at..].find_in(openers) is some(offset) {
    invariant every title: Title {
      if text == "[[{title}]]" {
        (at == 0 and taken == 0 and marks.size == 0)
          or (at == text.size and taken == at and marks.size == 1 and marks[0].reads_as(title))
      }
    }

    start = at + offset
    if text[start] == '`' {
      at = end_of_code(text, run_at(text, start), last_runs)
      continue
    }

    at = start + 1
    (link, end) = link_at(text, start) else continue
    var mark = link, words = text[taken..start]
    if mark is :passage(passage) and words.strip_suffix("!") is some(rest) {
      mark = :embed(passage)
      words = rest
    }

    if not words.is_empty() { marks.push(:words(words)) }
    marks.push(mark)
    taken = end
    at = taken
  }

  if taken < text.size { marks.push(:words(text[taken..])) }
  marks
}

const openers = ascii_set("[`")
const brackets = ascii_set("[]")

// A run of backticks.
data Run { size: Int, end: Int }

fn run_at(text: Str, start: Int) -> Run {
  end = text.bytes.skip(start, "`")
  Run { size: end - start, end }
}

// A backtick within a link's brackets belongs to its title, even after a run that has opened code.
// Otherwise a rename could give that run a partner.
fn next_run(text: Str, from: Int) -> Run? {
  var at = from
  loop {
    at += try text.bytes[at..].find_in(openers)
    if text[at] == '`' { return run_at(text, at) }
    at = if link_at(text, at) is some((_, end)) { end } else { at + 1 }
  }
}

// These have no partner after them, and a search for each would read the rest of the text.
fn last_runs_by_size(text: Str) -> Map<Int, Run> {
  var runs = Map<Int, Run>(), at = 0
  while text.bytes[at..].has('`') and next_run(text, at) is some(run) {
    runs[run.size] = run
    at = run.end
  }

  runs
}

// Returns the end of this run's partner, or its own end if it has none.
fn end_of_code(text: Str, opening: Run, last_runs: Map<Int, Run>) -> Int {
  if last_runs.get(opening.size) == opening { return opening.end }
  var run = opening
  loop {
    run = next_run(text, run.end) else panic("a later run has this size")
    if run.size == opening.size { return run.end }
  }
}

// Returns the link that starts here, and where it ends.
fn link_at(text: Str, start: Int) -> (Mark, Int)? {
  inside = try bracketed(try text[start..].strip_prefix("[["))
  (try parse_link(inside), start + inside.size + 4)
}

// Returns the text up to the next bracket, if that's the start of "]]".
fn bracketed(text: Str) -> Str? {
  claim every end in 0..text.size - 1 {
    if text.bytes[end] == ']'
        and text.bytes[end + 1] == ']'
        and every i in 0..end { text.bytes[i] is not '[' | ']' } {
      result is some(found) and found.bytes == text.bytes[..end]
    }
  }

  end = try text.find_in(brackets)
  if text[end..].starts_with("]]") { text[..end] } else { none }
}

fn parse_link(inside: Str) -> Mark? {
  claim if Title.of(inside) is some(title) { result is some(mark) and mark.reads_as(title) }

  // A label is exactly what was typed after the last bar.
  claim if result is some(mark) and mark.label() is some(label) {
    inside.cut_last('|').1 is some(typed) and typed == label
  }

  without_label = parse_target(inside, none)
  with_label = parse_labeled(inside) else return without_label
  if without_label is some(:title(whole)) and with_label is :title(labeled) {
    return :ambiguous(whole.title, labeled)
  }

  with_label
}

fn parse_labeled(inside: Str) -> Mark? {
  (before_bar, after_bar) = inside.cut_last('|')
  parse_target(before_bar, try Label.of(try after_bar))
}

// Reads the part of a link that comes before any label.
fn parse_target(text: Str, label: Label?) -> Mark? {
  claim if Title.of(text) is some(title) { result == Mark.title(Titled { title, label }) }
  claim if result is some(mark) { mark.label() == label }

  (before_hash, after_hash) = text.cut('#')
  title = unicode.trim(before_hash)
  target = after_hash else return :title(Titled { title: try Title.of(title), label })
  if not title.is_empty() and Title.of(title) is none { return none }
  if target.cut(':') is ("note" | "deleted" | "missing", some(id)) {
    note = try names.parse_note_id(id)
    if note.is_placeholder() {
      return :missing(note, Titled { title: try Title.of(title), label })
    }

    return :pinned(note, label, link_text(text, label))
  }

  paragraph = try names.parse_paragraph_id(target.trim_prefix("removed:"))
  :passage(Passage { paragraph, typed_title: title, label })
}

pub fn link_text(target: Str, label: Label?) -> Text {
  claim if label is none { result == "[[{target}]]" }
  claim if label is some(words) { result == "[[{target}|{words}]]" }

  if label is some(words) { "[[{target}|{words}]]" } else { "[[{target}]]" }
}
