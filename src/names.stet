// Ids, titles and labels. Each one's form is part of its type, so it's checked once, where it's
// read.
import unicode

const max_id_size = 64
pub const max_title_size = 200
const max_label_size = 200

// Devices choose ids, so that they can refer to what they've made while they're offline.
pub type NoteId = distinct Text where is_note_id(Str(it))
pub type ParagraphId = distinct Text where is_id(Str(it))

pub type Title = Text where is_title(it), "must be 1 to 200 bytes, trimmed, without [, ] or #"

// A link's own wording.
pub type Label = Text where is_label(it)

// Titles that differ only in case, or in how an accent was typed, have the same key.
pub type TitleKey = distinct Text

pub fn title_key(title: Str) -> TitleKey { TitleKey(unicode.name_key(title)) }

// Labels have the same key if they'd make the same title after a bar, so a leading space counts.
pub fn label_key(label: Label) -> TitleKey { title_key("|{label}") }

// Finds the paragraphs to send again when a title with a bar comes or goes. Unlike `label_key`, it
// ignores a leading space. Sending a note too many is harmless, but misreading a link isn't.
pub fn label_search_key(label: Str) -> TitleKey { title_key(label) }

pub fn parse_note_id(text: Str) -> NoteId? {
  if is_note_id(text) { NoteId(text) } else { none }
}

pub fn parse_paragraph_id(text: Str) -> ParagraphId? {
  if is_id(text) { ParagraphId(text) } else { none }
}

// The server makes up a placeholder's id, in a form that a device can't give to a note.
pub fn placeholder_id(number: Size) -> NoteId { NoteId("~{number}") }

pub fn NoteId.is_placeholder(self) -> Bool { Str(self).starts_with("~") }

fn is_note_id(text: Str) -> Bool { is_id(text.trim_prefix("~")) }

fn is_id(text: Str) -> Bool {
  1 <= text.size <= max_id_size
    and text.bytes.all(c => c.is_letter() or c.is_digit() or c is '-' | '_')
}

// A title has to fit between a link's brackets.
fn is_title(text: Str) -> Bool {
  1 <= text.size <= max_title_size
    and unicode.trim(text) == text
    and text.bytes.all(c => c >= ' ' and c is not '[' | ']' | '#' | 0x7f)
}

// The server never writes a space before an id's "#", so one that follows a space can be a label's.
fn is_label(text: Str) -> Bool {
  1 <= text.size <= max_label_size
    and text.bytes.all(c => c >= ' ' and c is not '[' | ']' | '|' | 0x7f)
    and every i, c in text.bytes { c != '#' or (i > 0 and text[i - 1] == ' ') }
}

// Returns a title such as "Ideas (2)", shortened if there's no room for the number.
pub fn numbered(title: Title, number: Int) -> Title {
  suffix = " ({number})"
  Title.of("{title.first_bytes(max_title_size - suffix.size)}{suffix}")
    else panic("the start of a title and a number make a title")
}

expect numbered("Ideas", 2) == "Ideas (2)"
expect Title.of("é".repeat(100)) is some(long) and numbered(long, 10) == "{"é".repeat(97)} (10)"
expect ["", " a", "a ", "a#b", "a]", "[a", "a\nb"].all(text => Title.of(text) is none)
expect label_key(" Wasps") != label_key("wasps")
expect label_search_key(" Wasps") == label_search_key("wasps")
expect title_key("Café") == title_key("CAFE\u{301}")
