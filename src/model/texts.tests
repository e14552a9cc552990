// Takes apart the texts that the model's devices write. Each is a word that's never typed again,
// and then its links, with ";" before each.

// A word that's put back is a new version, so the model adds "@" and a number to tell it apart.
pub fn word_of(text: Str) -> Text { text.cut(';').0.cut('@').0 }

pub fn links_in(text: Str) -> List<Text> { text.split(';').list()[1..].map(link => Text(link)) }

pub fn with_label(link: Str, label: Text?) -> Text {
  if label is some(words) { "{link.trim_suffix("]]")}|{words}]]" } else { link }
}

pub fn without_label(link: Str) -> Text { "{link.cut_last('|').0.trim_end()}]]" }

pub fn inside(link: Str) -> Str { link.trim_prefix("[[").trim_suffix("]]") }

// Returns the id in "[[Title#id]]" or "[[Title#removed:id]]", with or without a "!" or a label.
fn cited_id(part: Str) -> Str? {
  id = (try part.cut('#').1).trim_prefix("removed:").trim_suffix("]]").cut('|').0
  if id.has(':') { none } else { id }
}

pub fn embedded_id(part: Str) -> Str? { cited_id(try part.strip_prefix("!")) }
