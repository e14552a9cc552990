// Decides whether [[A|B]] is a link to the title "A|B", or a link to A with the label "B".
import ./collection { Collection, ShownLinks }
import ./markup { Mark, Titled }
import ./names { Label, Title, TitleKey, label_key, title_key }
import ./stamps { Author }

// Parses the new text of a paragraph that showed these links. No mark in the result is ambiguous.
pub fn parse_as_meant(
  collection: Collection,
  author: Author,
  shown: ShownLinks,
  text: Str,
) -> List<Mark> {
  claim if markup.parse(text) returns parsed {
    result.size == parsed.size
      and every i, mark in parsed { is_reading_of(collection, author, shown, mark, result[i]) }
  }

  marks = markup.parse(text)
  if not marks.any(mark => mark is :ambiguous(_, _)) { return marks }

  wordings = Wordings.new(shown)
  marks.map(mark => {
    :ambiguous(whole, labeled) = mark else return mark
    is_whole = is_whole_title(collection, author, wordings, whole, labeled)
    :title(if is_whole { Titled { title: whole } } else { labeled })
  })
}

fn is_whole_title(
  collection: Collection,
  author: Author,
  wordings: Wordings,
  whole: Title,
  labeled: Titled,
) -> Bool {
  key = title_key(whole)

  // The server gives a labeled link an id if it would read as a title that it has sent.
  if collection.was_sent_title(author, key) { return true }

  // With no space before it, a bar begins a label, unless the device has given a note the whole
  // title offline. Even then, a labeled link that was already there stays one.
  part = title_key(labeled.title)
  if not whole.cut_last('|').0.ends_with(" ") {
    was_labeled = wordings.has_like(part, labeled.label) and not wordings.has_like(key, none)
    return collection.has_given_title(author, key) and not was_labeled
  }

  // Web pages have titles like "A | B", and the server never writes a label after a space. So a
  // link that isn't in the device's draft yet only has a label if just its part leads to a note.
  if wordings.drafted.has((key, none)) { return true }
  if wordings.drafted.has((part, labeled.label)) { return false }
  collection.leads_to_note(author, key) or not collection.leads_to_note(author, part)
}

// The titles and labels that a paragraph showed, in sets, since it may have thousands of links.
// `drafted` has the labels exactly as they were typed, and is empty unless they're in a draft.
data Wordings { keys: Set<(TitleKey, TitleKey?)>, drafted: Set<(TitleKey, Label?)> }

fn Wordings.new(shown: ShownLinks) -> Wordings {
  drafted = if shown.is_draft { shown.links[..] } else { [] }
  Wordings {
    keys: Set.of(shown.links.map(link => (link.title, link.label.map(label => label_key(label))))),
    drafted: Set.of(drafted.map(link => (link.title, link.label))),
  }
}

fn Wordings.has_like(self, title: TitleKey, label: Label?) -> Bool {
  @keys.has((title, label.map(words => label_key(words))))
}

// A title that the author was sent is never cut short to make a label. Nor is a label ever taken
// for part of a title that the author didn't know, unless there's a space before its bar.
spec fn is_reading_of(
  collection: Collection,
  author: Author,
  shown: ShownLinks,
  mark: Mark,
  chosen: Mark,
) -> Bool {
  :ambiguous(whole, labeled) = mark else return chosen == mark
  (key, part) = (title_key(whole), title_key(labeled.title))
  :title(titled) = chosen else return false
  is_whole = titled == Titled { title: whole }
  if not is_whole and titled != labeled { return false }
  if not collection.namings_match_keys() { return true }
  if collection.had_sent(author, key) { return is_whole }
  if not whole.cut_last('|').0.ends_with(" ") {
    return titled == labeled or collection.knew(author, key)
  }

  // A link in the author's draft keeps its reading. Any other has a label if just its part is
  // known.
  if is_drafted(shown, key, none) { return is_whole }
  if is_drafted(shown, part, labeled.label) { return titled == labeled }
  if collection.knew(author, part) and not collection.knew(author, key) {
    titled == labeled
  } else {
    is_whole
  }
}

spec fn is_drafted(shown: ShownLinks, title: TitleKey, label: Label?) -> Bool {
  shown.is_draft and any link in shown.links { link.title == title and link.label == label }
}
