// Works out which note a device means by each link that it writes, from what its screen shows.
import /src/names { NoteId, ParagraphId, Title }
import ./model { Intent, Model, Placeholder, UnpromptedSupply }
import ./screen { Screen }
import ./texts { inside, without_label, word_of }

pub fn intent_by_title(
  edit model: Model,
  edit screen: Screen,
  id: ParagraphId,
  old_texts: [Text],
  link: Text,
) -> Intent {
  is_whole_title = is_whole_title(model, screen, id, old_texts, link)
  label: Text? = if is_whole_title { none } else { inside(link).cut_last('|').1 }
  unlabeled = if label is none { link } else { without_label(link) }

  // A title can't mean two notes in one paragraph.
  target = intents_in(model, screen, old_texts, unlabeled).first()?.target
    else :link(guess(edit model, edit screen, inside(unlabeled)))
  Intent { target, label }
}

fn is_whole_title(
  model: Model,
  screen: Screen,
  id: ParagraphId,
  old_texts: [Text],
  link: Text,
) -> Bool {
  whole = inside(link).lower_ascii()
  (part, label) = inside(link).cut_last('|')
  if not part.ends_with(" ") {
    return screen.titles_since_sync.has(whole) and not model.is_labeled_in(old_texts, link)
  }

  if screen.replica.notes.any((_, note) => note.title.lower_ascii() == whole) { return true }
  words = screen.words.get(id) else []
  if words.any(word => model.ranks.get(word) is some(rank) and rank > screen.word_count) {
    if intents_in(model, screen, old_texts, link).any(it => it.label is none) { return true }
    if intents_in(model, screen, old_texts, without_label(link)).any(it => it.label == label) {
      return false
    }
  }

  holders = screen.glossary.last_holders
  holders.has(whole) or not holders.has(part.trim_end().lower_ascii())
}

// Returns what a link already means in these texts, wherever they have it with any label or none. A
// link still shows its title if it was the server that added its id.
fn intents_in(model: Model, screen: Screen, texts: [Text], link: Str) -> List<Intent> {
  var found = List<Intent>()
  for text in texts {
    is_from_server = model.ranks.get(word_of(text)) is some(rank) and rank <= screen.word_count
    for at, other in model.unlabeled_links(text) {
      title = if is_from_server { inside(other).cut_text("#note:").0 } else { inside(other) }
      if title.equals_no_case_ascii(inside(link)) { found.push(model.intents_of(text)[at]) }
    }
  }

  found
}

// Returns the note that a device means by a title, which it may only be hoping for.
fn guess(edit model: Model, edit screen: Screen, title: Text) -> NoteId {
  if screen.holder(title) is some(id) { return id }
  if screen.glossary.last_holders.get(title.lower_ascii()) is some(id) { return id }
  placeholder_for(edit model, edit screen, title)
}

// A missing link goes wherever the oldest that its device was showing does.
fn placeholder_for(edit model: Model, edit screen: Screen, title: Text) -> NoteId {
  for id in screen.glossary.placeholders_for(title) {
    if screen.linked_since_sync.has(id) and screen.unseen_supply(model, id) is none { return id }
  }

  placeholder = Placeholder { id: NoteId("~{model.notes.size + model.placeholder_count}"), title }
  model.placeholder_count += 1
  screen.glossary.placeholders.push(placeholder)
  screen.linked_since_sync.add(placeholder.id)
  model.glossary.placeholders.push(placeholder)
  placeholder.id
}

// A link never goes to a note whose maker could only have known of links that were taken out.
pub fn set_intents(edit model: Model, edit screen: Screen, word: Text, take intents: List<Intent>) {
  for edit intent in intents {
    :link(id) = copy intent.target else continue
    UnpromptedSupply { title, .. } = screen.unseen_supply(model, id) else continue
    intent.target = :link(
      if screen.titles_given.has(title.lower_ascii()) {
        guess(edit model, edit screen, title)
      } else {
        placeholder_for(edit model, edit screen, title)
      }
    )
  }

  model.intents[word] = intents
  screen.linked_since_sync.extend(model.linked_notes(word))
}

// Shows a note under a title, which supplies the missing links that the device knows by that title.
pub fn show_title(edit model: Model, edit screen: Screen, id: NoteId, title: Title) {
  screen.titles[id] = title
  screen.named_at[id] = model.step
  screen.titles_since_sync.add(title.lower_ascii())
  screen.glossary.last_holders[title.lower_ascii()] = id
  screen.titles_given.add(title.lower_ascii())
  for placeholder in screen.glossary.placeholders {
    if not placeholder.title.equals_no_case_ascii(title) or model.merged_into.has(placeholder.id) {
      continue
    }

    if not screen.linked_since_sync.has(placeholder.id) {
      newer = model.ranks.filter((_, rank) => rank > screen.word_count).keys()
      if newer.any(word => model.linked_notes(word).has(placeholder.id)) { continue }
      model.unprompted_supplies[placeholder.id] = UnpromptedSupply {
        title: placeholder.title,
        step: model.step,
        device: screen.device,
      }
    }

    model.supply(placeholder.id, id)
  }
}
