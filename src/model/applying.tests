// Makes an edit on its device's screen, and in the model.
import /src/edits { Create, Delete, Edit, Insert, Merge, Rename, Revert, Split }
import /src/names { NoteId, ParagraphId, Title }
import /src/refusal { Refusal }
import ./drawing { Drawn, Typing }
import ./meanings
import ./model { Arrival, Carry, Deletion, Intent, Model, Snapshot }
import ./screen { Screen }
import ./texts { inside, links_in, word_of }

pub fn apply(edit model: Model, edit screen: Screen, drawn: Drawn) {
  Drawn { change, typing } = drawn
  match change {
    :create(request) => create(edit model, edit screen, request, typing)
    :rename(request) => rename(edit model, edit screen, request)
    :split(request) => split(edit model, edit screen, request)
    :merge(request) => merge(edit model, edit screen, request)
    :delete(request) => delete(edit model, edit screen, request)
    :insert(request) => insert(edit model, edit screen, request, typing)
    :rewrite(request) => write(edit model, edit screen, request.paragraph, request.text, typing)
    :move(request) =>
      place(edit model, edit screen, request.paragraphs, request.note, request.after)
    :remove(request) => remove(edit model, edit screen, request.paragraph)
    :revert(request) => revert(edit model, edit screen, request)
  }
}

// ## Notes

fn create(edit model: Model, edit screen: Screen, request: Create, typing: Typing) {
  name_live_note(edit model, edit screen, request.note, request.title)
  if request.paragraphs is [writing] {
    place(edit model, edit screen, [writing.paragraph], request.note, none)
    write(edit model, edit screen, writing.paragraph, writing.text, typing)
  }
}

fn name_live_note(edit model: Model, edit screen: Screen, id: NoteId, title: Title) {
  meanings.show_title(edit model, edit screen, id, title)
  model.give_title(id, title)
}

fn rename(edit model: Model, edit screen: Screen, request: Rename) {
  meanings.show_title(edit model, edit screen, request.note, request.title)
  model.rename(request.note, request.title)
}

fn split(edit model: Model, edit screen: Screen, request: Split) {
  name_live_note(edit model, edit screen, request.new_note, request.title)
  place(edit model, edit screen, request.paragraphs, request.new_note, none)
}

fn merge(edit model: Model, edit screen: Screen, request: Merge) {
  (source, target) = (request.note, model.follow(request.into))
  for moved in screen.paragraphs_in(source) { screen.homes[moved] = request.into }
  _ = screen.titles.swap_remove(source)
  if source == target or model.merged_into.has(source) { return }

  was = copy model.note(source)
  model.merged_into[source] = target
  model.note(source).is_gone = true
  if not was.is_gone { model.revive(target) }
  put(edit model, screen, was.paragraphs, target, model.note(target).paragraphs.last())
}

fn delete(edit model: Model, edit screen: Screen, request: Delete) {
  note = request.note
  deletion = Deletion { note, step: model.step, device: screen.device }
  for id in request.paragraphs {
    if model.home(id) == note and not has_strayed(model, screen, id, note) {
      model.delete_words(screen.replaced_words(model, id), deletion)
    }

    screen.forget(id)
  }

  screen.own_deletions.push(deletion)
  _ = screen.titles.swap_remove(note)
  model.delete_if_empty(note)
}

// Whether the paragraph came into this note against the wish of an edit that the device hadn't
// seen.
fn has_strayed(model: Model, screen: Screen, id: ParagraphId, note: NoteId) -> Bool {
  carry = model.carries.get(id) else return false
  is_unseen = carry.step >= screen.synced_at and carry.device != screen.device
  is_unseen and carry.has_left and model.follow(carry.note) != note
}

// ## Text

fn insert(edit model: Model, edit screen: Screen, request: Insert, typing: Typing) {
  place(edit model, edit screen, [request.paragraph], request.note, request.after)
  write(edit model, edit screen, request.paragraph, request.text, typing)
}

fn write(edit model: Model, edit screen: Screen, id: ParagraphId, text: Text, typing: Typing) {
  old_texts = copy screen.texts.get(id) else []
  var intents = if typing.kept is some(kept) { kept_intents(model, kept) } else { [] }
  if typing.added is some(link) {
    intents.push(match link.target {
      some(target) => Intent { target, label: link.label }
      none => meanings.intent_by_title(edit model, edit screen, id, old_texts, link.text)
    })
  }

  word = word_of(text)
  model.drop_words(screen.replaced_words(model, id))
  model.add_word(word, id, screen.device)
  model.revive(model.home(id))
  meanings.set_intents(edit model, edit screen, word, intents)
  screen.texts[id] = [text]
  screen.words[id] = [word]
  screen.past_texts[word] = text
}

// A missing link that's sent back means the placeholder whose id it shows.
fn kept_intents(model: Model, kept: Text) -> List<Intent> {
  var intents = model.intents_of(kept)
  for i, link in links_in(kept) {
    if inside(link).cut_text("#missing:").1 is some(rest) {
      intents[i].target = :link(NoteId(rest.cut('|').0))
    }
  }

  intents
}

fn remove(edit model: Model, edit screen: Screen, id: ParagraphId) {
  model.drop_words(screen.replaced_words(model, id))
  screen.forget(id)
}

// ## Moves

// Puts paragraphs where their device asked, but any that part from the neighbor go to the end.
fn place(
  edit model: Model,
  edit screen: Screen,
  ids: List<ParagraphId>,
  note: NoteId,
  neighbor: ParagraphId?,
) {
  parting = ids.filter(id => {
    neighbor is some(other) and parts_from_neighbor(model, screen, id, note, other)
  })

  for id in ids { carry(edit model, edit screen, id, note) }
  put(edit model, screen, ids.filter(id => not parting.has(id)), note, neighbor)
  last = model.note(model.follow(note)).paragraphs.last_where(id => not parting.has(id))
  put(edit model, screen, parting, note, last)
}

// Whether the neighbor has gone into a note that the device is taking this paragraph out of.
fn parts_from_neighbor(
  model: Model,
  screen: Screen,
  id: ParagraphId,
  note: NoteId,
  neighbor: ParagraphId,
) -> Bool {
  (there, named) = (model.home(neighbor), model.follow(note))
  if there == named or not screen.homes.has(id) { return false }
  shown_in = screen.homes_since_sync.filter(it => it.0 == id).map(it => model.follow(it.1))
  shown_in.has(there) or (model.home(id) == there and not shown_in.has(named))
}

fn carry(edit model: Model, edit screen: Screen, id: ParagraphId, note: NoteId) {
  screen.homes[id] = note
  screen.homes_since_sync.push((id, note))
  model.carries[id] = Carry { note, step: model.step, device: screen.device }
}

// Puts paragraphs after their neighbor, wherever that is, or else at the start of the note.
fn put(
  edit model: Model,
  screen: Screen,
  ids: List<ParagraphId>,
  note: NoteId,
  neighbor: ParagraphId?,
) {
  home = if neighbor is some(other) { model.home(other) } else { model.follow(note) }
  for paragraph in ids {
    if model.notes.any((id, other) => id != home and other.paragraphs.has(paragraph)) {
      if edit model.carries.get(paragraph) is some(carry) { carry.has_left = true }
      model.arrivals.push(Arrival {
        paragraph,
        note: home,
        entry_count: model.entries.get(home)?.size else 0,
      })
    }
  }

  for id in model.notes.keys() { model.note(id).paragraphs.retain(it => not ids.has(it)) }

  others = model.note(home).paragraphs
  index = if others.find_where(it => it == neighbor) is some(at) { at + 1 } else { 0 }
  model.note(home).paragraphs = others[..index] + ids + others[index..]
  for word, deleted in copy model.deleted_words {
    if not ids.has(deleted.paragraph) { continue }
    if deleted.deletions.any(it => it.note == home or screen.knows(it)) { continue }
    model.kept_words[word] = deleted.paragraph
    model.brought_back.add((word, deleted.deletions[0].step))
    model.deleted_words.swap_remove(word)
  }

  if ids.any(id => model.has_text(id)) { model.revive(home) }
}

// ## Reverts

// Of the edits that are drawn, only a revert can be refused.
pub fn refusal(model: Model, screen: Screen, change: Edit) -> Refusal? {
  :revert(request) = change else return none
  (id, past) = (request.note, entry_of(model, request).1)
  if model.merged_into.has(id) { return :merged }
  if not past.is_live { return :unknown_past }
  changes = (model.entries.get(id) else []).map(entry => entry.change)
  words = model.snapshot(id).paragraphs.flat_map(it => it.1)
  is_behind = changes.any(it => it.step >= screen.synced_at and it.device != screen.device)
  if is_behind or not words.all(word => screen.has_seen(model, word)) {
    :unseen_change
  } else {
    none
  }
}

// Returns the position of the entry that's asked for, and the note as that left it.
fn entry_of(model: Model, request: Revert) -> (Int, Snapshot) {
  entries = model.entries.get(request.note) else panic("no such note")
  at = entries.find_where(it => it.change.revision == request.revision) else panic("no such entry")
  (at, entries[at].snapshot)
}

fn revert(edit model: Model, edit screen: Screen, request: Revert) {
  id = request.note
  (entry_index, past) = entry_of(model, request)
  listed = copy model.note(id).paragraphs
  title = Title.of(past.title) else panic("that isn't a title")
  name_live_note(edit model, edit screen, id, title)

  var order = List<ParagraphId>()
  for (paragraph, words) in past.paragraphs {
    if model.has_text(paragraph) and model.home(paragraph) != id { continue }
    is_unseen_in_trash = not model.has_text(paragraph) and model.deleted_words.any((_, word) => {
      word.paragraph == paragraph
        and word.deletions.all(it => it.note != id and not screen.knows(it))
    })

    if is_unseen_in_trash { continue }
    if model.home(paragraph) != id { carry(edit model, edit screen, paragraph, id) }
    screen.homes[paragraph] = id
    model.note(model.home(paragraph)).paragraphs.retain(it => it != paragraph)
    put_back(edit model, edit screen, paragraph, words)
    order.push(paragraph)
  }

  deletion = Deletion { note: id, step: model.step, device: screen.device }
  screen.own_deletions.push(deletion)
  arrivals = model.arrivals.filter(it => it.note == id and it.entry_count > entry_index)
  for paragraph in listed {
    if order.has(paragraph) or not model.has_text(paragraph) { continue }
    if arrivals.any(it => it.paragraph == paragraph) {
      order.push(paragraph)
    } else {
      model.delete_words(screen.seen_words(model, paragraph), deletion)
      if screen.texts.has(paragraph) { screen.forget(paragraph) }
    }
  }

  for i, paragraph in listed {
    if order.has(paragraph) { continue }
    order.insert(
      if i > 0 and order.find(listed[i - 1]) is some(at) { at + 1 } else { 0 },
      paragraph,
    )
  }

  model.note(id).paragraphs = order
}

fn put_back(edit model: Model, edit screen: Screen, id: ParagraphId, words: [Text]) {
  if model.reading(model.words_in(id)) != model.reading(words) {
    model.drop_words(screen.seen_words(model, id))
    for word in words {
      again = "{word_of(word)}@{model.writers.size}"
      model.add_word(again, id, screen.device)
      meanings.set_intents(edit model, edit screen, again, model.intents_of(word))
      if screen.past_texts.get(word) is some(text) { screen.past_texts[again] = text }
    }
  }

  screen.texts[id] = model.shown_once(words).filter_map(word => screen.past_texts.get(word))
  screen.words[id] = screen.seen_words(model, id)
}
