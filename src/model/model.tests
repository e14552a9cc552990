// The notes as their authors meant them, kept in the plainest way. It shares no rule's code with
// the server, so that a slip there shows as a difference.
import /src/names { NoteId, ParagraphId }
import /src/stamps { Device, Revision }
import /src/views { ParagraphView, VersionView }
import ./texts { links_in, with_label, without_label, word_of }

pub type Action =
  | create
  | rename
  | split
  | merge
  | delete
  | insert
  | rewrite
  | move
  | remove
  | revert

pub type Target = link(NoteId) | passage(ParagraphId) | embed(ParagraphId)
pub data Intent { target: Target, label: Text? = none }

// Stands for a note that has been linked to, but not written.
pub data Placeholder { id: NoteId, title: Text }

// A placeholder's note was supplied by a device that showed no link to it.
pub data UnpromptedSupply { title: Text, step: Int, device: Int }

// What titles mean, to the server or to one device.
pub data Glossary {
  last_holders: Map<Text, NoteId> = Map(),  // By the title in lower case.
  placeholders: List<Placeholder> = [],     // The oldest is first.
}

pub fn Glossary.placeholders_for(self, title: Str) -> List<NoteId> {
  @placeholders.filter(it => it.title.equals_no_case_ascii(title)).map(it => it.id)
}

// Its paragraphs include those that have been removed.
pub data ModelNote { title: Text, is_gone: Bool = false, paragraphs: List<ParagraphId> = [] }

pub data Deletion { note: NoteId, step: Int, device: Int }
pub data DeletedWord { paragraph: ParagraphId, deletions: List<Deletion> = [] }

// All that a note shows. Each paragraph has the words of its versions.
pub data Snapshot { title: Text, is_live: Bool, paragraphs: List<(ParagraphId, List<Text>)> }
pub data Change { step: Int, revision: Revision, device: Int, action: Action }
pub data ModelEntry { change: Change, snapshot: Snapshot }

// A paragraph was carried in from another note, when this one had so many entries.
pub data Arrival { paragraph: ParagraphId, note: NoteId, entry_count: Int }

// A paragraph was last meant for this note. `has_left` says whether it has changed notes since.
pub data Carry { note: NoteId, step: Int, device: Int, has_left: Bool = false }

pub data Model {
  step: Int = 0,  // Counts the turns that the devices have taken.
  placeholder_count: Int = 0,
  intents: Map<Text, List<Intent>> = Map(),  // By the word that begins the text.
  kept_words: Map<Text, ParagraphId> = Map(),
  deleted_words: Map<Text, DeletedWord> = Map(),
  writers: Map<Text, Int> = Map(),
  ranks: Map<Text, Int> = Map(),           // The order in which the words were written.
  brought_back: Set<(Text, Int)> = Set(),  // Each word, with the step that had deleted it.
  notes: Map<NoteId, ModelNote> = Map(),
  merged_into: Map<NoteId, NoteId> = Map(),  // It also has the placeholders that were supplied.
  glossary: Glossary = Glossary {},
  unprompted_supplies: Map<NoteId, UnpromptedSupply> = Map(),
  entries: Map<NoteId, List<ModelEntry>> = Map(),
  arrivals: List<Arrival> = [],
  carries: Map<ParagraphId, Carry> = Map(),
}

// ## Notes

pub fn Model.follow(self, id: NoteId) -> NoteId { @follow(@merged_into.get(id) else return id) }

pub fn Model.note(self, id: NoteId) -> edit ModelNote { @notes.get(id) else panic("no such note") }

pub fn Model.home(self, id: ParagraphId) -> NoteId {
  for home, note in @notes {
    if note.paragraphs.has(id) { return home }
  }

  panic("no home")
}

// Makes a note live, under this title or the first numbered one that's free.
pub fn Model.give_title(edit self, id: NoteId, wanted: Text) {
  taken = @notes.filter_map((other, note) => {
    if other == id or note.is_gone { none } else { note.title.lower_ascii() }
  })

  var title = copy wanted, number = 2
  while taken.has(title.lower_ascii()) {
    title = "{wanted} ({number})"
    number += 1
  }

  @notes[id] = ModelNote { title, paragraphs: @notes.get(id)?.paragraphs else [] }
  @glossary.last_holders[title.lower_ascii()] = id
}

pub fn Model.supply(edit self, placeholder: NoteId, note: NoteId) {
  @merged_into[placeholder] = note
  @glossary.placeholders.retain(it => it.id != placeholder)
}

pub fn Model.revive(edit self, id: NoteId) {
  if @note(id).is_gone { @give_title(id, @note(id).title) }
}

pub fn Model.rename(edit self, id: NoteId, title: Text) {
  if @note(id).is_gone { @note(id).title = title } else { @give_title(id, title) }
}

pub fn Model.delete_if_empty(edit self, id: NoteId) {
  if not @note(id).paragraphs.any(it => @has_text(it)) { @note(id).is_gone = true }
}

// ## Words

pub fn Model.has_text(self, id: ParagraphId) -> Bool {
  @kept_words.any((_, holder) => holder == id)
}

pub fn Model.words_in(self, id: ParagraphId) -> List<Text> {
  words = @kept_words.filter_map((word, holder) => if holder == id { Text(word) } else { none })
  words.sorted_by(word => @ranks.get(word) else panic("nobody wrote that"))
}

pub fn Model.add_word(edit self, word: Text, id: ParagraphId, device: Int) {
  @kept_words[word] = id
  @writers[word] = device
  @ranks[word] = @writers.size
}

pub fn Model.drop_words(edit self, words: [Text]) {
  for word in words {
    @kept_words.swap_remove(word)
    @deleted_words.swap_remove(word)
  }
}

pub fn Model.delete_words(edit self, words: [Text], deletion: Deletion) {
  for word in words {
    if @kept_words.swap_remove(word) is some(paragraph) {
      @deleted_words[word] = DeletedWord { paragraph }
    }

    if edit @deleted_words.get(word) is some(deleted) { deleted.deletions.push(deletion) }
  }
}

// ## Links

pub fn Model.intents_of(self, text: Str) -> List<Intent> {
  @intents.get(text.cut(';').0) else panic("nobody wrote that")
}

pub fn Model.linked_notes(self, word: Str) -> List<NoteId> {
  @intents_of(word).filter_map(intent => if intent.target is :link(id) { id } else { none })
}

// Returns each note that has a link or an embed, with the note that it leads to.
pub fn Model.all_links(self) -> Set<(NoteId, NoteId)> {
  var found = Set<(NoteId, NoteId)>()
  for word, paragraph in @kept_words {
    for intent in @intents_of(word) {
      target = match intent.target {
        :link(id) => @follow(id)
        :passage(id) | :embed(id) => @home(id)
      }

      found.add((@home(paragraph), target))
    }
  }

  found
}

pub fn Model.unlabeled_links(self, text: Str) -> List<Text> {
  (links, intents) = (links_in(text), @intents_of(text))
  List.filled_by(links.size, i => {
    if intents[i].label is none { links[i] } else { without_label(links[i]) }
  })
}

pub fn Model.is_labeled_in(self, texts: [Text], link: Str) -> Bool {
  for text in texts {
    for i, other in links_in(text) {
      if other.equals_no_case_ascii(link) and @intents_of(text)[i].label is not none { return true }
    }
  }

  false
}

// ## How it all reads

pub fn Model.spell(self, intent: Intent) -> Text {
  link = match intent.target {
    :link(id) => @spell_link(@follow(id), intent.label)
    :passage(id) => @spell_passage(id)
    :embed(id) => "!{@spell_passage(id)}"
  }

  with_label(link, intent.label)
}

fn Model.spell_link(self, id: NoteId, label: Text?) -> Text {
  if @glossary.placeholders.first_where(it => it.id == id) is some(placeholder) {
    return "[[{placeholder.title}#missing:{Str(id)}]]"
  }

  note = @note(id)
  if note.is_gone { return "[[{note.title}#deleted:{Str(id)}]]" }
  needs_id = label is some(words) and @notes.any((_, other) => {
    not other.is_gone and other.title.equals_no_case_ascii("{note.title}|{words}")
  })

  if needs_id { "[[{note.title}#note:{Str(id)}]]" } else { "[[{note.title}]]" }
}

fn Model.spell_passage(self, id: ParagraphId) -> Text {
  marker = if @has_text(id) { "" } else { "removed:" }
  "[[{@note(@home(id)).title}#{marker}{Str(id)}]]"
}

pub fn Model.links_after(self, word: Str) -> Text {
  @intents_of(word).map(intent => ";{@spell(intent)}").join("")
}

pub fn Model.text(self, word: Str) -> Text { word_of(word) + @links_after(word) }

// A word that was put back reads as it did, unless one of its missing links has gone its own way.
fn Model.sense(self, word: Str) -> Text {
  word_of(word) + @linked_notes(word).map(id => ";{Str(@follow(id))}").join("")
}

pub fn Model.shown_once(self, words: [Text]) -> List<Text> {
  words.filter(word => words.first_where(it => it == word or @sense(it) == @sense(word)) == word)
}

pub fn Model.reading(self, words: [Text]) -> List<Text> {
  @shown_once(words).map(word => @sense(word))
}

// ## History

pub fn Model.snapshot(self, id: NoteId) -> Snapshot {
  note = @note(id)
  paragraphs = note.paragraphs.map(it => (copy it, @words_in(it))).filter(it => not it.1.is_empty())
  Snapshot { title: note.title, is_live: not note.is_gone, paragraphs }
}

fn Model.as_read(self, snapshot: Snapshot) -> Snapshot {
  paragraphs = snapshot.paragraphs.map(((id, words)) => (copy id, @reading(words)))
  Snapshot { ..snapshot, paragraphs }
}

pub fn Model.record(edit self, change: Change) {
  for id in @notes.keys() {
    snapshot = @snapshot(id)
    if @entries.get(id)?.last() is some(last) {
      is_final = @merged_into.has(id) and not last.snapshot.is_live
      if is_final or last.snapshot == snapshot { continue }
      if @as_read(last.snapshot) == @as_read(snapshot) { continue }
    }

    @entries.get_or_insert(id, []).push(ModelEntry { change, snapshot })
  }
}

pub fn Model.view(self, snapshot: Snapshot) -> List<ParagraphView> {
  snapshot.paragraphs.map(((paragraph, words)) => {
    versions = @shown_once(words).map(word => {
      writer = @writers.get(word) else panic("nobody wrote that")
      VersionView { device: Device("device-{writer}"), text: @text(word), shown: none }
    })

    ParagraphView { paragraph, versions }
  })
}
