// What a device shows and knows: the last update that it received, with its own edits on top.
import /src/names { NoteId, ParagraphId, Title }
import /src/state { State }
import ./model { DeletedWord, Deletion, Glossary, Model, UnpromptedSupply }
import ./replica { Replica }

pub data Screen {
  device: Int,
  replica: Replica = Replica {},
  titles: Map<NoteId, Title> = Map(),
  named_at: Map<NoteId, Int> = Map(),    // The step at which the device itself gave a title.
  titles_since_sync: Set<Text> = Set(),  // All that it has shown, in lower case.
  titles_given: Set<Text> = Set(),       // Those of them that it gave out itself.
  linked_since_sync: Set<NoteId> = Set(),
  homes: Map<ParagraphId, NoteId> = Map(),
  homes_since_sync: List<(ParagraphId, NoteId)> = [],  // These include removed paragraphs'.
  texts: Map<ParagraphId, List<Text>> = Map(),
  words: Map<ParagraphId, List<Text>> = Map(),
  past_texts: Map<Text, Text> = Map(),  // By word, as the device would read them back.
  word_count: Int = 0,                  // How many had been written when it synced.
  glossary: Glossary = Glossary {},
  synced_at: Int = 0,
  deleted_words: Map<Text, DeletedWord> = Map(),  // It would show these, but for a deletion.
  own_deletions: List<Deletion> = [],
}

pub fn Screen.sync(edit self, state: State, model: Model, step: Int) {
  @replica.catch_up(state)
  self = Screen {
    device: @device,
    replica: @replica,
    glossary: model.glossary,
    past_texts: Map.of(model.intents.keys(), word => (copy word, word + model.links_after(word))),
    linked_since_sync: Set.of(model.kept_words.keys().flat_map(word => model.linked_notes(word))),
    word_count: model.writers.size,
    synced_at: step,
    deleted_words: model.deleted_words,
  }

  for id, note in model.notes {
    for paragraph in note.paragraphs { @homes_since_sync.push((paragraph, id)) }
  }

  for id, note in @replica.notes {
    @titles[id] = note.title
    @titles_since_sync.add(note.title.lower_ascii())
    for paragraph in note.paragraphs {
      @homes[paragraph.paragraph] = id
      words = model.words_in(paragraph.paragraph)
      @texts[paragraph.paragraph] =
        model.shown_once(words).filter_map(word => @past_texts.get(word))
      @words[paragraph.paragraph] = words
    }
  }
}

pub fn Screen.knows(self, deletion: Deletion) -> Bool {
  deletion.step < @synced_at or @own_deletions.has(deletion)
}

pub fn Screen.paragraphs_in(self, note: NoteId) -> List<ParagraphId> {
  @homes.filter_map((id, home) => if home == note { id } else { none })
}

pub fn Screen.title(self, note: NoteId) -> Title { @titles.get(note) else panic("it isn't shown") }

// Returns the note that the screen shows under this title, or of several, the one named last.
pub fn Screen.holder(self, title: Str) -> NoteId? {
  holders = @titles.keys().filter(id => @title(id).equals_no_case_ascii(title))
  holders.max_by(id => @named_at.get(id) else -1)
}

pub fn Screen.forget(edit self, id: ParagraphId) {
  _ = @texts.swap_remove(id) else panic("it isn't shown")
  _ = @homes.swap_remove(id)
}

pub fn Screen.has_seen(self, model: Model, word: Text) -> Bool {
  if model.writers.get(word) == @device { return true }
  if model.ranks.get(word) is some(rank) and rank > @word_count { return false }
  deletion = (@deleted_words.get(word) else return true).deletions[0]
  deletion.device == @device or not model.brought_back.has((word, deletion.step))
}

// An edit replaces the words on its screen, and those that are only off it because they're deleted.
// If one of those has come back, only a device that wrote or deleted it may replace it.
pub fn Screen.replaced_words(self, model: Model, id: ParagraphId) -> List<Text> {
  var words = copy @words.get(id) else []
  for word, deleted in @deleted_words {
    if deleted.paragraph == id and @has_seen(model, word) { words.push_unique(word) }
  }

  words
}

// A revert also reaches paragraphs that aren't on its screen.
pub fn Screen.seen_words(self, model: Model, id: ParagraphId) -> List<Text> {
  deleted = model.deleted_words.filter((_, it) => it.paragraph == id).keys()
  (model.words_in(id) + deleted).filter(word => @has_seen(model, word))
}

pub fn Screen.unseen_supply(self, model: Model, id: NoteId) -> UnpromptedSupply? {
  supply = try model.unprompted_supplies.get(id)
  if supply.step >= @synced_at and supply.device != @device { supply } else { none }
}
