// The words that claims about the collection use. None of this runs.
part of collection

// ## Rows

pub spec fn Collection.status(self, id: NoteId) -> Status? { @notes.row(id)?.status }

pub spec fn Collection.home(self, id: ParagraphId) -> NoteId? { @paragraphs.row(id)?.note }

pub spec fn Collection.versions(self, id: ParagraphId) -> [Version] {
  if @paragraphs.row(id) is some(paragraph) { paragraph.versions } else { [] }
}

pub spec fn Collection.times_listed(self, id: NoteId, paragraph: ParagraphId) -> Int {
  if @notes.row(id) is some(note) { note.paragraphs.count_of(paragraph) } else { 0 }
}

// ## No text is lost

// Each paragraph is listed once by its own note, and by no other.
pub spec fn Collection.lists_are_exact(self) -> Bool {
  every note: NoteId {
    every id: ParagraphId {
      @times_listed(note, id) == if @home(id) == note { 1 } else { 0 }
    }
  }
}

// The paragraph is in a live note, or else has no text and is in one that can be brought back.
pub spec fn Collection.is_housed(self, id: ParagraphId) -> Bool {
  note = @home(id) else return true
  @status(note) is some(:live) or (@status(note) is some(:deleted) and @versions(id).size == 0)
}

// Only a placeholder is missing, and no merge leads to one, so no paragraph can end up in one.
pub spec fn Collection.placeholders_are_apart(self) -> Bool {
  every id: NoteId {
    match @status(id) {
      some(:missing(_)) => id.is_placeholder()
      some(:merged(into)) => not into.is_placeholder()
      else => true
    }
  }
}

pub spec fn Collection.is_sound(self) -> Bool {
  @lists_are_exact() and @placeholders_are_apart() and every id: ParagraphId { @is_housed(id) }
}

// A merge takes a note away before it moves these paragraphs out.
pub spec fn Collection.is_sound_but_for(self, ids: [ParagraphId]) -> Bool {
  @lists_are_exact()
    and @placeholders_are_apart()
    and every id: ParagraphId { ids.has(id) or @is_housed(id) }
}

// Every text that the author hadn't seen is still in its paragraph.
pub spec fn Collection.keeps_unseen(self, before: Collection, author: Author) -> Bool {
  every id: ParagraphId {
    every version in before.versions(id) {
      if paragraphs.is_news_to(version, author) { @versions(id).has(version) }
    }
  }
}

// ## What a step of an edit leaves alone

pub spec fn Collection.has_same_lists(self, before: Collection) -> Bool {
  every note: NoteId {
    every id: ParagraphId { @times_listed(note, id) == before.times_listed(note, id) }
  }
}

pub spec fn Collection.has_same_texts(self, before: Collection) -> Bool {
  every id: ParagraphId { @versions(id) == before.versions(id) }
}

pub spec fn Collection.has_same_statuses(self, before: Collection) -> Bool {
  every id: NoteId { @status(id) == before.status(id) }
}
