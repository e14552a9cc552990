// The words that claims about the collection use. None of this runs.
part of collection

// ## Rows

pub spec fn Collection.status(self, id: NoteId) -> Status? { @notes.row(id)?.status }

pub spec fn Collection.home(self, id: ParagraphId) -> NoteId? { @paragraphs.row(id)?.note }

pub spec fn Collection.versions(self, id: ParagraphId) -> [Version] {
  if @paragraphs.row(id) is some(paragraph) { paragraph.versions } else { [] }
}

pub spec fn Collection.times_listed(self, id: NoteId, paragraph: ParagraphId) -> Int {
  if @notes.row(id) is some(note) { note.paragraphs.count_of(paragraph) } else { 0 }
}

// ## No text is lost

// Each paragraph is listed once by its own note, and by no other.
pub spec fn Collection.lists_are_exact(self) -> Bool {
  every note: NoteId {
    every id: ParagraphId {
      @times_listed(note, id) == if @home(id) == note { 1 } else { 0 }
    }
  }
}

// The paragraph is in a live note, or else has no text and is in one that can be brought back.
pub spec fn Collection.is_housed(self, id: ParagraphId) -> Bool {
  note = @home(id) else return true
  @status(note) is some(:live) or (@status(note) is some(:deleted) and @versions(id).size == 0)
}

// Only a placeholder is missing, and no merge leads to one, so no paragraph can end up in one.
pub spec fn Collection.placeholders_are_apart(self) -> Bool {
  every id: NoteId {
    match @status(id) {
      some(:missing(_)) => id.is_placeholder()
      some(:merged(into)) => not into.is_placeholder()
      else => true
    }
  }
}

pub spec fn Collection.is_sound(self) -> Bool {
  @lists_are_exact() and @placeholders_are_apart() and every id: ParagraphId { @is_housed(id) }
}

// A merge takes a note away before it moves these paragraphs out.
pub spec fn Collection.is_sound_but_for(self, ids: [ParagraphId]) -> Bool {
  @lists_are_exact()
    and @placeholders_are_apart()
    and every id: ParagraphId { ids.has(id) or @is_housed(id) }
}

// Every text that the author hadn't seen is still in its paragraph.
pub spec fn Collection.keeps_unseen(self, before: Collection, author: Author) -> Bool {
  every id: ParagraphId {
    every version in before.versions(id) {
      if paragraphs.is_news_to(version, author) { @versions(id).has(version) }
    }
  }
}

// ## The history of titles

pub spec fn Collection.holds_title(self, id: NoteId, key: TitleKey) -> Bool {
  @notes.row(id) is some(note)
    and note.status is :live
    and title_key(note.title) returns _
    and title_key(note.title) == key
}

// The note that was given this title at that revision, if any was.
pub spec fn Collection.granted_to(self, key: TitleKey, revision: Revision) -> NoteId? {
  naming = @namings.row((key, revision)) else return none
  if naming.kind is :only_asked_for { none } else { naming.note }
}

pub spec fn Collection.is_last_grant(self, key: TitleKey, revision: Revision, id: NoteId) -> Bool {
  @granted_to(key, revision) == id
    and every later: Revision { later <= revision or @granted_to(key, later) is none }
}

// The history of each live note's title ends with that note.
pub spec fn Collection.titles_are_recorded(self) -> Bool {
  every id: NoteId {
    every key: TitleKey {
      if @holds_title(id, key) {
        any revision: Revision { @is_last_grant(key, revision, id) }
      }
    }
  }
}

pub spec fn Collection.namings_match_keys(self) -> Bool {
  every key: (TitleKey, Revision) {
    if @namings.row(key) is some(naming) { naming.stamp.revision == key.1 }
  }
}

pub spec fn Collection.has_history_to(self, now: Revision) -> Bool {
  @titles_are_recorded()
    and @namings_match_keys()
    and every key: (TitleKey, Revision) { key.1 <= now or @namings.row(key) is none }
}

pub spec fn Collection.shares_history_to(self, other: Collection, end: Revision) -> Bool {
  every key: (TitleKey, Revision) { key.1 > end or @namings.row(key) == other.namings.row(key) }
}

// The history has only gained namings of this revision, and has one for each title that has moved.
pub spec fn Collection.extends_history(self, before: Collection, now: Revision) -> Bool {
  only_adds = every key: (TitleKey, Revision) {
    @namings.row(key) == before.namings.row(key)
      or (key.1 == now
        and before.namings.row(key) is none
        and @namings.row(key)?.stamp.revision == now)
  }

  only_adds and every id: NoteId {
    every key: TitleKey {
      if @holds_title(id, key) and @granted_to(key, now) != id {
        before.holds_title(id, key) and @granted_to(key, now) == before.granted_to(key, now)
      }
    }
  }
}

pub spec fn Collection.was_asked_for(self, key: TitleKey, stamp: Stamp, id: NoteId) -> Bool {
  @namings.row((key, stamp.revision)) is some(naming)
    and naming.stamp == stamp
    and naming.note == id
    and naming.kind is not :only_granted
}

pub spec fn Collection.has_asked_since(
  self,
  device: stamps.Device,
  key: TitleKey,
  since: Revision,
) -> Bool {
  any revision: Revision {
    revision > since
      and @namings.row((key, revision)) is some(naming)
      and naming.stamp.device == device
      and naming.kind is not :only_granted
  }
}

// The note that the author saw take this title at that revision, if it saw one.
pub spec fn Collection.seen_named(
  self,
  author: Author,
  key: TitleKey,
  revision: Revision,
) -> NoteId? {
  naming = @namings.row((key, revision)) else return none
  if titles.had_shown(naming, author) { naming.note } else { none }
}

// This is the last note that the author knew by the title.
pub spec fn Collection.means(self, author: Author, key: TitleKey, id: NoteId) -> Bool {
  any revision: Revision {
    @seen_named(author, key, revision) == id
      and every later: Revision { later <= revision or @seen_named(author, key, later) is none }
  }
}

// ## The links that a paragraph showed

// What a device may have been shown is kept, for each version that's replaced at this revision.
pub spec fn Collection.records_links(self, before: Collection, now: Revision) -> Bool {
  only_adds = every key: (ParagraphId, Revision, Revision) {
    before.past_links.row(key) is none or @past_links.row(key) == before.past_links.row(key)
  }

  only_adds and every id: ParagraphId {
    every version in before.versions(id) {
      @versions(id).has(version) or @has_past_links(id, version, now)
    }
  }
}

spec fn Collection.has_past_links(self, id: ParagraphId, version: Version, end: Revision) -> Bool {
  every link: Link {
    if version.content.has(:link(link)) {
      @past_links.row((id, end, version.stamp.revision)) is some(past)
        and past.stamp == version.stamp
        and past.links.has(link)
    }
  }
}

// If a note's heading has changed, the one that it had is kept under this revision.
pub spec fn Collection.records_headings(self, before: Collection, now: Revision) -> Bool {
  every id: NoteId {
    if before.notes.row(id) is some(earlier) {
      @notes.row(id) is some(note)
        and if @past_headings.row((id, now)) == before.past_headings.row((id, now)) {
          note.title == earlier.title and note.status == earlier.status
        } else {
          before.past_headings.row((id, now)) is none
            and @past_headings.row((id, now)) is some(past)
            and past.title == earlier.title
            and past.status == earlier.status
        }
    }
  }
}

// ## Merges

spec data Hops { count: Int }

spec fn Collection.after_merges(self, id: NoteId, count: Int) -> NoteId {
  if count <= 0 { return id }
  previous = @after_merges(id, count - 1)
  if @status(previous) is some(:merged(into)) { into } else { previous }
}

// The merges from one note end at the other.
pub spec fn Collection.has_become(self, id: NoteId, end: NoteId) -> Bool {
  @status(end) is not some(:merged(_)) and any hops: Hops { @after_merges(id, hops.count) == end }
}

// ## What a step of an edit leaves alone

pub spec fn Collection.has_same_lists(self, before: Collection) -> Bool {
  every note: NoteId {
    every id: ParagraphId { @times_listed(note, id) == before.times_listed(note, id) }
  }
}

pub spec fn Collection.has_same_texts(self, before: Collection) -> Bool {
  every id: ParagraphId { @versions(id) == before.versions(id) }
}

pub spec fn Collection.has_same_statuses(self, before: Collection) -> Bool {
  every id: NoteId { @status(id) == before.status(id) }
}

pub spec fn Collection.has_same_titles(self, before: Collection) -> Bool {
  every id: NoteId {
    every key: TitleKey { @holds_title(id, key) == before.holds_title(id, key) }
  }
}
