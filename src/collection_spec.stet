// The words that claims about the collection use. None of this runs.
part of collection

// ## What every edit keeps to

// The edit has recorded the headings, links and titles that it replaced or gave out, has kept each
// text that its author hadn't seen, and has merged no note but this one.
pub spec fn Collection.keeps_edit_rules(
  self,
  before: Collection,
  author: Author,
  merged: NoteId?,
) -> Bool {
  now = author.stamp.revision
  @records_headings(before, now)
    and @records_links(before, now)
    and @extends_namings(before, now)
    and @keeps_unseen(before, author)
    and @merges_only(before, merged)
}

// This is apart from those rules, since an edit that's refused partway needn't keep it.
pub spec fn Collection.stays_sound(self, before: Collection) -> Bool {
  if before.is_sound() { @is_sound() }
}

// ## Rows

pub spec fn Collection.status(self, id: NoteId) -> Status? { @notes.row(id)?.status }

pub spec fn Collection.home(self, id: ParagraphId) -> NoteId? { @paragraphs.row(id)?.note }

pub spec fn Collection.versions(self, id: ParagraphId) -> [Version] {
  if @paragraphs.row(id) is some(paragraph) { paragraph.versions } else { [] }
}

pub spec fn Collection.times_listed(self, id: NoteId, paragraph: ParagraphId) -> Int {
  if @notes.row(id) is some(note) { note.paragraphs.count_of(paragraph) } else { 0 }
}

// ## No text is lost

// Each paragraph is listed once by its own note, and by no other.
pub spec fn Collection.lists_are_exact(self) -> Bool {
  every note: NoteId {
    every id: ParagraphId {
      @times_listed(note, id) == if @home(id) == note { 1 } else { 0 }
    }
  }
}

// The paragraph is in a live note, or else has no text and is in one that can be brought back.
pub spec fn Collection.is_housed(self, id: ParagraphId) -> Bool {
  note = @home(id) else return true
  @status(note) is some(:live) or (@status(note) is some(:deleted) and @versions(id).size == 0)
}

// Only a placeholder is missing, and no merge leads to one, so no paragraph can end up in one.
pub spec fn Collection.placeholders_are_apart(self) -> Bool {
  every id: NoteId {
    match @status(id) {
      some(:missing(_)) => id.is_placeholder()
      some(:merged(into)) => not into.is_placeholder()
      else => true
    }
  }
}

pub spec fn Collection.is_sound(self) -> Bool {
  @lists_are_exact() and @placeholders_are_apart() and every id: ParagraphId { @is_housed(id) }
}

// A merge takes a note away before it moves these paragraphs out.
pub spec fn Collection.is_sound_but_for(self, ids: [ParagraphId]) -> Bool {
  @lists_are_exact()
    and @placeholders_are_apart()
    and every id: ParagraphId { ids.has(id) or @is_housed(id) }
}

// Every text that the author hadn't seen is still in its paragraph.
pub spec fn Collection.keeps_unseen(self, before: Collection, author: Author) -> Bool {
  every id: ParagraphId {
    every version in before.versions(id) {
      if paragraphs.is_news_to(version, author) { @versions(id).has(version) }
    }
  }
}

// Each other note has the text that it had. It may only have given up a removed paragraph.
pub spec fn Collection.keeps_text_outside(self, before: Collection, note: NoteId) -> Bool {
  every id: ParagraphId {
    if @home(id) == note {
      before.home(id) == note or before.versions(id).size == 0
    } else {
      @home(id) == before.home(id) and @versions(id) == before.versions(id)
    }
  }
}

// ## Deleted text

spec fn Collection.deleted_from(self, id: ParagraphId) -> [DeletedVersion] {
  if @deleted_versions.row(id) is some(deleted) { deleted } else { [] }
}

spec fn DeletedVersion.comes_back_as(self, version: Version, end: Revision) -> Bool {
  version.stamp == @version.stamp
    and version.content == @version.content
    and @deletions.first() is some(first)
    and version.absences == @version.absences + [Absence { deletion: first.stamp, end }]
}

// The version was only taken by deletions that the author hadn't seen, and of other notes.
pub spec fn Collection.can_bring_back(
  self,
  author: Author,
  id: ParagraphId,
  version: Version,
  destination: NoteId,
) -> Bool {
  any deleted in @deleted_from(id) {
    deleted.comes_back_as(version, author.stamp.revision) and every deletion in deleted.deletions {
      deletion.stamp.device != author.stamp.device
        and deletion.stamp.revision > author.seen
        and deletion.note != destination
    }
  }
}

// Each version is still in its paragraph, or is kept as one that this deletion took.
pub spec fn Collection.keeps_deleted(self, before: Collection, stamp: Stamp, note: NoteId) -> Bool {
  every id: ParagraphId {
    every version in before.versions(id) {
      @versions(id).has(version) or any deleted in @deleted_from(id) {
        deleted.version == version and deleted.deletions == [Deletion { stamp, note }]
      }
    }
  }
}

// The paragraph has what it had, and what can be brought back, and nothing else.
spec fn Collection.has_brought_back(
  self,
  before: Collection,
  author: Author,
  id: ParagraphId,
  destination: NoteId,
) -> Bool {
  every version: Version {
    @versions(id).has(version)
      == (before.versions(id).has(version)
        or before.can_bring_back(author, id, version, destination))
  }
}

// That's true of each carried paragraph, and the others have the text that they had.
pub spec fn Collection.brings_back(
  self,
  before: Collection,
  author: Author,
  carried: [ParagraphId],
) -> Bool {
  every id: ParagraphId {
    if carried.has(id) {
      @home(id) is some(home) and @has_brought_back(before, author, id, home)
    } else {
      @versions(id) == before.versions(id)
    }
  }
}

// ## Namings

pub spec fn Collection.holds_title(self, id: NoteId, key: TitleKey) -> Bool {
  @notes.row(id) is some(note)
    and note.status is :live
    and title_key(note.title) returns _
    and title_key(note.title) == key
}

// The note that was given this title at that revision, if any was.
pub spec fn Collection.granted_to(self, key: TitleKey, revision: Revision) -> NoteId? {
  naming = @namings.row((key, revision)) else return none
  if naming.kind is :only_asked_for { none } else { naming.note }
}

pub spec fn Collection.is_last_grant(self, key: TitleKey, revision: Revision, id: NoteId) -> Bool {
  @granted_to(key, revision) == id
    and every later: Revision { later <= revision or @granted_to(key, later) is none }
}

// Each live note is the last that was granted its title.
pub spec fn Collection.titles_are_recorded(self) -> Bool {
  every id: NoteId {
    every key: TitleKey {
      if @holds_title(id, key) {
        any revision: Revision { @is_last_grant(key, revision, id) }
      }
    }
  }
}

pub spec fn Collection.namings_match_keys(self) -> Bool {
  every key: (TitleKey, Revision) {
    if @namings.row(key) is some(naming) { naming.stamp.revision == key.1 }
  }
}

pub spec fn Collection.has_namings_to(self, now: Revision) -> Bool {
  @titles_are_recorded()
    and @namings_match_keys()
    and every key: (TitleKey, Revision) { key.1 <= now or @namings.row(key) is none }
}

pub spec fn Collection.shares_namings_to(self, other: Collection, end: Revision) -> Bool {
  every key: (TitleKey, Revision) { key.1 > end or @namings.row(key) == other.namings.row(key) }
}

// The only new namings are of this revision, and there's one for each title that has moved.
pub spec fn Collection.extends_namings(self, before: Collection, now: Revision) -> Bool {
  only_adds = every key: (TitleKey, Revision) {
    @namings.row(key) == before.namings.row(key)
      or (key.1 == now
        and before.namings.row(key) is none
        and @namings.row(key)?.stamp.revision == now)
  }

  only_adds and every id: NoteId {
    every key: TitleKey {
      if @holds_title(id, key) and @granted_to(key, now) != id {
        before.holds_title(id, key) and @granted_to(key, now) == before.granted_to(key, now)
      }
    }
  }
}

pub spec fn Collection.was_asked_for(self, key: TitleKey, stamp: Stamp, id: NoteId) -> Bool {
  @namings.row((key, stamp.revision)) is some(naming)
    and naming.stamp == stamp
    and naming.note == id
    and naming.kind is not :only_granted
}

pub spec fn Collection.has_asked_since(
  self,
  device: Device,
  key: TitleKey,
  since: Revision,
) -> Bool {
  any revision: Revision {
    revision > since
      and @namings.row((key, revision)) is some(naming)
      and naming.stamp.device == device
      and naming.kind is not :only_granted
  }
}

// The note that the author saw take this title at that revision, if it saw one.
pub spec fn Collection.seen_named(
  self,
  author: Author,
  key: TitleKey,
  revision: Revision,
) -> NoteId? {
  naming = @namings.row((key, revision)) else return none
  if titles.had_shown(naming, author) { naming.note } else { none }
}

// The author has known some note by this title.
pub spec fn Collection.knew(self, author: Author, key: TitleKey) -> Bool {
  any revision: Revision { @seen_named(author, key, revision) is not none }
}

// When the device last renamed, reverted, merged or deleted the note, or 0 if it never has.
pub spec fn Collection.released_at(self, device: Device, id: NoteId) -> Revision {
  @releases.row((id, device)) else 0
}

// This is the first change to the note's heading after the revision.
spec fn Collection.is_next_change(self, id: NoteId, revision: Revision, next: Revision) -> Bool {
  next > revision and @past_headings.row((id, next)) is not none and every at: Revision {
    not (revision < at < next) or @past_headings.row((id, at)) is none
  }
}

spec fn Collection.has_changed_since(self, id: NoteId, revision: Revision) -> Bool {
  any at: Revision { at > revision and @past_headings.row((id, at)) is not none }
}

// By the recorded headings, the note was live under this title at that revision.
pub spec fn Collection.held_title_at(self, revision: Revision, id: NoteId, key: TitleKey) -> Bool {
  if not @has_changed_since(id, revision) { return @holds_title(id, key) }
  any next: Revision {
    @is_next_change(id, revision, next)
      and @past_headings.row((id, next)) is some(past)
      and past.status is :live
      and title_key(past.title) returns _
      and title_key(past.title) == key
  }
}

// A note that the author had seen take this title still had it when the author last synced.
pub spec fn Collection.had_sent(self, author: Author, key: TitleKey) -> Bool {
  any revision: Revision {
    revision <= author.seen
      and @seen_named(author, key, revision) is some(id)
      and @held_title_at(author.seen, id, key)
  }
}

// The author saw a note take this title at that revision, and its screen still has it there.
pub spec fn Collection.is_on_screen(
  self,
  author: Author,
  key: TitleKey,
  revision: Revision,
) -> Bool {
  id = @seen_named(author, key, revision) else return false
  released = @released_at(author.stamp.device, id)
  if revision > author.seen { return released <= revision }
  released <= author.seen and @held_title_at(author.seen, id, key)
}

// Whatever the author saw take this title after that revision, it named offline and has let go.
pub spec fn Collection.has_taken_back_after(
  self,
  author: Author,
  key: TitleKey,
  revision: Revision,
) -> Bool {
  every later: Revision {
    if later > revision and @seen_named(author, key, later) is some(id) {
      later > author.seen and @released_at(author.stamp.device, id) > later
    }
  }
}

// The author's screen shows this note under the title, and no other that was given it later.
pub spec fn Collection.shows(self, author: Author, key: TitleKey, id: NoteId) -> Bool {
  any revision: Revision {
    @seen_named(author, key, revision) == id
      and @is_on_screen(author, key, revision)
      and @has_taken_back_after(author, key, revision)
  }
}

// This is the last note that the author knew by the title. If the author gave it the title offline,
// no note on its screen has the title now.
pub spec fn Collection.last_knew(self, author: Author, key: TitleKey, id: NoteId) -> Bool {
  any revision: Revision {
    @seen_named(author, key, revision) == id
      and every later: Revision { later <= revision or @seen_named(author, key, later) is none }
      and (revision <= author.seen or every at: Revision { not @is_on_screen(author, key, at) })
  }
}

pub spec fn Collection.means(self, author: Author, key: TitleKey, id: NoteId) -> Bool {
  @shows(author, key, id) or @last_knew(author, key, id)
}

// The edit has recorded this release, if it makes one, and no other.
pub spec fn Collection.records_release(
  self,
  before: Collection,
  stamp: Stamp,
  released: NoteId?,
) -> Bool {
  every device: Device {
    every id: NoteId {
      @released_at(device, id)
        == if device == stamp.device and released == id {
          stamp.revision
        } else {
          before.released_at(device, id)
        }
    }
  }
}

// ## The links that a paragraph showed

// What a device may have been shown is kept, for each version that's replaced at this revision.
pub spec fn Collection.records_links(self, before: Collection, now: Revision) -> Bool {
  only_adds = every key: (ParagraphId, Revision, Revision) {
    before.past_links.row(key) is none or @past_links.row(key) == before.past_links.row(key)
  }

  only_adds and every id: ParagraphId {
    every version in before.versions(id) {
      @versions(id).has(version) or @has_past_links(id, version, now)
    }
  }
}

spec fn Collection.has_past_links(self, id: ParagraphId, version: Version, end: Revision) -> Bool {
  every link: Link {
    if version.content.has(:link(link)) {
      @past_links.row((id, end, version.stamp.revision)) is some(past)
        and past.stamp == version.stamp
        and past.links.has(link)
    }
  }
}

// If a note's heading has changed, the one that it had is kept under this revision.
pub spec fn Collection.records_headings(self, before: Collection, now: Revision) -> Bool {
  every id: NoteId {
    if before.notes.row(id) is some(earlier) {
      @notes.row(id) is some(note)
        and if @past_headings.row((id, now)) == before.past_headings.row((id, now)) {
          note.title == earlier.title and note.status == earlier.status
        } else {
          before.past_headings.row((id, now)) is none
            and @past_headings.row((id, now)) is some(past)
            and past.title == earlier.title
            and past.status == earlier.status
        }
    }
  }
}

// ## Merges

spec data Hops { count: Int }

spec fn Collection.after_merges(self, id: NoteId, count: Int) -> NoteId {
  if count <= 0 { return id }
  previous = @after_merges(id, count - 1)
  if @status(previous) is some(:merged(into)) { into } else { previous }
}

// The merges from one note end at the other.
pub spec fn Collection.has_become(self, id: NoteId, end: NoteId) -> Bool {
  @status(end) is not some(:merged(_)) and any hops: Hops { @after_merges(id, hops.count) == end }
}

// No other note has been merged. A placeholder is, when its note is supplied.
pub spec fn Collection.merges_only(self, before: Collection, merged: NoteId?) -> Bool {
  every id: NoteId {
    if not id.is_placeholder() and merged != id and @status(id) is some(:merged(_)) {
      @status(id) == before.status(id)
    }
  }
}

// ## What a step of an edit leaves alone

pub spec fn Collection.has_same_lists(self, before: Collection) -> Bool {
  every note: NoteId {
    every id: ParagraphId { @times_listed(note, id) == before.times_listed(note, id) }
  }
}

pub spec fn Collection.has_same_texts(self, before: Collection) -> Bool {
  every id: ParagraphId { @versions(id) == before.versions(id) }
}

spec fn Collection.has_same_text_in(self, before: Collection, id: ParagraphId) -> Bool {
  @versions(id) == before.versions(id) and @deleted_from(id) == before.deleted_from(id)
}

pub spec fn Collection.carries_only(self, before: Collection, carried: [ParagraphId]) -> Bool {
  every id: ParagraphId {
    carried.has(id) or (@home(id) == before.home(id) and @has_same_text_in(before, id))
  }
}

pub spec fn Collection.drops_no_version(self, before: Collection) -> Bool {
  every id: ParagraphId {
    every version in before.versions(id) { @versions(id).has(version) }
  }
}

pub spec fn Collection.has_same_statuses(self, before: Collection) -> Bool {
  every id: NoteId { @status(id) == before.status(id) }
}

pub spec fn Collection.has_same_titles(self, before: Collection) -> Bool {
  every id: NoteId {
    every key: TitleKey { @holds_title(id, key) == before.holds_title(id, key) }
  }
}

pub spec fn Collection.keeps_meanings(self, before: Collection, author: Author) -> Bool {
  every id: NoteId {
    every key: TitleKey { @means(author, key, id) or not before.means(author, key, id) }
  }
}
