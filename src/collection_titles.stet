// Gives out titles, records each as a naming, and works out from those which note a title means.
part of collection

// Returns the note that the author means by a title, or else a placeholder for it.
pub fn Collection.target_for(edit self, author: Author, title: Title) -> NoteId {
  // It never picks a real note that the author didn't know by this title.
  claim if @namings_match_keys() and not result.is_placeholder() {
    any revision: Revision { @seen_named(author, title_key(title), revision) == result }
  }

  claim @records_headings(old self, author.stamp.revision)
  claim every id: NoteId {
    if @namings_match_keys() and (old self).means(author, title_key(title), id) { result == id }
  }

  claim @has_same_titles(old self)
  claim @keeps_meanings(old self, author)
  claim @stays_sound(old self)
  claim @merges_only(old self, none)

  if @note_known_as(author, title_key(title)) is some(id) { return id }
  @placeholder_for(author, title)
}

// A title means the note that the author's screen shows under it, or else the last that it did.
fn Collection.note_known_as(self, author: Author, key: TitleKey) -> NoteId? {
  claim if @namings_match_keys() and result is some(id) {
    any revision: Revision { @seen_named(author, key, revision) == id }
  }

  claim every id: NoteId {
    if @namings_match_keys() and @means(author, key, id) { result == id }
  }

  namings = @namings_of(key)
  @note_on_screen(author, key, namings) else titles.meaning(namings, author)
}

// If the screen has the title twice, this is the note that was given it last.
fn Collection.note_on_screen(self, author: Author, key: TitleKey, namings: [Naming]) -> NoteId? {
  naming = try namings.last_where(naming => {
    naming.was_shown_to(author) and not @is_taken_back(author, naming)
  })

  if naming.stamp.revision > author.seen { return naming.note }
  if @has_released(author.stamp.device, naming.note, author.seen) { return none }
  if @had_title(author.seen, naming.note, key) { naming.note } else { none }
}

// Whether a live note had this title when the author last heard from the server.
pub fn Collection.was_sent_title(self, author: Author, key: TitleKey) -> Bool {
  claim if @namings_match_keys() { result == @had_sent(author, key) }

  @namings_of(key).any(naming => {
    naming.stamp.revision <= author.seen
      and naming.was_shown_to(author)
      and @had_title(author.seen, naming.note, key)
  })
}

// Whether the author has given a note this title since then.
pub fn Collection.has_given_title(self, author: Author, key: TitleKey) -> Bool {
  claim if @namings_match_keys() {
    result == @has_asked_since(author.stamp.device, key, author.seen)
  }

  @namings_of(key)
    .any(naming => naming.stamp.revision > author.seen and naming.was_shown_to(author))
}

// Whether the title means a note to the author, even one that has given it up or been deleted.
pub fn Collection.leads_to_note(self, author: Author, key: TitleKey) -> Bool {
  claim if @namings_match_keys() { result == @knew(author, key) }

  @namings_of(key).any(naming => naming.was_shown_to(author))
}

pub fn Collection.is_live_title(self, key: TitleKey) -> Bool {
  @notes.count_by(it => it.title, key) > 0
}

fn Collection.had_title(self, revision: Revision, id: NoteId, key: TitleKey) -> Bool {
  claim result == @held_title_at(revision, id, key)

  heading = @heading_at(revision, id)
  heading.status is :live and title_key(heading.title) == key
}

// Whether the author gave a note this title while offline, and has already thought better of it.
fn Collection.is_taken_back(self, author: Author, naming: Naming) -> Bool {
  revision = naming.stamp.revision
  revision > author.seen and @has_released(author.stamp.device, naming.note, revision)
}

fn Collection.has_released(self, device: Device, id: NoteId, since: Revision) -> Bool {
  @releases.get((id, device)) is some(revision) and revision > since
}

// Call this even if the edit leaves the note alone, since its device can't know that yet.
fn Collection.release_title(edit self, author: Author, id: NoteId) {
  @releases.put((id, author.stamp.device), author.stamp.revision)
}

fn Collection.namings_of(self, key: TitleKey) -> List<Naming> {
  claim every revision: Revision {
    if @namings.row((key, revision)) is some(naming) { result.has(naming) }
  }

  claim if @namings_match_keys() {
    every naming in result { @namings.row((key, naming.stamp.revision)) == naming }
  }

  claim if @namings_match_keys() {
    every later in 0..result.size {
      every i in 0..later { result[i].stamp.revision < result[later].stamp.revision }
    }
  }

  rows = @namings.all().under(key).to_list()
  prove every row in rows { row.0.0 == key and @namings.row(row.0) == row.1 }

  rows.map(((_, naming)) => naming)
}

// Records that the author asked for this title, and returns the one that the note gets.
fn Collection.claim_title(edit self, author: Author, id: NoteId, title: Title) -> Title {
  claim @was_asked_for(title_key(title), author.stamp, id)
  claim @granted_to(title_key(result), author.stamp.revision) == id

  granted = @free_title(id, title)
  if granted == title {
    @add_naming(author, id, title, :as_asked)
  } else {
    @add_naming(author, id, title, :only_asked_for)
    @add_naming(author, id, granted, :only_granted)
  }

  granted
}

fn Collection.add_naming(edit self, author: Author, note: NoteId, title: Title, kind: titles.Kind) {
  stamp = author.stamp
  @namings.insert((title_key(title), stamp.revision), Naming { stamp, note, kind })
}

// An offline device can't know which titles are in use, so a clash gets a number and not a refusal.
fn Collection.free_title(self, id: NoteId, wanted: Title) -> Title {
  claim every other: NoteId { other == id or not @holds_title(other, title_key(result)) }

  var title = copy wanted, number = 1
  while @notes.find(it => it.title, title_key(title)) is some((holder, _)) and holder != id {
    number += 1
    title = names.numbered(wanted, number)
  }

  title
}

// A title that a device was shown on a note still means that note, whatever has happened since,
// unless the device itself has given that title to one.
pub proof fn a_shown_title_keeps_its_meaning(
  shown: Collection,
  now: Collection,
  author: Author,
  key: TitleKey,
  id: NoteId,
) {
  require shown.has_namings_to(author.seen) and shown.holds_title(id, key)
  require now.namings_match_keys() and now.shares_namings_to(shown, author.seen)
  require not now.has_asked_since(author.stamp.device, key, author.seen)
  claim now.means(author, key, id)
}

// Then it means the last note that the device gave it to and has left it on, even if that note got
// a numbered title.
pub proof fn a_title_given_offline_means_that_note(
  now: Collection,
  author: Author,
  key: TitleKey,
  stamp: Stamp,
  id: NoteId,
) {
  require now.namings_match_keys() and now.was_asked_for(key, stamp, id)
  require stamp.device == author.stamp.device and stamp.revision > author.seen
  require now.released_at(stamp.device, id) <= stamp.revision
  require now.has_taken_back_after(author, key, stamp.revision)
  claim now.means(author, key, id)
}

// If it has left it on none of those, the title goes back to the note that still shows it.
pub proof fn a_borrowed_title_goes_back(
  shown: Collection,
  now: Collection,
  author: Author,
  key: TitleKey,
  id: NoteId,
) {
  require shown.has_namings_to(author.seen) and shown.holds_title(id, key)
  require now.namings_match_keys() and now.shares_namings_to(shown, author.seen)
  require now.held_title_at(author.seen, id, key)
  require now.released_at(author.stamp.device, id) <= author.seen
  require now.has_taken_back_after(author, key, author.seen)
  claim now.means(author, key, id)
}

pub proof fn an_edit_keeps_earlier_namings(
  before: Collection,
  after: Collection,
  was: Revision,
  now: Revision,
) {
  require was < now and after.extends_namings(before, now)
  claim after.shares_namings_to(before, was)
  claim if before.has_namings_to(was) { after.has_namings_to(now) }
}
