// Takes paragraphs from one place to another, and records where their device meant them to go.
// whereabouts.stet has the rules that read that record.
part of collection

// Takes each paragraph from whichever note it's now in, with any text that a deletion took from it
// without the author's knowledge.
pub fn Collection.move_paragraphs(edit self, author: Author, ids: [ParagraphId], place: Place) {
  @record_carry(author, ids, place.note())
  @transfer(author, ids, place)
}

// A move with no carry. A merge needs none, since its note leads to where the paragraphs went.
fn Collection.transfer(edit self, author: Author, ids: [ParagraphId], place: Place) {
  claim @records_headings(old self, author.stamp.revision)
  claim @extends_namings(old self, author.stamp.revision)
  claim if succeeds and (old self).is_sound_but_for(ids) and not place.is_in_placeholder() {
    @is_sound()
  }

  claim @merges_only(old self, none)
  claim @drops_no_version(old self)
  claim if succeeds { @brings_back(old self, author, ids) }
  claim if succeeds { @carries_only(old self, ids) }

  note = @relocate(ids, place)
  @bring_all_back(author, ids, note)
  if ids.any(id => not @is_removed(id)) { @revive(author, note) }
}

// Puts paragraphs at the start of a note in this order. Unlike a move, this brings no text back.
pub fn Collection.arrange(edit self, author: Author, id: NoteId, order: [ParagraphId]) {
  proved require @status(id) is some(:live)
  claim every now: Revision { @records_headings(old self, now) }
  claim @has_same_titles(old self)
  claim @has_same_statuses(old self)
  claim @has_same_texts(old self)
  claim @stays_sound(old self)
  claim every each: ParagraphId {
    if order.has(each) { @home(each) == id } else { @home(each) == (old self).home(each) }
  }

  @record_carry(author, order.filter(paragraph => @home_of(paragraph) != id), id)
  _ = @relocate(order, :start_of(id)) catch _ { panic("an order has each paragraph once") }
}

// Takes paragraphs off their notes' lists and puts them in a place, whose note it returns.
fn Collection.relocate(edit self, ids: [ParagraphId], place: Place) -> NoteId {
  claim every now: Revision { @records_headings(old self, now) }
  claim @has_same_titles(old self)
  claim @has_same_statuses(old self)
  claim @has_same_texts(old self)
  claim if succeeds and (old self).lists_are_exact() { @lists_are_exact() }
  claim if succeeds {
    every id: ParagraphId {
      ids.count_of(id) <= 1
        and if ids.has(id) { @home(id) == result } else { @home(id) == (old self).home(id) }
    }
  }

  claim if succeeds and place is :start_of(note) and @status(note) is some(:live) { result == note }
  claim if succeeds and (old self).is_sound_but_for(ids) and not place.is_in_placeholder() {
    @status(result) is some(:live | :deleted) and @is_sound_but_for(ids)
  }

  moved = Set.of(ids)
  if moved.size < ids.size or (place is :after(neighbor, _) and moved.has(neighbor)) {
    fail Refusal.repeated_paragraph
  }

  prove every id: ParagraphId {
    ids.count_of(id) == if moved.has(id) { 1 } else { 0 }
  }

  sources = Set.of(ids.map(id => @home_of(id) else panic("no such paragraph")))
  prove every id in ids { @home(id) is some(source) and sources.has(source) }
  @unlist(moved, sources)
  note = @list_at(ids, place)
  @set_homes(ids.filter(id => @home_of(id) != note), note)
  prove every id: ParagraphId {
    if moved.has(id) { @home(id) == note } else { @home(id) == (old self).home(id) }
  }

  note
}

fn Collection.unlist(edit self, ids: Set<ParagraphId>, sources: Set<NoteId>) {
  claim every now: Revision { @records_headings(old self, now) }
  claim @has_same_titles(old self)
  claim @has_same_statuses(old self)
  claim every note: NoteId {
    every id: ParagraphId {
      @times_listed(note, id)
        == if sources.has(note) and ids.has(id) { 0 } else { (old self).times_listed(note, id) }
    }
  }

  for source in sources {
    @update_note(source, note => note.paragraphs.retain(id => not ids.has(id)))
  }
}

fn Collection.set_homes(edit self, ids: [ParagraphId], note: NoteId) {
  claim @has_same_texts(old self)
  claim every id: ParagraphId {
    if ids.has(id) { @home(id) == note } else { @home(id) == (old self).home(id) }
  }

  for id in ids { @update_paragraph(id, paragraph => paragraph.note = note) }
}

// ## Carries

// `from` is the note that had the paragraph. `to` is the one that the device meant, even if the
// paragraph followed its neighbor to another.
pub data Carry { device: Device, from: NoteId, to: NoteId }

fn Collection.record_carry(edit self, author: Author, ids: [ParagraphId], to: NoteId) {
  for id in ids {
    carry = Carry { device: author.stamp.device, from: @home_of(id) else to, to }
    @carries.put((id, author.stamp.revision), carry)
  }
}

pub fn Collection.last_carry(self, id: ParagraphId) -> (Stamp, Carry)? {
  ((_, revision), carry) = try @carries.all().under(id).reversed().limit(1).to_list().first()
  (Stamp { device: carry.device, revision }, carry)
}

// The oldest is first.
pub fn Collection.carries_since(self, revision: Revision, id: ParagraphId) -> List<Carry> {
  @carries.all().under(id).after((id, revision)).values()
}
