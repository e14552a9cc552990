// Tests the whole program against a model. Three devices edit at random, and seldom sync. The model
// records what each of them meant, and after every edit, the server has to agree.
import random { Rng }
import /src/edits { Create, Edit, Writing }
import /src/helpers as do { Desk }
import /src/names { NoteId, ParagraphId, Title }
import /src/refusal { Refusal }
import /src/stamps { Device, Revision }
import /src/views
import ./checks
import ./meanings
import ./model {
  Action, Arrival, Carry, Change, DeletedWord, Deletion, Glossary, Intent, Model, Placeholder,
  Snapshot, Target, UnpromptedSupply,
}
import ./replica { Replica }
import ./screen { Screen }
import ./texts { inside, links_in, with_label, without_label, word_of }

// Puts paragraphs after their neighbor, wherever that is, or else at the start of the note.
fn Model.put(
  edit self,
  screen: Screen,
  ids: List<ParagraphId>,
  note: NoteId,
  neighbor: ParagraphId?,
) {
  home = if neighbor is some(other) { @home(other) } else { @follow(note) }
  for paragraph in ids {
    if @notes.any((id, other) => id != home and other.paragraphs.has(paragraph)) {
      if edit @carries.get(paragraph) is some(carry) { carry.has_left = true }
      @arrivals.push(Arrival {
        paragraph,
        note: home,
        entry_count: @entries.get(home)?.size else 0,
      })
    }
  }

  for id in @notes.keys() { @note(id).paragraphs.retain(it => not ids.has(it)) }

  others = @note(home).paragraphs
  index = if others.find_where(it => it == neighbor) is some(at) { at + 1 } else { 0 }
  @note(home).paragraphs = others[..index] + ids + others[index..]
  for word, deleted in copy @deleted_words {
    if not ids.has(deleted.paragraph) { continue }
    if deleted.deletions.any(it => it.note == home or screen.knows(it)) { continue }
    @kept_words[word] = deleted.paragraph
    @brought_back.add((word, deleted.deletions[0].step))
    @deleted_words.swap_remove(word)
  }

  if ids.any(id => @has_text(id)) { @revive(home) }
}

fn Model.merge(edit self, screen: Screen, source: NoteId, into: NoteId) {
  target = @follow(into)
  if source == target or @merged_into.has(source) { return }

  was = copy @note(source)
  @merged_into[source] = target
  @note(source).is_gone = true
  if not was.is_gone { @revive(target) }
  @put(screen, was.paragraphs, target, @note(target).paragraphs.last())
}

// So few that devices keep reusing them.
const common_titles: List<Title> = [
  "A", "a", "B", "b", "C", "D", "A (2)", "a (2)", "A|B", "a|b", "A | B", "New 3 | B",
]

// The first three can make another title when they follow "A".
const labels: List<Text> = ["B", "b", "B (2)", " B", " mÿ  Words ", "B #p1"]

type Run { rng: Rng, model: Model = Model {}, refusal: Refusal? = none }

fn Run.pick<T: Copy + Owned>(edit self, items: [T]) -> T? { @rng.choice(items) }

// New titles keep coming into use, so that there are always some that no note has had.
fn Run.title_pool(self) -> List<Title> {
  fresh = ["New {@model.step / 15}", "NEW {@model.step / 15}", "new {@model.step / 15 + 1}"]
  common_titles + fresh.filter_map(title => Title.of(title))
}

// Writes a new text for a paragraph, which keeps the links of the old one and may add another.
fn Run.write(edit self, edit screen: Screen, id: ParagraphId) -> Text {
  old_texts = copy screen.texts.get(id) else []
  word = "w{@model.step}"
  var text = copy word, intents = List<Intent>()
  if @pick(old_texts) is some(kept) and @rng.below(5) > 0 {
    text.add(kept.trim_prefix(kept.cut(';').0))
    intents = @model.intents_of(kept)
    for i, link in links_in(kept) {
      if inside(link).cut_text("#missing:").1 is some(rest) {
        intents[i].target = :link(NoteId(rest.cut('|').0))
      }
    }
  }

  if @new_link(screen) is some((unlabeled, by_id)) {
    label = if @rng.below(2) == 0 { @pick(labels) } else { none }
    link = with_label(unlabeled, label)
    text.add(";{link}")
    intents.push(match by_id {
      some(target) => Intent { target, label }
      none => meanings.intent_by_title(edit @model, edit screen, id, old_texts, link)
    })
  }

  @model.drop_words(screen.replaced_words(@model, id))
  @model.add_word(word, id, screen.device)
  @model.revive(@model.home(id))
  meanings.set_intents(edit @model, edit screen, word, intents)
  screen.texts[id] = [text]
  screen.words[id] = [word]
  screen.past_texts[word] = text
  text
}

// Returns a link, with its target if it has an id. Where it does, its title may be wrong.
fn Run.new_link(edit self, screen: Screen) -> (Text, Target?)? {
  // This may be a title that has been given up, or one that no note has had.
  if @rng.below(4) == 0 { return ("[[{try @pick(@title_pool())}]]", none) }

  any_title = if @rng.below(3) == 0 { "" } else { Text(try @pick(@title_pool())) }
  (note, paragraph) = (try @pick(screen.titles.keys()), @pick(screen.homes.keys()))
  title = screen.title(note)
  match @rng.below(7) {
    0 | 1 => ("![[{any_title}#{Str(try paragraph)}]]", :embed(try paragraph))
    2 => ("[[{any_title}#{Str(try paragraph)}]]", :passage(try paragraph))
    3 => ("[[{any_title}#note:{Str(note)}]]", :link(note))
    4 => ("[[{title.lower_ascii()}]]", none)
    else => ("[[{title}]]", none)
  }
}

// Shows a note under a title. Now and then, the screen has that title for another note too.
fn Run.retitle(edit self, edit screen: Screen, id: NoteId) -> Title? {
  may_clash = @rng.below(2) == 0
  title =
    try @pick(@title_pool().filter(title => may_clash or (screen.holder(title) else id) == id))
  meanings.show_title(edit @model, edit screen, id, title)
  title
}

// Puts paragraphs in a note, at the start or after a neighbor, and returns that neighbor.
fn Run.place(edit self, edit screen: Screen, ids: List<ParagraphId>, note: NoteId) -> ParagraphId? {
  others = screen.paragraphs_in(note).filter(other => not ids.has(other))
  neighbor = if @rng.below(3) == 0 { none } else { @pick(others) }
  parting = ids.filter(
    id => neighbor is some(other) and @model.parts_from_neighbor(screen, id, note, other)
  )
  for id in ids { @carry(edit screen, id, note) }
  @model.put(screen, ids.filter(id => not parting.has(id)), note, neighbor)
  last = @model.note(@model.follow(note)).paragraphs.last_where(id => not parting.has(id))
  @model.put(screen, parting, note, last)
  neighbor
}

// Whether the neighbor has gone into a note that the device is taking this paragraph out of.
fn Model.parts_from_neighbor(
  self,
  screen: Screen,
  id: ParagraphId,
  note: NoteId,
  neighbor: ParagraphId,
) -> Bool {
  (there, named) = (@home(neighbor), @follow(note))
  if there == named or not screen.homes.has(id) { return false }
  shown_in = screen.homes_since_sync.filter(it => it.0 == id).map(it => @follow(it.1))
  shown_in.has(there) or (@home(id) == there and not shown_in.has(named))
}

fn Run.carry(edit self, edit screen: Screen, id: ParagraphId, note: NoteId) {
  screen.homes[id] = note
  screen.homes_since_sync.push((id, note))
  @model.carries[id] = Carry { note, step: @model.step, device: screen.device }
}

// Whether the paragraph came into this note against the wish of an edit that the device hadn't
// seen.
fn Model.has_strayed(self, screen: Screen, id: ParagraphId, note: NoteId) -> Bool {
  carry = @carries.get(id) else return false
  is_unseen = carry.step >= screen.synced_at and carry.device != screen.device
  is_unseen and carry.has_left and @follow(carry.note) != note
}

fn Run.revert_refusal(self, screen: Screen, id: NoteId, past: Snapshot) -> Refusal? {
  if @model.merged_into.has(id) { return :merged }
  if not past.is_live { return :unknown_past }
  changes = (@model.entries.get(id) else []).map(entry => entry.change)
  words = @model.snapshot(id).paragraphs.flat_map(it => it.1)
  is_behind = changes.any(it => it.step >= screen.synced_at and it.device != screen.device)
  if is_behind or not words.all(word => screen.has_seen(@model, word)) {
    :unseen_change
  } else {
    none
  }
}

fn Run.put_back(edit self, edit screen: Screen, id: ParagraphId, words: [Text]) {
  if @model.reading(@model.words_in(id)) != @model.reading(words) {
    @model.drop_words(screen.seen_words(@model, id))
    for word in words {
      again = "{word_of(word)}@{@model.writers.size}"
      @model.add_word(again, id, screen.device)
      meanings.set_intents(edit @model, edit screen, again, @model.intents_of(word))
      if screen.past_texts.get(word) is some(text) { screen.past_texts[again] = text }
    }
  }

  screen.texts[id] = @model.shown_once(words).filter_map(word => screen.past_texts.get(word))
  screen.words[id] = screen.seen_words(@model, id)
}

fn Run.revert(edit self, edit screen: Screen, id: NoteId, entry_index: Int, past: Snapshot) {
  listed = copy @model.note(id).paragraphs
  meanings.show_title(
    edit @model,
    edit screen,
    id,
    Title.of(past.title) else panic("that isn't a title"),
  )
  @model.give_title(id, past.title)

  var order = List<ParagraphId>()
  for (paragraph, words) in past.paragraphs {
    if @model.has_text(paragraph) and @model.home(paragraph) != id { continue }
    is_unseen_in_trash = not @model.has_text(paragraph) and @model.deleted_words.any((_, word) => {
      word.paragraph == paragraph
        and word.deletions.all(it => it.note != id and not screen.knows(it))
    })

    if is_unseen_in_trash { continue }
    if @model.home(paragraph) != id { @carry(edit screen, paragraph, id) }
    screen.homes[paragraph] = id
    @model.note(@model.home(paragraph)).paragraphs.retain(it => it != paragraph)
    @put_back(edit screen, paragraph, words)
    order.push(paragraph)
  }

  deletion = Deletion { note: id, step: @model.step, device: screen.device }
  screen.own_deletions.push(deletion)
  arrivals = @model.arrivals.filter(it => it.note == id and it.entry_count > entry_index)
  for paragraph in listed {
    if order.has(paragraph) or not @model.has_text(paragraph) { continue }
    if arrivals.any(it => it.paragraph == paragraph) {
      order.push(paragraph)
    } else {
      @model.delete_words(screen.seen_words(@model, paragraph), deletion)
      if screen.texts.has(paragraph) { screen.forget(paragraph) }
    }
  }

  for i, paragraph in listed {
    if order.has(paragraph) { continue }
    order.insert(
      if i > 0 and order.find(listed[i - 1]) is some(at) { at + 1 } else { 0 },
      paragraph,
    )
  }

  @model.note(id).paragraphs = order
}

// Makes an edit on the screen and in the model, unless the screen has nothing to make it on.
fn Run.act(edit self, edit screen: Screen, action: Action) -> Edit? {
  (new_note, new_paragraph) = (NoteId("n{@model.step}"), ParagraphId("p{@model.step}"))
  (note, paragraph) = (@pick(screen.titles.keys()), @pick(screen.homes.keys()))
  match action {
    :create => {
      title = try @retitle(edit screen, new_note)
      @model.give_title(new_note, title)
      if @rng.below(2) == 0 { return do.create(new_note, title) }

      _ = @place(edit screen, [new_paragraph], new_note)
      writing = Writing { paragraph: new_paragraph, text: @write(edit screen, new_paragraph) }
      Edit.create(Create { note: new_note, title, paragraphs: [writing] })
    }
    :rename => {
      id = try note
      title = try @retitle(edit screen, id)
      @model.rename(id, title)
      do.rename(id, title)
    }
    :split => {
      var moved = screen.paragraphs_in(try note).filter(_ => @rng.below(2) == 0)
      @rng.shuffle(edit moved)
      title = try @retitle(edit screen, new_note)
      @model.give_title(new_note, title)
      _ = @place(edit screen, moved, new_note)
      do.split(moved, new_note, title)
    }
    :merge => {
      id = try note
      into = try @pick(screen.titles.keys().filter(other => other != id))
      for moved in screen.paragraphs_in(id) { screen.homes[moved] = into }
      _ = screen.titles.swap_remove(id)
      @model.merge(screen, id, into)
      do.merge(id, into)
    }
    :delete => {
      id = try note
      listed = screen.paragraphs_in(id)
      deletion = Deletion { note: id, step: @model.step, device: screen.device }
      for each_id in listed {
        if @model.home(each_id) == id and not @model.has_strayed(screen, each_id, id) {
          @model.delete_words(screen.replaced_words(@model, each_id), deletion)
        }

        screen.forget(each_id)
      }

      screen.own_deletions.push(deletion)
      _ = screen.titles.swap_remove(id)
      @model.delete_if_empty(id)
      do.delete(id, listed)
    }
    :insert => {
      id = try note
      neighbor = @place(edit screen, [new_paragraph], id)
      do.insert(id, neighbor, new_paragraph, @write(edit screen, new_paragraph))
    }
    :rewrite => do.rewrite(try paragraph, @write(edit screen, try paragraph))
    :move => {
      var moved: List<ParagraphId> = [try paragraph]
      if @rng.below(2) == 0 { moved.push_unique(try @pick(screen.homes.keys())) }
      do.move(moved, try note, @place(edit screen, moved, try note))
    }
    :remove => {
      @model.drop_words(screen.replaced_words(@model, try paragraph))
      screen.forget(try paragraph)
      do.remove(try paragraph)
    }
    :revert => {
      // This favors the notes that have changed most.
      id = try @pick(@model.entries.entry_list().flat_map(it => List.filled(it.value.size, it.key)))
      entries = copy try @model.entries.get(id)
      index = @rng.below(entries.size)
      @refusal = @revert_refusal(screen, id, entries[index].snapshot)
      if @refusal is none { @revert(edit screen, id, index, entries[index].snapshot) }
      do.revert(id, entries[index].change.revision)
    }
  }
}

fn check_random_run(seed: u64, steps: Int, favorites: [Action]) {
  var run = Run { rng: random.new(seed) }, desk = Desk.new(), watcher = Replica {}
  var screens = List.filled_by(3, device => Screen { device })
  actions = Action.all[..] + favorites
  for step in 0..steps {
    run.model.step = step
    device = run.rng.below(3)
    name = Device("device-{device}")
    edit screen = screens[device]
    if step % 25 == 0 { desk.restart() }
    expect desk.state.admit(name, screen.replica.revision)
    if run.rng.below([1, 5, 12][device]) == 0 {
      screen.sync(desk.state, run.model, step)
      expect screen.replica == watcher
    }

    action = actions[run.rng.below(actions.size)]
    change = run.act(edit screen, action) else continue
    if run.refusal.take() is some(expected) {
      desk.submit(name, screen.replica.revision, change) catch reason {
        expect reason == expected
        continue
      }

      panic("that should have been refused")
    }

    desk.submit(name, screen.replica.revision, change)
    run.model.record(Change { step, revision: desk.state.revision, device, action })

    // The watcher is only sent what changed, so this also finds an update that's left out.
    watcher.catch_up(desk.state)
    checks.check_notes(run.model, watcher)
    checks.check_titles(run.model, copy desk, name, screen)
    for id, view in watcher.notes { expect view == views.note_view(desk.state.collection, id) }
    if step % 40 == 20 { checks.check_history(run.model, desk) }
  }

  checks.check_history(run.model, desk)
}

test "links, texts, embeds, backlinks and history are what their authors meant" (seed: u64) {
  set_time_limit(120s)
  check_random_run(seed, 130, [:create, :rename, :insert, :insert, :rewrite, :rewrite, :rewrite])
}

test "links, texts and history are what their authors meant when notes keep being put back" (
  seed: u64,
) {
  set_time_limit(120s)
  check_random_run(seed, 130, List.filled(6, Action.revert) + [:insert, :move, :rewrite, :rewrite])
}
