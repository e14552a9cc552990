// Draws a random edit that a device could make on its screen. Nothing here applies one.
import random { Rng }
import /src/edits { Create, Edit, Writing }
import /src/helpers as do
import /src/names { NoteId, ParagraphId, Title }
import ./model { Action, Model, Target }
import ./screen { Screen }
import ./texts { with_label }

// An edit, and how any text in it was typed.
pub data Drawn { change: Edit, typing: Typing = Typing {} }

// A new text may keep the links of one that the paragraph showed, and may add another.
pub data Typing { kept: Text? = none, added: NewLink? = none }

// `target` is none unless the link has an id. Where it has one, its title may be wrong.
pub data NewLink { text: Text, label: Text? = none, target: Target? = none }

// Returns none if the screen has nothing to make such an edit on.
pub fn draw(edit rng: Rng, model: Model, screen: Screen, action: Action) -> Drawn? {
  step = model.step
  match action {
    :create => create(edit rng, step, screen)
    :rename => Drawn { change: try rename(edit rng, step, screen) }
    :split => Drawn { change: try split(edit rng, step, screen) }
    :merge => Drawn { change: try merge(edit rng, screen) }
    :delete => Drawn { change: try delete(edit rng, screen) }
    :insert => insert(edit rng, step, screen)
    :rewrite => rewrite(edit rng, step, screen)
    :move => Drawn { change: try move(edit rng, screen) }
    :remove => Drawn { change: do.remove(try any_paragraph(edit rng, screen)) }
    :revert => Drawn { change: try revert(edit rng, model) }
  }
}

fn create(edit rng: Rng, step: Int, screen: Screen) -> Drawn? {
  (note, paragraph) = (NoteId("n{step}"), ParagraphId("p{step}"))
  title = try title_for(edit rng, step, screen, note)
  if rng.below(2) == 0 { return Drawn { change: do.create(note, title) } }

  var titles = copy screen.titles
  titles[note] = title
  typing = Typing { added: new_link(edit rng, step, titles, screen.homes.keys() + [paragraph]) }
  paragraphs: List<Writing> = [Writing { paragraph, text: typing.text(step) }]
  Drawn { change: :create(Create { note, title, paragraphs }), typing }
}

fn rename(edit rng: Rng, step: Int, screen: Screen) -> Edit? {
  note = try any_note(edit rng, screen)
  do.rename(note, try title_for(edit rng, step, screen, note))
}

fn split(edit rng: Rng, step: Int, screen: Screen) -> Edit? {
  (note, new_note) = (try any_note(edit rng, screen), NoteId("n{step}"))
  var moved = screen.paragraphs_in(note).filter(_ => rng.below(2) == 0)
  rng.shuffle(edit moved)
  do.split(moved, new_note, try title_for(edit rng, step, screen, new_note))
}

fn merge(edit rng: Rng, screen: Screen) -> Edit? {
  note = try any_note(edit rng, screen)
  do.merge(note, try rng.choice(screen.titles.keys().filter(other => other != note)))
}

fn delete(edit rng: Rng, screen: Screen) -> Edit? {
  note = try any_note(edit rng, screen)
  do.delete(note, screen.paragraphs_in(note))
}

fn insert(edit rng: Rng, step: Int, screen: Screen) -> Drawn? {
  (note, paragraph) = (try any_note(edit rng, screen), ParagraphId("p{step}"))
  neighbor = neighbor_for(edit rng, screen, [paragraph], note)
  added = new_link(edit rng, step, screen.titles, screen.homes.keys() + [paragraph])
  typing = Typing { added }
  Drawn { change: do.insert(note, neighbor, paragraph, typing.text(step)), typing }
}

fn rewrite(edit rng: Rng, step: Int, screen: Screen) -> Drawn? {
  paragraph = try any_paragraph(edit rng, screen)
  old_text = rng.choice(screen.texts.get(paragraph) else [])
  kept = if old_text is not none and rng.below(5) > 0 { old_text } else { none }
  typing = Typing { kept, added: new_link(edit rng, step, screen.titles, screen.homes.keys()) }
  Drawn { change: do.rewrite(paragraph, typing.text(step)), typing }
}

fn move(edit rng: Rng, screen: Screen) -> Edit? {
  var moved: List<ParagraphId> = [try any_paragraph(edit rng, screen)]
  if rng.below(2) == 0 { moved.push_unique(try any_paragraph(edit rng, screen)) }
  note = try any_note(edit rng, screen)
  do.move(moved, note, neighbor_for(edit rng, screen, moved, note))
}

// This favors the notes that have changed most, and may pick an entry that the server refuses.
fn revert(edit rng: Rng, model: Model) -> Edit? {
  weighted = model.entries.entry_list().flat_map(it => List.filled(it.value.size, it.key))
  note = try rng.choice(weighted)
  entries = try model.entries.get(note)
  do.revert(note, entries[rng.below(entries.size)].change.revision)
}

// ## The parts of an edit

fn any_note(edit rng: Rng, screen: Screen) -> NoteId? { rng.choice(screen.titles.keys()) }

fn any_paragraph(edit rng: Rng, screen: Screen) -> ParagraphId? { rng.choice(screen.homes.keys()) }

// This is none for the start of the note.
fn neighbor_for(edit rng: Rng, screen: Screen, ids: [ParagraphId], note: NoteId) -> ParagraphId? {
  if rng.below(3) == 0 { return none }
  rng.choice(screen.paragraphs_in(note).filter(other => not ids.has(other)))
}

// So few that devices keep reusing them.
const common_titles: List<Title> = [
  "A", "a", "B", "b", "C", "D", "A (2)", "a (2)", "A|B", "a|b", "A | B", "New 3 | B",
]

// New titles keep coming into use, so that there are always some that no note has had.
fn title_pool(step: Int) -> List<Title> {
  fresh = ["New {step / 15}", "NEW {step / 15}", "new {step / 15 + 1}"]
  common_titles + fresh.filter_map(title => Title.of(title))
}

// Now and then, the screen has that title for another note too.
fn title_for(edit rng: Rng, step: Int, screen: Screen, id: NoteId) -> Title? {
  may_clash = rng.below(2) == 0
  rng.choice(title_pool(step).filter(title => may_clash or (screen.holder(title) else id) == id))
}

fn Typing.text(self, step: Int) -> Text {
  var text = "w{step}"
  if @kept is some(kept) { text.add(kept.trim_prefix(kept.cut(';').0)) }
  if @added is some(link) { text.add(";{link.text}") }
  text
}

// The first three can make another title when they follow "A".
const labels: List<Text> = ["B", "b", "B (2)", " B", " mÿ  Words ", "B #p1"]

// The notes and paragraphs to choose from include any that the edit itself adds.
fn new_link(
  edit rng: Rng,
  step: Int,
  titles: Map<NoteId, Title>,
  paragraphs: [ParagraphId],
) -> NewLink? {
  (text, target) = try unlabeled_link(edit rng, step, titles, paragraphs)
  label = if rng.below(2) == 0 { rng.choice(labels) } else { none }
  NewLink { text: with_label(text, label), label, target }
}

fn unlabeled_link(
  edit rng: Rng,
  step: Int,
  titles: Map<NoteId, Title>,
  paragraphs: [ParagraphId],
) -> (Text, Target?)? {
  // This may be a title that has been given up, or one that no note has had.
  if rng.below(4) == 0 { return ("[[{try rng.choice(title_pool(step))}]]", none) }

  any_title = if rng.below(3) == 0 { "" } else { Text(try rng.choice(title_pool(step))) }
  (note, paragraph) = (try rng.choice(titles.keys()), rng.choice(paragraphs))
  title = try titles.get(note)
  match rng.below(7) {
    0 | 1 => ("![[{any_title}#{Str(try paragraph)}]]", :embed(try paragraph))
    2 => ("[[{any_title}#{Str(try paragraph)}]]", :passage(try paragraph))
    3 => ("[[{any_title}#note:{Str(note)}]]", :link(note))
    4 => ("[[{title.lower_ascii()}]]", none)
    else => ("[[{title}]]", none)
  }
}
