// Compares what the server sends with the model.
import /src/backlinks { Backlink }
import /src/helpers as do { Desk }
import /src/protocol { answer }
import /src/questions { PastQuestion, TrashedNote }
import /src/stamps { Device, Revision }
import ./model { Intent, Model }
import ./replica { Replica }
import ./screen { Screen }

// The replica has the notes, embeds and backlinks that were meant.
pub fn check_notes(model: Model, replica: Replica) {
  (notes, all_links) = (replica.notes.values(), model.all_links())
  expect notes.size == model.notes.count((_, note) => not note.is_gone)

  for note in notes {
    meant = model.note(note.note)
    expect not meant.is_gone and note.title == meant.title
    expect note.paragraphs.map(it => it.paragraph)
      == meant.paragraphs.filter(id => model.has_text(id))
    for paragraph in note.paragraphs {
      expect paragraph.versions.map(it => it.text)
        == model.shown_once(model.words_in(paragraph.paragraph)).map(word => model.text(word))
      for version in paragraph.versions {
        expect (version.shown else version.text)
          == replica.expand(version.text, [Text(paragraph.paragraph)])
      }
    }

    sources = notes.filter(it => it.note != note.note and all_links.has((it.note, note.note)))
    expect replica.backlinks.get(note.note)
      == sources
        .map(it => Backlink { note: it.note, title: it.title })
        .sorted_by(it => it.title.lower_ascii())
  }

  expect model.kept_words.all((_, paragraph) => replica.notes.has(model.home(paragraph)))
}

// Each title on a screen leads to the note that shows it. This is tried on a copy of the server.
pub fn check_titles(model: Model, take desk: Desk, device: Device, screen: Screen) {
  titles = screen.titles.values()
  text = titles.map(title => "[[{title}]]").join("")
  desk.submit(device, screen.replica.revision, do.create("trial", "Trial", [text]))

  holders = titles.filter_map(title => screen.holder(title))
  expect desk.read("trial")
    == "Trial: {holders.map(id => model.spell(Intent { target: :link(id) })).join("")}"
}

// Each note has its entries and its past at every one, and the trash has those that have gone.
pub fn check_history(model: Model, desk: Desk) {
  var trash = List<(Revision, TrashedNote)>()
  for note, entries in model.entries {
    expect desk.entries(note).reversed() == entries.map(entry => {
      "{entry.change.revision} device-{entry.change.device} {entry.change.action.name}"
    })

    for i, entry in entries {
      revision = entry.change.revision
      reply = answer(desk.state, :past(PastQuestion { note, revision }))
      expect (reply is :past(_)) == entry.snapshot.is_live
      :past(past) = reply else continue
      expect past.title == entry.snapshot.title and past.paragraphs == model.view(entry.snapshot)
      if entries.get(i + 1) is some(next) and entries[i + 1..].all(it => not it.snapshot.is_live) {
        merged_into = model.merged_into.get(note)
        trash.push(
          (next.change.revision, TrashedNote { note, title: past.title, revision, merged_into })
        )
      }
    }
  }

  expect questions.trash_view(desk.state).notes == trash.sorted_by(it => -it.0).map(it => it.1)
}
