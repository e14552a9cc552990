// What a device has been sent.
import /src/backlinks { Backlink }
import /src/names { NoteId }
import /src/protocol { send_updates }
import /src/stamps { Revision }
import /src/state { State }
import /src/views { NoteView, VersionView }
import ./texts { embedded_id }

pub data Replica {
  notes: Map<NoteId, NoteView> = Map(),
  backlinks: Map<NoteId, List<Backlink>> = Map(),
  revision: Revision = 0,
}

pub fn Replica.catch_up(edit self, state: State) {
  seen = @revision
  send_updates(state, seen, message => match message {
    :note(view) => @notes[view.note] = view
    :backlinks(list) => @backlinks[list.note] = list.from
    :gone(gone) => {
      _ = @notes.swap_remove(gone.note)
      _ = @backlinks.swap_remove(gone.note)
    }
    :synced(synced) => @revision = synced.revision
    else => panic("that isn't an update")
  })
}

fn Replica.versions(self, id: Str) -> List<VersionView> {
  for _, note in @notes {
    if note.paragraphs.first_where(it => Str(it.paragraph) == id) is some(found) {
      return found.versions
    }
  }

  []
}

pub fn Replica.expand(self, text: Str, open: List<Text>) -> Text {
  parts = text.split(';').map(part => {
    id = embedded_id(part) else return Text(part)
    if open.any(it => it == id) { return "[circular embed]" }
    texts = @versions(id).map(version => @expand(version.text, open + [Text(id)]))
    if texts.is_empty() { return "[removed paragraph]" }
    if texts.size == 1 { texts[0] } else { "[conflict: {texts.join(" | ")}]" }
  })

  parts.join(";")
}
