// Writes the protocol's lines for main.tests. They're spelled out from README.md, and not encoded
// from the server's own types, so that a change to those fails a test.
import json { Writer }

// ## What a device sends

pub fn hello(token: Str, seen: Int) -> Text {
  json.object().text("token", token).int("seen", seen).finish()
}

fn submission(number: Int, seen: Int, type: Str) -> Writer {
  json.object().int("number", number).int("seen", seen).text("type", type)
}

// Each paragraph is an id and a text.
pub fn create(
  number: Int,
  seen: Int,
  note: Str,
  title: Str,
  paragraphs: [(Str, Str)] = [],
) -> Text {
  line = submission(number, seen, "create").text("note", note).text("title", title)
  if paragraphs.is_empty() { return line.finish() }
  items = paragraphs.map(((id, text)) => {
    json.object().text("paragraph", id).text("text", text).finish()
  })

  line.raw_list("paragraphs", items).finish()
}

pub fn rename(number: Int, seen: Int, note: Str, title: Str) -> Text {
  submission(number, seen, "rename").text("note", note).text("title", title).finish()
}

pub fn split(number: Int, seen: Int, paragraphs: [Text], new_note: Str, title: Str) -> Text {
  line = submission(number, seen, "split").texts("paragraphs", paragraphs)
  line.text("new_note", new_note).text("title", title).finish()
}

pub fn merge(number: Int, seen: Int, note: Str, into: Str) -> Text {
  submission(number, seen, "merge").text("note", note).text("into", into).finish()
}

pub fn delete(number: Int, seen: Int, note: Str, paragraphs: [Text]) -> Text {
  submission(number, seen, "delete").text("note", note).texts("paragraphs", paragraphs).finish()
}

pub fn insert(number: Int, seen: Int, note: Str, paragraph: Str, text: Str) -> Text {
  line = submission(number, seen, "insert").text("note", note)
  line.text("paragraph", paragraph).text("text", text).finish()
}

pub fn rewrite(number: Int, seen: Int, paragraph: Str, text: Str) -> Text {
  submission(number, seen, "rewrite").text("paragraph", paragraph).text("text", text).finish()
}

pub fn revert(number: Int, seen: Int, note: Str, revision: Int) -> Text {
  submission(number, seen, "revert").text("note", note).int("revision", revision).finish()
}

pub fn ask_history(note: Str) -> Text { about("history", note).finish() }

pub fn ask_past(note: Str, revision: Int) -> Text {
  about("past", note).int("revision", revision).finish()
}

pub fn ask_trash() -> Text { message("trash").finish() }

// ## What the server sends

pub fn welcome(device: Str, next_number: Int) -> Text {
  message("welcome").text("device", device).int("next_number", next_number).finish()
}

pub fn saved(number: Int, revision: Int) -> Text {
  message("saved").int("number", number).int("revision", revision).finish()
}

pub fn refused(number: Int, reason: Str) -> Text {
  message("refused").int("number", number).text("reason", reason).finish()
}

pub fn note(id: Str, title: Str, paragraphs: [Text] = []) -> Text {
  about("note", id).text("title", title).raw_list("paragraphs", paragraphs).finish()
}

// An item for `note` or `past`, which has one version.
pub fn paragraph(id: Str, device: Str, text: Str, shown: Str? = none) -> Text {
  var version = json.object().text("device", device).text("text", text)
  if shown is some(filled_in) { version = version.text("shown", filled_in) }
  json.object().text("paragraph", id).raw_list("versions", [version.finish()]).finish()
}

pub fn merged(id: Str, into: Str) -> Text { about("gone", id).text("merged_into", into).finish() }

// Each backlink is a note's id and its title.
pub fn backlinks(id: Str, from: [(Str, Str)] = []) -> Text {
  items = from.map(((source, title)) => {
    json.object().text("note", source).text("title", title).finish()
  })

  about("backlinks", id).raw_list("from", items).finish()
}

pub fn synced(revision: Int) -> Text { message("synced").int("revision", revision).finish() }

pub fn whole_history(id: Str, entries: [Text]) -> Text {
  about("history", id).raw_list("entries", entries).bool("more", false).finish()
}

// An item for `whole_history`.
pub fn entry(revision: Int, device: Str, cause: Str, time: Int) -> Text {
  item = json.object().int("revision", revision).text("device", device)
  item.text("edit", cause).int("time", time).finish()
}

pub fn past(id: Str, revision: Int, title: Str, paragraphs: [Text]) -> Text {
  line = about("past", id).int("revision", revision)
  line.text("title", title).raw_list("paragraphs", paragraphs).finish()
}

pub fn empty_trash() -> Text { message("trash").raw_list("notes", []).finish() }

pub fn no_answer(id: Str, reason: Str) -> Text {
  about("no_answer", id).text("reason", reason).finish()
}

pub fn closing(reason: Str) -> Text { message("closing").text("reason", reason).finish() }

fn message(type: Str) -> Writer { json.object().text("type", type) }

fn about(type: Str, id: Str) -> Writer { message(type).text("note", id) }
