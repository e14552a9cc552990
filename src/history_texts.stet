// Keeps the versions that each edit replaced.
part of history

type ContentNumber = Int

data PastVersion { stamp: Stamp, content: ContentNumber }

// These are kept, in this order, as the versions that the paragraph had until `end`.
pub spec fn History.has_kept(self, id: ParagraphId, versions: [Version], end: Revision) -> Bool {
  @past_versions.row((id, end)) is some(kept)
    and kept.size == versions.size
    and every i, version in versions {
      kept[i].stamp == version.stamp and @contents.row(kept[i].content) == version.content
    }
}

// No text that had been kept is dropped or changed.
pub spec fn History.keeps_past_texts(self, before: History) -> Bool {
  keeps_contents = every number: ContentNumber {
    before.contents.row(number) is none or @contents.row(number) == before.contents.row(number)
  }

  keeps_contents and every key: (ParagraphId, Revision) {
    before.past_versions.row(key) is none
      or @past_versions.row(key) == before.past_versions.row(key)
  }
}

// No edit changed the paragraph's text between these revisions.
spec fn History.is_unchanged(self, id: ParagraphId, from: Revision, to: Revision) -> Bool {
  every at: Revision { not (from < at < to) or @past_versions.row((id, at)) is none }
}

fn History.versions_at(
  self,
  collection: Collection,
  revision: Revision,
  id: ParagraphId,
) -> List<Version> {
  // They're the ones that the next change replaced, or else the present ones.
  claim every end: Revision {
    if end > revision
        and @is_unchanged(id, revision, end)
        and @past_versions.row((id, end)) is not none {
      @has_kept(id, result, end)
    }
  }

  claim if every at: Revision { at <= revision or @past_versions.row((id, at)) is none } {
    result == collection.versions(id)
  }

  next_change = @past_versions.all().under(id).after((id, revision)).limit(1).to_list()
  prove every row in next_change {
    row.0.0 == id and row.0.1 > revision and @past_versions.row(row.0) == row.1
  }

  ((_, next), kept) = next_change.first() else return collection.paragraph(id).versions
  prove @is_unchanged(id, revision, next) and @past_versions.row((id, next)) == kept
  kept.map(past => {
    content = @contents.get(past.content) else panic("no such content")
    Version { stamp: past.stamp, content }
  })
}

fn History.keep_replaced_texts(
  edit self,
  before: Collection,
  after: Collection,
  ids: [ParagraphId],
  end: Revision,
) {
  claim @keeps_past_texts(old self)
  claim every id in ids { @records_text(before, after, id, end) }

  for id in ids {
    was = before.paragraphs.get(id) else continue
    if was.versions != after.paragraph(id).versions { @keep_versions(id, was.versions, end) }
  }
}

// If the edit changed a paragraph's versions, the ones that it had are kept.
pub spec fn History.records_text(
  self,
  before: Collection,
  after: Collection,
  id: ParagraphId,
  end: Revision,
) -> Bool {
  before.home(id) is none
    or after.versions(id) == before.versions(id)
    or @has_kept(id, before.versions(id), end)
}

fn History.keep_versions(edit self, id: ParagraphId, versions: [Version], end: Revision) {
  claim @has_kept(id, versions, end)
  claim @keeps_past_texts(old self)

  previous = @past_versions.all().under(id).reversed().limit(1).values().flat_map(row => row)
  var kept = List<PastVersion>()
  for done, version in versions {
    invariant kept.size == done and every i in 0..done {
      kept[i].stamp == versions[i].stamp and @contents.row(kept[i].content) == versions[i].content
    }

    content = @keep_content(version.content, previous)
    kept.push(PastVersion { stamp: version.stamp, content })
  }

  @past_versions.insert((id, end), kept)
}

// A text isn't kept again each time that it's sent unchanged, or the one that it conflicts with
// is rewritten.
fn History.keep_content(edit self, content: List<Piece>, previous: [PastVersion]) -> ContentNumber {
  claim @contents.row(result) == content
  claim @keeps_past_texts(old self)

  for past in previous {
    if @contents.read(past.content, kept => kept == content) == true { return past.content }
  }

  number = @contents.size()
  @contents.insert(number, content)
  number
}
