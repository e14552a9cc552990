// Keeps the versions that each edit replaced.
part of history

type ContentNumber = Int

data PastVersion { stamp: Stamp, content: ContentNumber }

fn History.versions_at(
  self,
  collection: Collection,
  revision: Revision,
  id: ParagraphId,
) -> List<Version> {
  next_change = @past_versions.all().under(id).after((id, revision)).first()
    else return collection.paragraph(id).versions
  next_change.value().map(past => {
    Version {
      stamp: past.stamp,
      content: @contents.get(past.content) else panic("no such content"),
    }
  })
}

fn History.keep_versions(edit self, id: ParagraphId, versions: [Version], end: Revision) {
  previous = @past_versions.all().under(id).reversed().limit(1).values().flat_map(row => row)
  kept = versions.map(version => {
    PastVersion { stamp: version.stamp, content: @keep_content(version.content, previous) }
  })

  @past_versions.insert((id, end), kept)
}

// A text isn't kept again each time that it's sent unchanged, or the one that it conflicts with
// is rewritten.
fn History.keep_content(edit self, content: List<Piece>, previous: [PastVersion]) -> ContentNumber {
  for past in previous {
    if @contents.read(past.content, kept => kept == content) == true { return past.content }
  }

  number = @contents.size()
  @contents.insert(number, content)
  number
}
