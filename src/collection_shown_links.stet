// Works out which links a device was showing in a paragraph. A device doesn't rewrite links itself,
// so after it has given a title to another note while offline, its older links still bear that
// title, and mustn't switch when it sends their paragraph again.
part of collection

// The links in what one edit wrote in a paragraph, which are kept once that's replaced or removed.
data VersionLinks { stamp: Stamp, links: List<Link>, absences: List<Absence> = [] }

// A link as a device shows it.
pub data ShownLink { title: TitleKey, label: Label?, note: NoteId }

// The links in a device's copy of a paragraph. That copy is a draft if the device has written it
// since it last heard from the server.
pub data ShownLinks { links: List<ShownLink> = [], is_draft: Bool = false }

pub fn ShownLinks.notes_by_title(self) -> Map<TitleKey, NoteId> {
  claim every link in @links { result.has(link.title) }
  claim every title, note in result {
    any link in @links { link.title == title and link.note == note }
  }

  Map.of(@links, link => (link.title, link.note))
}

// A draft has the titles that were typed, and any other copy has those that the server sent. A link
// is left out if only its id says which note it means.
pub fn Collection.links_shown_to(self, author: Author, id: ParagraphId) -> ShownLinks {
  spec versions = @versions_known_to(author, id)

  // A title only stands for a note that the author knew this paragraph to link to.
  claim every shown in result.links {
    any version in versions {
      any link in version.links { link.note == shown.note }
    }
  }

  // Unless it has rewritten the paragraph since, each link has the title that it was sent.
  claim if every version in versions { version.stamp.revision <= author.seen } {
    every version in versions {
      every link in version.links { @is_found_by_title(result.links, author.seen, link) }
    }
  }

  // If it has, each link in its last text has the title that it typed.
  claim every draft in versions {
    if draft.stamp.revision > author.seen and every other in versions {
      other == draft or other.stamp.revision < draft.stamp.revision
    } {
      are_as_typed(result.links, draft.links)
    }
  }

  known = @versions_known_to(author, id)
  latest = known.max_by(version => version.stamp.revision) else return ShownLinks {}
  if latest.stamp.revision > author.seen {
    return ShownLinks { links: as_typed(latest.links), is_draft: true }
  }

  ShownLinks { links: @as_sent(author.seen, known.flat_map(version => version.links)) }
}

fn as_typed(links: [Link]) -> List<ShownLink> {
  claim are_as_typed(result, links)

  links.filter_map(link => ShownLink { title: try link.typed, label: link.label, note: link.note })
}

// Each title that was typed is shown, and only on a note that it was typed for.
spec fn are_as_typed(shown: [ShownLink], links: [Link]) -> Bool {
  has_each = every link in links {
    link.typed is none or any each in shown { link.typed == each.title }
  }

  has_each and every each in shown {
    any link in links { link.typed == each.title and link.note == each.note }
  }
}

fn Collection.as_sent(self, revision: Revision, links: [Link]) -> List<ShownLink> {
  claim every link in links { @is_found_by_title(result, revision, link) }
  claim every shown in result {
    any link in links { link.note == shown.note }
  }

  var sent = List<ShownLink>()
  for link in links {
    invariant every shown in sent { @title_at(revision, shown.note) == shown.title }

    title = @title_at(revision, link.note) else continue
    sent.push(ShownLink { title, label: link.label, note: link.note })
  }

  sent
}

// The title that the link had then is shown, and only on notes that had it.
spec fn Collection.is_found_by_title(
  self,
  shown: [ShownLink],
  revision: Revision,
  link: Link,
) -> Bool {
  key = @title_at(revision, link.note) else return true
  is_shown = any each in shown { each.title == key }
  is_shown and every each in shown { each.title != key or @title_at(revision, each.note) == key }
}

// Returns the versions that the author has had, and hasn't heard the server replace. It looks no
// further back than the last that the author wrote offline, which took the place of all the others.
fn Collection.versions_known_to(self, author: Author, id: ParagraphId) -> List<VersionLinks> {
  // That it finds the right replaced versions is only tested.
  claim every version in result { author.knows(version.stamp) }
  claim every version in @versions(id) {
    if author.knows(version.stamp) { result.has(links_of(version.stamp, @versions(id))) }
  }

  versions = @paragraph(id).versions
  present = versions.map(version => links_of(version.stamp, versions))
  var known = present.filter(version => author.knows(version.stamp))
  for row in @past_links.all().under(id).after((id, author.seen)).reversed() {
    if known.any(version => version.stamp.revision > author.seen) { break }
    replaced = row.value()
    if author.knows(replaced.stamp) { known.push(replaced) }
  }

  known
}

fn links_of(stamp: Stamp, versions: [Version]) -> VersionLinks {
  claim result.stamp == stamp
  claim every link: Link {
    result.links.has(link)
      == any version in versions { version.stamp == stamp and version.content.has(:link(link)) }
  }

  links = versions.flat_map(version => if version.stamp == stamp {
    links_in(version.content)
  } else {
    []
  })

  absences = versions.first_where(version => version.stamp == stamp)?.absences else []
  VersionLinks { stamp, links, absences }
}

fn links_in(content: [Piece]) -> List<Link> {
  claim every link: Link { result.has(link) == content.has(:link(link)) }

  content.filter_map(piece => if piece is :link(link) { link } else { none })
}

// Call this before the author replaces or removes the versions that it knows.
fn Collection.keep_past_links(edit self, author: Author, id: ParagraphId) {
  claim @records_links(old self, author.stamp.revision)
  claim every version in @versions(id) {
    if version.is_known_to(author) { @has_past_links(id, version, author.stamp.revision) }
  }

  known = @paragraph(id).versions.filter(version => version.is_known_to(author))
  for done, version in known {
    invariant every earlier in known[..done] {
      every other in known {
        if other.stamp == earlier.stamp { @has_past_links(id, other, author.stamp.revision) }
      }
    }

    if known[..done].any(earlier => earlier.stamp == version.stamp) { continue }
    past = links_of(version.stamp, known)

    // Most edits replace a device's own plain text, and no later edit needs to know about that.
    if past.links.is_empty() and past.stamp.device == author.stamp.device { continue }
    @past_links.insert((id, author.stamp.revision, past.stamp.revision), past)
  }
}
