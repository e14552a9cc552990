// Compares stored texts by how they read, and not by how their links were typed.
import ./collection { Collection }
import ./paragraphs { Piece, Version }
import ./spelling { spell, spell_piece }

// Versions that read the same have no conflict to show.
pub fn distinct_versions(collection: Collection, versions: [Version]) -> List<Version> {
  if versions.size < 2 { return copy versions }
  var texts = Set<Text>(), distinct = List<Version>()
  for version in versions {
    if texts.add(spell(collection, version.content)) { distinct.push(version) }
  }

  distinct
}

// Whether two lists of versions read the same, whoever wrote them, and will go on doing so.
pub fn read_the_same(collection: Collection, these: [Version], those: [Version]) -> Bool {
  (left, right) = (readings(collection, these), readings(collection, those))
  pairs_match(left, right, (a, b) => contents_read_the_same(collection, a, b))
}

fn readings(collection: Collection, versions: [Version]) -> List<[Piece]> {
  var distinct = List<[Piece]>()
  for version in versions {
    is_repeat = distinct.any(other => contents_read_the_same(collection, other, version.content))
    if not is_repeat { distinct.push(version.content) }
  }

  distinct
}

fn contents_read_the_same(collection: Collection, these: [Piece], those: [Piece]) -> Bool {
  pairs_match(these, those, (a, b) => {
    if a == b { return true }

    // Words may be spelled like a link, but they won't follow it through a rename.
    if a is :words(_) or b is :words(_) { return false }
    spell_piece(collection, a) == spell_piece(collection, b)
  })
}

fn pairs_match<T>(these: [T], those: [T], matches: fn(T, T) -> Bool) -> Bool {
  these.size == those.size and every i in 0..these.size { matches(these[i], those[i]) }
}
