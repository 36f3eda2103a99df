// Follows the renames that were made before spreads were pages. Such a rename could give a document
// a title like "Saga bls 2-3". Its scan has since become a page of Saga, and goes where that does.
import ./alphabet { Key }
import ./archive { Archive }
import ./documents
import ./history { Fate, Outcome }
import ./lookup
import ./records
import ./sight { Sight }

// Returns what has become of each document that had this title and is now a spread, by the position
// of the early rename that took the title away. `fates` are those of all the archive's renames.
pub fn spreads(
  archive: Archive,
  edit sight: Sight,
  title: Key,
  fates: [Fate],
) -> Map<Size, Outcome> {
  renames = archive.catalog.renames
  early = renames[..records.early_count(renames)]
  var found = Map<Size, Outcome>()
  if not early.any(rename => may_be_spread(archive, rename.title)) { return found }

  endings = history.first_endings(renames, early.size)
  for at, early_fate in history.fates(early) {
    if early[at].from != title { continue }
    early_title = early[early_fate.last].title
    if early_fate.departure is not none or not may_be_spread(archive, early_title) { continue }
    spread = follow_book(archive, early_title, endings, fates)

    // A title alone doesn't say whether its scans had pages of their own, as "Saga bls 2-3 p1" has.
    // Those aren't spreads, and kept the title. So the folders have to tell.
    is_spread = if fates[at].departure is not none {
      not lookup.folders_of_spread(archive, edit sight, spread.name).is_empty()
    } else {
      fates[at].last == early_fate.last
        and lookup.folders_of(archive, edit sight, archive.alphabet.key(early_title)).is_empty()
    }

    if is_spread { found[at] = spread }
  }

  found
}

// With bare page numbers, the second number of a spread was its page.
fn may_be_spread(archive: Archive, title: Str) -> Bool {
  documents.is_spread(if archive.catalog.page_numbers is :bare { "{title}-1" } else { title })
}

// Returns what has become of a spread that had this title when it became a page of its book.
// `endings` has the first rename since then that ended each title.
fn follow_book(archive: Archive, title: Str, endings: Map<Key, Size>, fates: [Fate]) -> Outcome {
  (renames, key) = (archive.catalog.renames, archive.key(title))
  at = endings.get(key) else return Outcome { name: title, departure: none }
  if renames[at].from != key { return Outcome { name: title, departure: :document } }
  book = fates[at].outcome(renames)
  Outcome { ..book, name: book.name + documents.ending(title, archive.catalog.page_numbers) }
}
