// Follows the renames that were made before spreads were pages. Such a rename could give a document
// a title like "Saga bls 2-3". Its scan has since become a page of Saga, and goes where that does.
import ./alphabet { gap }
import ./archive { Archive }
import ./documents
import ./history { Departure }
import ./records { Rename }

// `title` is the last that an early rename gave the document, and `last` is that rename's position.
// `book_title` is the book's present title, if it has been renamed since.
pub data Spread { title: Text, last: Size, book_title: Text?, departure: Departure? }

// Returns the renames whose documents may have become spreads, by their positions. Whether a scan
// did depends on its ending, since "Saga bls 2-3 p1" is still a page of "Saga bls 2-3".
pub fn spreads(archive: Archive) -> Map<Size, Spread> {
  renames = archive.catalog.renames
  early = renames[..records.early_count(renames)]
  var found = Map<Size, Spread>()
  if not early.any(rename => may_be_spread(archive, rename.title)) { return found }

  books = history.fates(early.map(rename => into_book(archive, rename)) + renames[early.size..])
  for at, fate in history.fates(early) {
    (title, book) = (early[fate.last].title, books[fate.last])
    if fate.departure is not none or not may_be_spread(archive, title) { continue }
    book_title: Text? = if book.last < early.size { none } else { renames[book.last].title }
    found[at] = Spread { title, last: fate.last, book_title, departure: book.departure }
  }

  found
}

// With bare page numbers, the second number of a spread was its page.
fn may_be_spread(archive: Archive, title: Str) -> Bool {
  documents.is_spread(if archive.catalog.page_numbers is :bare { "{title}-1" } else { title })
}

// Returns a merge into the book that the title names. It takes no title away, since no key is a
// gap.
fn into_book(archive: Archive, rename: Rename) -> Rename {
  Rename {
    from: [gap],
    to: archive.key(rename.title),
    title: "",
    is_merge: true,
    old_fingerprints: [],
  }
}

// Returns what its title is now.
pub fn Spread.present(self, archive: Archive) -> Text {
  book_title = @book_title else return @title
  "{book_title}{documents.ending(@title, archive.catalog.page_numbers)}"
}
