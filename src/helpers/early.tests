// Archives as they were filed before spreads were pages, when each was a document of its own.
import random { Rng }
import ../balance { balanced }
import ../catalog { Catalog }
import ../documents { PageNumbers }
import ../labels
import ../layout { Layout }
import ../scans { documents_of }
import ./samples { empty_catalog, icelandic }
import ./scenes { put, write_catalog }
import ./visitor { Holdings }

// `book` is its document's title today, and `filed_as` the one that it was filed under.
pub data EarlyScan { book: Text, ending: Text, filed_as: Text }

pub fn EarlyScan.name(self) -> Text { @book.replace(" ", "_") + @ending }

// Returns what it keeps of its name when it's given another title.
pub fn EarlyScan.kept(self) -> Text {
  if @ending.starts_with("_") { @ending } else { " {@ending}" }
}

pub data EarlyArchive { limit: Int, has_bare_pages: Bool, scans: List<EarlyScan> }

// These sort among one another's spreads.
const books: List<Text> = [
  "", "1703", "ari", "jón", "jón c", "jón pálsson", "jón2", "jón2 c", "örn",
]

pub fn EarlyArchive.draw(edit rng: Rng, count: Size) -> EarlyArchive {
  has_bare_pages = rng.below(2) == 0
  var scans = List<EarlyScan>()
  for number in 0..count {
    book = if rng.below(3) == 0 { "jón" } else { books[rng.below(books.size)] }
    is_joined = book.bytes.last() is none | some('0'..='9') and rng.below(2) == 0
    word = ["p", "PG", "page_", "bls.", "síða-"][rng.below(5)]
    page = "{if is_joined { "" } else { "_" }}{word}{number}{["", "v"][rng.below(2)]}"
    spread = "{page}{["-", "–"][rng.below(2)]}{rng.below(20)}"
    if rng.below(4) == 0 {
      scans.push(EarlyScan { book, ending: "{page}.tif", filed_as: book })
    } else {
      filed_as = book + if has_bare_pages { page } else { spread }
      scans.push(EarlyScan { book, ending: "{spread}.tif", filed_as })
    }
  }

  EarlyArchive { limit: 2 + rng.below(3), has_bare_pages, scans }
}

// Makes it as arc/, and returns what it holds by today's rules.
pub fn EarlyArchive.create(self) -> Holdings {
  alphabet = icelandic()
  keys = @scans.map(scan => alphabet.key(scan.filed_as))
  layout = balanced(Layout.single(), documents_of(keys.map(key => key[..])), @limit)
  page_numbers: PageNumbers = if @has_bare_pages { :bare } else { :marked }
  write_catalog(Catalog { ..empty_catalog(@limit), page_numbers, layout })
  for at, scan in @scans {
    put("arc/{labels.path(alphabet, layout, layout.home(keys[at]))}", scan.name())
  }

  titles = Map.of(@scans, scan => (scan.name(), scan.book))
  Holdings { limit: @limit, has_bare_pages: @has_bare_pages, titles }
}
