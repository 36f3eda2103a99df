// A scan that's in the archive, and the documents that scans make up.
part proofs/scans

import ./alphabet { Key }
import ./balance { Document, Limit, balanced, documents_in, fits, level_fits, pages_in }
import ./layout { Layout, Level, Place }

// `key` is its document's. `folder` is where it was found, which is none for the top of the
// archive.
pub data Scan { name: Text, key: Key, folder: Place? }

// Two spellings of a name that are in one folder of scans both count as filed, and stay together.
pub fn Scan.is_filed_in(self, folder: Place?) -> Bool { @folder == folder and folder?.level == 0 }

// A scan that's to have another name, which makes it a page of the document with `new_key`.
pub data Retitled { scan: Scan, new_name: Text, new_key: Key }

pub fn Retitled.is_renamed(self) -> Bool { @new_name != @scan.name }

// Returns true if the pages of a rename aren't all of the one document that it was asked for.
pub fn is_merge(pages: [Retitled], from: Key) -> Bool { pages.any(page => page.scan.key != from) }

// Gathers pages, which are given by their keys, into documents that are in order.
pub fn documents_of(take keys: List<[u8]>) -> List<Document> {
  // All the pages with one key become one document, so no range can get just some of them.
  claim are_gathered(result, old keys)

  keys.sort()
  var documents = List<Document>()
  for at, key in keys {
    invariant are_gathered(documents, keys[..at])
    invariant every document in documents { document.key <= keys[at - 1] }

    if documents.last()?.key == key {
      documents[documents.size - 1].pages += 1
    } else {
      documents.push(Document { key, pages: 1 })
    }
  }

  documents
}

spec fn are_gathered(documents: [Document], keys: [[u8]]) -> Bool {
  (every j in 0..documents.size {
    every i in 0..j { documents[i].key < documents[j].key }
  })
    and (every document in documents { document.pages == keys.count(key => key == document.key) })
    and (every key in keys {
      any document in documents { document.key == key }
    })
}

// In the layout that's chosen for any pages, each folder of scans is within the limit, or else has
// nothing but the pages of one document. It has either all of a document's pages, or none.
pub proof fn pages_fit_together(
  keys: List<[u8]>,
  documents: List<Document>,
  before: Layout,
  after: Layout,
  limit: Limit,
) {
  require documents == documents_of(keys)
  require after == balanced(before, documents, limit)
  claim every index in 0..after.levels[0].starts.size {
    is_well_filled(after.levels[0], index, documents, keys, limit)
  }

  prove every index in 0..after.levels[0].starts.size {
    is_well_filled(after.levels[0], index, documents, keys, limit)
  } by {
    fitting_is_well_filled(after.levels[0], index, documents, keys, limit)
  }
}

spec fn is_well_filled(
  level: Level,
  index: Int,
  documents: [Document],
  keys: [[u8]],
  limit: Int,
) -> Bool {
  pages = keys.filter(key => level.holds(index, key))
  (pages.size <= limit or every key in pages { key == pages[0] }) and every document in documents {
    pages.count(key => key == document.key)
      == if level.holds(index, document.key) { document.pages } else { 0 }
  }
}
