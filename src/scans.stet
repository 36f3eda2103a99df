// A scan that's in the archive, and the documents that scans make up.
import ./alphabet { Key }
import ./balance { Document }
import ./layout { Place }

// `key` is its document's. `folder` is where it was found, which is none for the top of the
// archive.
pub data Scan { name: Text, key: Key, folder: Place? }

// Gathers pages, which are given by their keys, into documents that are in order.
pub fn documents_of(take keys: List<[u8]>) -> List<Document> {
  keys.sort()
  keys.chunks_by(key => key).map(pages => Document { key: pages[0], pages: pages.size })
}
