// The renames that an archive remembers, and where they have led.
import crc
import ./alphabet { Key }

// `title` is the new one as it was typed, and `to` is its key. The scans' old names are only kept
// as fingerprints, so that the catalog stays small however many pages the documents have.
pub data Rename { from: Key, to: Key, title: Text, is_merge: Bool, scans: List<u32> }

pub fn fingerprint(name: Str) -> u32 { crc.crc32(0, name) }

// What has become of a document since it was renamed. `last` is the position of its last rename. It
// `has_left` if another has since taken that title without a merge, which shows that it was free.
pub data Fate { last: Size, has_left: Bool }

// Returns the fate of each rename's document. It goes backward, so as to look at each rename once.
pub fn fates(renames: [Rename]) -> List<Fate> {
  // For a title, the next rename that ends some document's time under it.
  var next = Map<Key, Size>()
  var all = List.filled_by(renames.size, at => Fate { last: at, has_left: false })
  for at, rename in reverse renames {
    if next.get(rename.to) is some(later) {
      all[at] = if renames[later].from == rename.to {
        all[later]
      } else {
        Fate { last: at, has_left: true }
      }
    }

    next[rename.from] = at
    if not rename.is_merge { next[rename.to] = at }
  }

  all
}
