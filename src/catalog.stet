// All that an archive remembers. The scans themselves aren't listed, since the folders list them.
import bytes { Bytes }
import crc
import ./alphabet { Key }
import ./balance { Limit }
import ./documents { PageNumbers }
import ./layout { Layout }
import ./plan { Stage }
import ./records { Rename }

// While there's an `unfinished` rearrangement, `layout` is the one that it leads to.
pub data Catalog {
  letters: Text,
  page_numbers: PageNumbers,
  limit: Limit,
  layout: Layout,
  unfinished: Rearrangement? = none,
  filling: List<Key> = [],     // the starts of ranges that are getting scans before they have room
  renames: List<Rename> = [],  // in the order in which they were made
}

// The first stage may be partly done, and the others haven't begun.
pub data Rearrangement { from: Layout, stages: List<Stage> }

Catalog is Bytes { is_saved = true }

const checksum_size = 4

pub fn Catalog.encode(self) -> List<u8> {
  var saved = bytes.encode(self)
  saved.put_le32(crc.crc32(0, saved))
  saved
}

// Returns none if the bytes are damaged.
pub fn Catalog.decode(saved: [u8]) -> Catalog? {
  end = saved.size - checksum_size
  checksum = try saved.le32(end)
  if checksum != crc.crc32(0, saved[..end]) { return none }
  bytes.try_decode<Catalog>(saved[..end])
}
