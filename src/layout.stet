// Where the ranges begin and end, on each level of folders.
import ./alphabet { Key }

// One level's ranges. Each one runs from its start up to the next start, and the last has no end.
pub data Level { starts: List<Key> }
  where starts.size > 0
    and starts[0].is_empty()
    and every i in 1..starts.size { starts[i - 1] < starts[i] }

// Level 0 holds the scans, and the last level's folders are at the top of the archive.
pub data Layout { levels: List<Level> }
  where levels.size > 0 and every i in 1..levels.size { levels[i].groups(levels[i - 1]) }

// A range has a start, and an end unless it's the last. The end belongs to the next range.
pub data Range { start: Key, end: Key? }

// Names a range, and so a folder, by its position in a layout.
pub data Place { level: Size, index: Size }

// Returns the level that has a single range for all names.
pub fn Level.whole() -> Level { Level { starts: [[]] } }

pub fn Level.size(self) -> Size { @starts.size }

pub fn Level.range(self, index: Size) -> Range {
  claim every key: Key { covers(result, key) == @holds(index, key) }

  Range { start: @starts[index], end: @starts.get(index + 1) }
}

spec fn covers(range: Range, key: [u8]) -> Bool {
  range.start <= key and if range.end is some(end) { key < end }
}

pub spec fn Level.holds(self, index: Int, key: [u8]) -> Bool {
  0 <= index < @starts.size
    and @starts[index] <= key
    and (index + 1 == @starts.size or key < @starts[index + 1])
}

// Returns the position of the range that holds the key.
pub fn Level.locate(self, key: [u8]) -> Size {
  // Every name has a range, and no other range has that name.
  claim never panics
  claim @holds(result, key)
  claim every index in 0..@starts.size {
    if @holds(index, key) { index == result }
  }

  @starts.partition_point(start => start <= key) - 1
}

// Returns the position of the last range that can hold a key that begins with `prefix`.
pub fn Level.locate_last(self, prefix: [u8]) -> Size {
  // No such key is in a later range.
  claim every key: Key {
    if key.starts_with(prefix) and @starts.get(result + 1) is some(next) { key < next }
  }

  var last = @locate(prefix)
  while last + 1 < @starts.size and @starts[last + 1].starts_with(prefix) { last += 1 }
  prove if last + 1 < @starts.size { prefix < @starts[last + 1] }
  last
}

pub fn Level.has_start(self, key: [u8]) -> Bool {
  claim result == any start in @starts { start == key }

  @starts[@locate(key)] == key
}

// Returns true if each of this level's ranges is made of whole ranges of the level below.
fn Level.groups(self, below: Level) -> Bool { @starts.all(start => below.has_start(start)) }

// Returns the layout of an empty archive.
pub fn Layout.single() -> Layout { Layout { levels: [Level.whole()] } }

pub fn Layout.depth(self) -> Size { @levels.size }

pub fn Layout.range(self, place: Place) -> Range { @levels[place.level].range(place.index) }

// Returns the folder in which scans with this key belong.
pub fn Layout.home(self, key: [u8]) -> Place { Place { level: 0, index: @levels[0].locate(key) } }

// Returns none for a folder at the top of the archive.
pub fn Layout.parent(self, place: Place) -> Place? {
  above = try @levels.get(place.level + 1)
  Place { level: place.level + 1, index: above.locate(@levels[place.level].starts[place.index]) }
}

// Returns the folders inside a folder, or those at the top of the archive for none.
pub fn Layout.children(self, parent: Place?) -> List<Place> {
  above = parent else Place { level: @depth(), index: 0 }
  if above.level == 0 { return [] }
  level = above.level - 1
  below = @levels[level]
  range = if parent is some(place) { @range(place) } else { Level.whole().range(0) }
  first = below.locate(range.start)
  end = if range.end is some(key) { below.locate(key) } else { below.size() }
  List.filled_by(end - first, i => Place { level, index: first + i })
}
