// The rules that `Reuse.choose` is proved to keep, written without any of its code.
part of reuse

// How many of an old folder's scans belong in a new one.
spec fn part_size(scans: [Scan], old_index: Size, after: Layout, new_index: Size) -> Int {
  scans.count(
    scan => scan.folder == Place { level: 0, index: old_index }
      and after.levels[0].holds(new_index, scan.key)
  )
}

// A scan that was filed where it belonged only has to move to make way for a part that's at least
// as large as its own, and that stays in the scan's old folder or in its new one. A folder that
// wasn't read counts as larger than any.
spec fn keeps_largest_parts(
  sources: [Size?],
  before: Layout,
  after: Layout,
  scans: [Scan],
  unread: [Size],
) -> Bool {
  sources.size == after.levels[0].starts.size and every to in 0..sources.size {
    every from in 0..before.levels[0].starts.size {
      if overlap(before.levels[0], from, after.levels[0], to) {
        any staying in 0..sources.size {
          sources[staying] is some(source)
            and (source == from or staying == to)
            and (unread.has(source)
              or part_size(scans, source, after, staying) >= part_size(scans, from, after, to))
        }
      }
    }
  }
}

spec fn overlap(before: Level, from: Int, after: Level, to: Int) -> Bool {
  require 0 <= from < before.starts.size and 0 <= to < after.starts.size

  before.holds(from, after.starts[to]) or after.holds(to, before.starts[from])
}

spec fn is_unchanged(sources: [Size?], level: Level) -> Bool {
  sources.size == level.starts.size and every index in 0..sources.size { sources[index] == index }
}
