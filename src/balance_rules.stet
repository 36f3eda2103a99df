// The rules that `balanced` is proved to keep, written without any of its code.
part of balance

// The scans in a range's folder, or on a higher level its ranges.
spec fn entries_in(levels: [Level], at: Int, index: Int, documents: [Document]) -> Int {
  require 0 <= at < levels.size

  if at > 0 {
    return levels[at - 1].starts.count(start => levels[at].holds(index, start))
  }

  pages_in(levels[0], index, documents)
}

pub spec fn pages_in(level: Level, index: Int, documents: [Document]) -> Int {
  documents.sum(document => if level.holds(index, document.key) { document.pages } else { 0 })
}

pub spec fn documents_in(level: Level, index: Int, documents: [Document]) -> Int {
  documents.count(document => level.holds(index, document.key))
}

// Only a folder with the pages of a single document may exceed the limit.
pub spec fn fits(levels: [Level], at: Int, index: Int, documents: [Document], limit: Int) -> Bool {
  require 0 <= at < levels.size

  entries_in(levels, at, index, documents) <= limit
    or (at == 0 and documents_in(levels[0], index, documents) == 1)
}

pub spec fn level_fits(levels: [Level], at: Int, documents: [Document], limit: Int) -> Bool {
  require 0 <= at < levels.size

  every index in 0..levels[at].starts.size { fits(levels, at, index, documents, limit) }
}

spec fn keeps_limit(levels: [Level], documents: [Document], limit: Int) -> Bool {
  levels.size > 0
    and levels[levels.size - 1].starts.size <= limit
    and every at in 0..levels.size { level_fits(levels, at, documents, limit) }
}

// The range at `index` and the one before it are in the same folder, and are thin.
spec fn should_join(
  levels: [Level],
  at: Int,
  index: Int,
  documents: [Document],
  limit: Int,
) -> Bool {
  require 0 <= at < levels.size and 0 < index < levels[at].starts.size

  together = entries_in(levels, at, index - 1, documents) + entries_in(levels, at, index, documents)
  (at + 1 == levels.size or not levels[at + 1].starts.has(levels[at].starts[index]))
    and (documents_in(levels[at], index - 1, documents) == 0
      or documents_in(levels[at], index, documents) == 0
      or 3 * together <= 2 * limit)
}

spec fn level_is_joined(levels: [Level], at: Int, documents: [Document], limit: Int) -> Bool {
  require 0 <= at < levels.size

  every index in 1..levels[at].starts.size { not should_join(levels, at, index, documents, limit) }
}

// No neighbors are thin, and the top level is needed.
spec fn is_joined(levels: [Level], documents: [Document], limit: Int) -> Bool {
  (levels.size <= 1 or levels[levels.size - 1].starts.size > 1)
    and every at in 0..levels.size { level_is_joined(levels, at, documents, limit) }
}
