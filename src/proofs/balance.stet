// Ties the items that balance works with to the documents and ranges that its claims are about.
part of balance

spec fn are_in_order(items: [Item]) -> Bool {
  every j in 0..items.size {
    every i in 0..j { items[i].key < items[j].key }
  }
}

spec fn are_items(items: [Item], at: Int, levels: [Level], documents: [Document]) -> Bool {
  are_in_order(items)
    and if at == 0 {
      items.size == documents.size and every i in 0..items.size {
        items[i].key == documents[i].key and items[i].size == documents[i].pages
      }
    } else {
      0 < at <= levels.size
        and items.size == levels[at - 1].starts.size
        and every i in 0..items.size {
          items[i].key == levels[at - 1].starts[i] and items[i].size == 1
        }
    }
}

spec fn held(level: Level, index: Int, items: [Item]) -> [Item] {
  items.filter(item => level.holds(index, item.key))
}

spec fn overflows(items: [Item], limit: Int) -> Bool {
  items.size > 1 and items.sum(item => item.size) > limit
}

// None of the level's first `count` ranges overflows.
spec fn has_room(level: Level, count: Int, items: [Item], limit: Int) -> Bool {
  every index in 0..count { not overflows(held(level, index, items), limit) }
}

proof fn held_is_run(level: Level, index: Int, items: [Item], first: Int, end: Int) {
  require 0 <= first <= end <= items.size
  require every i in 0..items.size { (first <= i < end) == level.holds(index, items[i].key) }
  claim held(level, index, items) == items[first..end]
}

proof fn held_entries(items: [Item], at: Int, index: Int, levels: [Level], documents: [Document]) {
  require 0 <= at < levels.size and are_items(items, at, levels, documents)

  spec group = held(levels[at], index, items)
  claim group.sum(item => item.size) == entries_in(levels, at, index, documents)
  claim group.size
    == if at == 0 {
      documents_in(levels[0], index, documents)
    } else {
      entries_in(levels, at, index, documents)
    }
}

proof fn crowded_level(
  items: [Item],
  at: Int,
  levels: [Level],
  documents: [Document],
  limit: Limit,
) {
  require 0 <= at < levels.size and are_items(items, at, levels, documents)
  claim has_room(levels[at], levels[at].starts.size, items, limit)
    == level_fits(levels, at, documents, limit)

  prove every index in 0..levels[at].starts.size {
    overflows(held(levels[at], index, items), limit)
      == not fits(levels, at, index, documents, limit)
  } by {
    held_entries(items, at, index, levels, documents)
  }
}

spec fn has_range(starts: [Key], start: Key, end: Key?) -> Bool {
  any at in 0..starts.size { starts[at] == start and starts.get(at + 1) == end }
}

spec fn are_sorted(documents: [Document]) -> Bool {
  every j in 0..documents.size {
    every i in 0..j { documents[i].key < documents[j].key }
  }
}

spec fn are_loads(loads: [Load], at: Int, levels: [Level], documents: [Document]) -> Bool {
  0 <= at < levels.size and every index in 0..loads.size {
    loads[index].entries == entries_in(levels, at, index, documents)
      and loads[index].entries >= 0
      and loads[index].has_scans == (documents_in(levels[at], index, documents) > 0)
  }
}

spec fn is_thin_at(level: Level, index: Int, above: Level, loads: [Load], limit: Int) -> Bool {
  require 0 < index < level.starts.size and loads.size == level.starts.size

  (left, right) = (loads[index - 1], loads[index])
  not above.starts.has(level.starts[index])
    and (not left.has_scans
      or not right.has_scans
      or 3 * (left.entries + right.entries) <= 2 * limit)
}

// No two of the level's first `count` ranges are thin neighbors.
spec fn none_thin(level: Level, count: Int, above: Level, loads: [Load], limit: Int) -> Bool {
  require count <= level.starts.size and loads.size == level.starts.size

  every index in 1..count { not is_thin_at(level, index, above, loads, limit) }
}

proof fn thin_level(
  loads: [Load],
  at: Int,
  above: Level,
  levels: [Level],
  documents: [Document],
  limit: Int,
) {
  require are_loads(loads, at, levels, documents) and loads.size == levels[at].starts.size
  require if at + 1 < levels.size { above == levels[at + 1] } else { above.starts.size == 1 }
  claim none_thin(levels[at], loads.size, above, loads, limit)
    == level_is_joined(levels, at, documents, limit)
}

// At most one of these ranges has scans, or those that do fill at most two thirds of the limit.
spec fn is_thin_run(loads: [Load], limit: Int) -> Bool {
  loads.count(load => load.has_scans) <= 1
    or 3 * loads.sum(load => if load.has_scans { load.entries } else { 0 }) <= 2 * limit
}

// Among the level's first `count` ranges, any run that `starts` doesn't divide is thin.
spec fn joins_are_thin(level: Level, count: Int, starts: [Key], loads: [Load], limit: Int) -> Bool {
  require count <= level.starts.size and loads.size == level.starts.size

  every end in 0..count + 1 {
    every first in 0..end {
      (any index in first + 1..end { starts.has(level.starts[index]) })
        or is_thin_run(loads[first..end], limit)
    }
  }
}

proof fn thin_run_grows(
  level: Level,
  first: Int,
  count: Int,
  starts: [Key],
  loads: [Load],
  limit: Int,
) {
  require 0 <= first <= count < level.starts.size and loads.size == level.starts.size
  require every load in loads { load.entries >= 0 }
  require joins_are_thin(level, count, starts, loads, limit) and starts.has(level.starts[first])
  require is_thin_run(loads[first..count + 1], limit)
  claim joins_are_thin(level, count + 1, starts, loads, limit)
}
