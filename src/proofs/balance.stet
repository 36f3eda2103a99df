// Ties the items that balance works with to the documents and ranges that its claims are about.
part of balance

spec fn are_in_order(items: [Item]) -> Bool {
  every j in 0..items.size {
    every i in 0..j { items[i].key < items[j].key }
  }
}

spec fn are_items(items: [Item], at: Int, levels: [Level], documents: [Document]) -> Bool {
  are_in_order(items)
    and if at == 0 {
      items.size == documents.size and every i in 0..items.size {
        items[i].key == documents[i].key and items[i].size == documents[i].pages
      }
    } else {
      0 < at <= levels.size
        and items.size == levels[at - 1].starts.size
        and every i in 0..items.size {
          items[i].key == levels[at - 1].starts[i] and items[i].size == 1
        }
    }
}

spec fn held(level: Level, index: Int, items: [Item]) -> [Item] {
  items.filter(item => level.holds(index, item.key))
}

spec fn overflows(items: [Item], limit: Int) -> Bool {
  items.size > 1 and items.sum(item => item.size) > limit
}

// None of the level's first `count` ranges overflows.
spec fn has_room(level: Level, count: Int, items: [Item], limit: Int) -> Bool {
  every index in 0..count { not overflows(held(level, index, items), limit) }
}

proof fn held_is_run(level: Level, index: Int, items: [Item], first: Int, end: Int) {
  require 0 <= first <= end <= items.size
  require every i in 0..items.size { (first <= i < end) == level.holds(index, items[i].key) }
  claim held(level, index, items) == items[first..end]
}

proof fn held_entries(items: [Item], at: Int, index: Int, levels: [Level], documents: [Document]) {
  require 0 <= at < levels.size and are_items(items, at, levels, documents)

  spec group = held(levels[at], index, items)
  claim group.sum(item => item.size) == entries_in(levels, at, index, documents)
  claim group.size
    == if at == 0 {
      documents_in(levels[0], index, documents)
    } else {
      entries_in(levels, at, index, documents)
    }
}

proof fn crowded_level(
  items: [Item],
  at: Int,
  levels: [Level],
  documents: [Document],
  limit: Limit,
) {
  require 0 <= at < levels.size and are_items(items, at, levels, documents)
  claim has_room(levels[at], levels[at].starts.size, items, limit)
    == level_fits(levels, at, documents, limit)

  prove every index in 0..levels[at].starts.size {
    overflows(held(levels[at], index, items), limit)
      == not fits(levels, at, index, documents, limit)
  } by {
    held_entries(items, at, index, levels, documents)
  }
}
