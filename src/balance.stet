// Decides where ranges split and join, and how many levels there are.
import ./alphabet { Key, cut_between }
import ./layout { Layout, Level, Range }

// The most scans, or ranges, that one folder should hold. With 1, no number of levels would do.
pub type Limit = Int where it >= 2, "must be at least 2"

pub data Document { key: Key, pages: Int } where pages >= 1

// Something in a folder that can't be divided: a document, or a range of the level below.
// `cut` is where a range would start if this were its first item, and `size` counts its entries.
data Item { key: [u8], cut: [u8], size: Int }

// Returns the layout that suits these documents, which are in order, with as much of the old one as
// can be kept.
pub fn balanced(take layout: Layout, documents: [Document], limit: Limit) -> Layout {
  var levels = take layout.levels
  loop {
    if not split_lowest(edit levels, documents, limit) { return Layout { levels } }
  }
}

// Returns the items in the folders of one level, in order.
fn items_at(level: Size, levels: [Level], documents: [Document]) -> List<Item> {
  var items = List<Item>()
  if level > 0 {
    for start in levels[level - 1].starts { items.push(Item { key: start, cut: start, size: 1 }) }
    return items
  }

  for at, document in documents {
    cut = if at == 0 { document.key[..0] } else { cut_between(documents[at - 1].key, document.key) }
    items.push(Item { key: document.key, cut, size: document.pages })
  }

  items
}

// Returns the items of each of a level's ranges.
fn by_range(level: Level, items: [Item]) -> List<[Item]> {
  var groups = List<[Item]>(), first: Size = 0
  for next_start in level.starts[1..] {
    var end = first
    while end < items.size and items[end].key < next_start { end += 1 }
    groups.push(items[first..end])
    first = end
  }

  groups.push(items[first..])
  groups
}

fn entry_count(items: [Item]) -> Int { items.sum(item => item.size) }

// One document is never too much for its folder, however many pages it has.
fn is_crowded(items: [Item], limit: Limit) -> Bool { items.size > 1 and entry_count(items) > limit }

// Splits the crowded ranges of the lowest level that has any, or adds a level if only the top of
// the archive is crowded. Returns false if nothing is.
fn split_lowest(edit levels: List<Level>, documents: [Document], limit: Limit) -> Bool {
  for at in 0..levels.size {
    new_level = split(levels[at], items_at(at, levels, documents), limit)
    if new_level.size() > levels[at].size() {
      levels[at] = new_level
      return true
    }
  }

  if levels[levels.size - 1].size() <= limit { return false }
  levels.push(split(Level.whole(), items_at(levels.size, levels, documents), limit))
  true
}

fn split(level: Level, items: [Item], limit: Limit) -> Level {
  var starts = List<Key>()
  for index, group in by_range(level, items) {
    starts.push(level.starts[index])
    push_cuts(edit starts, group, limit)
  }

  Level { starts }
}

fn push_cuts(edit starts: List<Key>, items: [Item], limit: Limit) {
  if not is_crowded(items, limit) { return }
  at = best_cut(items)
  push_cuts(edit starts, items[..at], limit)
  starts.push(items[at].cut)
  push_cuts(edit starts, items[at..], limit)
}

// Returns the position of the item that should begin the second part. Of the cuts in the middle
// third, it's the one with the shortest label, and otherwise the one that's nearest the middle.
fn best_cut(items: [Item]) -> Size {
  require items.size > 1
  claim 0 < result < items.size

  total = entry_count(items)
  var best: Size = 1, best_score = (true, 0, total), before = 0
  for at in 1..items.size {
    before += items[at - 1].size
    imbalance = (total - 2 * before).abs()
    is_lopsided = 3 * imbalance > total
    score = (is_lopsided, if is_lopsided { 0 } else { items[at].cut.size }, imbalance)
    if score < best_score { (best, best_score) = (at, score) }
  }

  best
}
