// Decides where ranges split and join, and how many levels there are.
part balance_rules, proofs/balance

import ./alphabet { Key, cut_between }
import ./layout { Layout, Level }

// The most scans, or ranges, that one folder should hold. With 1, no number of levels would do.
pub type Limit = Size where it >= 2, "must be at least 2"

pub data Document { key: Key, pages: Int } where pages >= 1

// Something in a folder that can't be divided: a document, or a range of the level below.
// `cut` is where a range would start if this were its first item, and `size` counts its entries.
// `pressure` says how soon a range may split again, compared with the others on its level.
data Item { key: [u8], cut: [u8], size: Int, pressure: Int = 0 }

// Returns the layout that suits these documents, which are in order, with as much of the old one as
// can be kept.
pub fn balanced(take layout: Layout, documents: [Document], limit: Limit) -> Layout {
  require every i in 1..documents.size { documents[i - 1].key < documents[i].key }
  claim keeps_limit(result.levels, documents, limit)
  claim is_joined(result.levels, documents, limit)

  // If nothing needs splitting or joining, nothing changes.
  spec given = (old layout).levels
  spec is_settled = keeps_limit(given, documents, limit) and is_joined(given, documents, limit)
  claim if is_settled { result.levels == given }

  var levels = take layout.levels
  loop {
    // Joins go first, since they may leave nothing to split.
    while join_thin(edit levels, documents, limit) {}

    if not split_lowest(edit levels, documents, limit) { return Layout { levels } }
  }
}

// Returns the items in the folders of one level, in order.
fn items_at(level: Size, levels: [Level], documents: [Document]) -> List<Item> {
  claim are_items(result, level, levels, documents)

  var items = List<Item>()
  if level > 0 {
    for index, start in levels[level - 1].starts {
      pressure = pressure_on(level - 1, index, levels)
      items.push(Item { key: start, cut: start, size: 1, pressure })
    }

    return items
  }

  for at, document in documents {
    cut = if at == 0 { document.key[..0] } else { cut_between(documents[at - 1].key, document.key) }
    items.push(Item { key: document.key, cut, size: document.pages })
  }

  items
}

// Names that arrive in order all go to one end of a level. Any other range is judged by how many
// ranges it holds. Its scans can't count, since their folder may not have been read.
fn pressure_on(level: Size, index: Size, levels: [Level]) -> Int {
  starts = levels[level].starts
  if index == 0 or index == starts.size - 1 { return Int.max_value() }
  below = levels.get(level - 1) else return 0
  below.locate(starts[index + 1]) - below.locate(starts[index])
}

// Returns the items of each of a level's ranges.
fn by_range(level: Level, items: [Item]) -> List<[Item]> {
  proved require are_in_order(items)
  claim result.size == level.starts.size
  claim every index in 0..result.size { result[index] == held(level, index, items) }

  var groups = List<[Item]>(), first: Size = 0
  for at, next_start in level.starts[1..] {
    invariant every i in 0..items.size { (i < first) == (items[i].key < level.starts[at]) }

    var end = first
    while end < items.size and items[end].key < next_start { end += 1 }
    proof held_is_run(level, at, items, first, end)
    groups.push(items[first..end])
    first = end
  }

  proof held_is_run(level, level.starts.size - 1, items, first, items.size)
  groups.push(items[first..])
  groups
}

fn entry_count(items: [Item]) -> Int { items.sum(item => item.size) }

// One document is never too much for its folder, however many pages it has.
fn is_crowded(items: [Item], limit: Limit) -> Bool { items.size > 1 and entry_count(items) > limit }

// Splits the crowded ranges of the lowest level that has any, or adds a level if only the top of
// the archive is crowded. Returns false if nothing is.
fn split_lowest(edit levels: List<Level>, documents: [Document], limit: Limit) -> Bool {
  claim result == not keeps_limit(old levels, documents, limit)
  claim if not result { levels == old levels }

  for at in 0..levels.size {
    items = items_at(at, levels, documents)
    new_level = split(levels[at], items, limit)
    proof crowded_level(items, at, levels, documents, limit)
    if new_level.size() > levels[at].size() {
      levels[at] = new_level
      return true
    }
  }

  if levels[levels.size - 1].size() <= limit { return false }
  levels.push(split(Level.whole(), items_at(levels.size, levels, documents), limit))
  true
}

fn split(level: Level, items: [Item], limit: Limit) -> Level {
  proved require are_in_order(items)
  claim result.starts.size >= level.starts.size
  claim (result.starts.size == level.starts.size)
    == has_room(level, level.starts.size, items, limit)

  // No boundary goes, and a range that isn't crowded keeps its start and its end.
  claim every start in level.starts { result.starts.has(start) }
  claim every index in 0..level.starts.size {
    overflows(held(level, index, items), limit)
      or has_range(result.starts, level.starts[index], level.starts.get(index + 1))
  }

  var starts = List<Key>()
  for index, group in by_range(level, items) {
    invariant starts.size >= index
      and (starts.size == index) == has_room(level, index, items, limit)

    starts.push(level.starts[index])
    push_cuts(edit starts, group, limit)
  }

  Level { starts }
}

fn push_cuts(edit starts: List<Key>, items: [Item], limit: Limit) {
  claim if overflows(items, limit) { starts.size > old starts.size } else { starts == old starts }
  claim (old starts).is_prefix_of(starts)

  if not is_crowded(items, limit) { return }
  at = best_cut(items)
  push_cuts(edit starts, items[..at], limit)
  starts.push(items[at].cut)
  push_cuts(edit starts, items[at..], limit)
}

// Returns the position of the item that should begin the second part. Of the cuts in the middle
// third, it's the one with the shortest label, and otherwise the one that's nearest the middle.
fn best_cut(items: [Item]) -> Size {
  require items.size > 1
  claim 0 < result < items.size

  // Any cut of three ranges leaves one alone, and that should be the one that needs the room.
  // Otherwise, at a limit of 2, each new scan could split a folder on every level and add another.
  if items is [first, _, last] and first.pressure != last.pressure {
    return if first.pressure > last.pressure { 1 } else { 2 }
  }

  total = entry_count(items)
  var best: Size = 1, best_score = (true, 0, total), before = 0
  for at in 1..items.size {
    before += items[at - 1].size
    imbalance = (total - 2 * before).abs()
    is_lopsided = 3 * imbalance > total
    score = (is_lopsided, if is_lopsided { 0 } else { items[at].cut.size }, imbalance)
    if score < best_score { (best, best_score) = (at, score) }
  }

  best
}

// What decides whether a range is thin. One that has only empty ranges in it has no scans.
data Load { entries: Int, has_scans: Bool }

fn are_thin(left: Load, right: Load, limit: Limit) -> Bool {
  claim result
    == (not left.has_scans
      or not right.has_scans
      or 3 * (left.entries + right.entries) <= 2 * limit)

  // A join never crowds scans together.
  claim if result and left.has_scans and right.has_scans { left.entries + right.entries <= limit }

  // The two parts of a split aren't joined again when one scan or range has left them.
  claim if left.has_scans and right.has_scans and left.entries + right.entries >= limit {
    not result
  }

  not left.has_scans or not right.has_scans or left.entries + right.entries <= 2 * limit / 3
}

// Joins thin neighbors on each level, and drops a top level that has a single range. Returns false
// if there was nothing to do. Joined ranges bring their children together, so it starts at the top.
fn join_thin(edit levels: List<Level>, documents: [Document], limit: Limit) -> Bool {
  proved require are_sorted(documents)
  claim result == not is_joined(old levels, documents, limit)
  claim if not result { levels == old levels }

  var has_changed = false
  for at in reverse 0..levels.size {
    invariant if not has_changed { levels == old levels }
    invariant has_changed
      == not every done in at..levels.size { level_is_joined(old levels, done, documents, limit) }

    above = levels.get(at + 1) else Level.whole()
    loads = loads_at(at, levels, documents)
    new_level = join(levels[at], above, loads, limit)
    proof thin_level(loads, at, above, levels, documents, limit)
    if new_level.size() < levels[at].size() {
      levels[at] = new_level
      has_changed = true
    }
  }

  if levels.size == 1 or levels[levels.size - 1].size() > 1 { return has_changed }
  _ = levels.pop()
  true
}

fn loads_at(level: Size, levels: [Level], documents: [Document]) -> List<Load> {
  proved require are_sorted(documents)
  claim level < levels.size and result.size == levels[level].starts.size
  claim are_loads(result, level, levels, documents)

  items = items_at(level, levels, documents)
  var loads = List<Load>()
  for index, group in by_range(levels[level], items) {
    invariant loads.size == index and are_loads(loads, level, levels, documents)

    start = levels[level].starts[index]
    next = documents.get(documents.partition_point(document => document.key < start))
    has_scans = next is some(document) and levels[level].locate(document.key) == index
    proof held_entries(items, level, index, levels, documents)
    prove has_scans == (documents_in(levels[level], index, documents) > 0)
    loads.push(Load { entries: entry_count(group), has_scans })
  }

  loads
}

// Only neighbors in the same folder are joined, so the level above keeps its ranges.
fn join(level: Level, above: Level, loads: [Load], limit: Limit) -> Level {
  proved require loads.size == level.starts.size and every load in loads { load.entries >= 0 }
  claim result.starts.size <= level.starts.size
  claim (result.starts.size == level.starts.size)
    == none_thin(level, level.starts.size, above, loads, limit)

  // No boundary is added or moved, and one only goes from between thin neighbors.
  claim every start in result.starts { level.starts.has(start) }
  claim every index in 1..level.starts.size {
    result.starts.has(level.starts[index]) or is_thin_at(level, index, above, loads, limit)
  }

  // However many ranges are joined into one, they are thin all together.
  claim joins_are_thin(level, level.starts.size, result.starts, loads, limit)

  var starts: List<Key> = [level.starts[0]], joined = loads[0]
  spec var first = 0
  for index in 1..level.size() {
    invariant 0 <= first < index and starts.has(level.starts[first])
    invariant joined.has_scans == loads[first..index].any(load => load.has_scans)
    invariant joined.entries == loads[first..index].sum(load => load.entries)
    invariant is_thin_run(loads[first..index], limit)
    invariant joins_are_thin(level, index, starts, loads, limit)
    invariant starts.size <= index
      and (starts.size == index) == none_thin(level, index, above, loads, limit)
    invariant if starts.size == index { joined == loads[index - 1] }
    invariant joined.entries >= loads[index - 1].entries
      and (joined.has_scans or not loads[index - 1].has_scans)

    (start, load) = (level.starts[index], loads[index])
    if are_thin(joined, load, limit) and not above.has_start(start) {
      joined = Load {
        entries: joined.entries + load.entries,
        has_scans: joined.has_scans or load.has_scans,
      }

      proof thin_run_grows(level, first, index, starts, loads, limit)
    } else {
      starts.push(start)
      joined = load
      spec first = index
    }
  }

  Level { starts }
}
