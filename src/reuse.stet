// Chooses which old folder becomes each new one. A folder that's reused is at most renamed, so
// whatever belongs in it doesn't have to move.
part reuse_rules, proofs/reuse

import ./layout { Layout, Level, Place }
import ./scans { Scan }

pub type Reuse {
  // For each new folder, by level and index, the old folder's index.
  pub readonly sources: List<List<Size?>>,
}

// How many entries would stay where they are if one old folder became one new one, by their
// indexes.
type Savings = Map<(Size, Size), Int>

// `unread` has the indexes of the old folders whose scans aren't among `scans`. Those are all
// reused.
pub fn Reuse.choose(before: Layout, after: Layout, scans: [Scan], unread: [Size]) -> Reuse {
  claim result.sources.size == after.levels.size
  claim keeps_largest_parts(result.sources[0], before, after, scans, unread)
  claim if before.levels[0] == after.levels[0] { is_unchanged(result.sources[0], after.levels[0]) }

  var savings = Savings()
  for at, scan in scans {
    invariant every pair: (Size, Size) {
      (savings.get(pair) else 0) == part_size(scans[..at], pair.0, after, pair.1)
    }

    if scan.folder is some(place) and place.level == 0 {
      savings.increment((place.index, after.home(scan.key).index))
    }
  }

  for index in unread {
    invariant every pair: (Size, Size) {
      if not unread.has(pair.0) {
        (savings.get(pair) else 0) == part_size(scans, pair.0, after, pair.1)
      }
    }

    invariant every pair: (Size, Size) {
      (savings.get(pair) else 0) >= part_size(scans, pair.0, after, pair.1)
    }

    savings[(index, after.home(before.levels[0].starts[index]).index)] = Int.max_value()
  }

  var sources = List<List<Size?>>()
  spec scan_savings = savings
  for level, new_level in after.levels {
    invariant sources.size == level
    invariant every pair: (Size, Size) { (savings.get(pair) else 0) >= 0 }
    invariant if level == 0 { identical(savings, scan_savings) }
    invariant if level > 0 {
      keeps_largest_parts(sources[0], before, after, scans, unread)
    }

    invariant if level > 0 and before.levels[0] == after.levels[0] {
      is_unchanged(sources[0], after.levels[0])
    }

    old_level = before.levels.get(level) else {
      sources.push(List.filled(new_level.size(), none))
      continue
    }

    chosen = pair_up(old_level, new_level, savings)
    proof same_ranges_stay(chosen, old_level, new_level, savings)
    savings.clear()
    for index, source in chosen {
      invariant every pair: (Size, Size) { (savings.get(pair) else 0) >= 0 }

      old_index = source else continue
      old_parent = before.parent(Place { level, index: old_index }) else continue
      new_parent = after.parent(Place { level, index }) else continue
      savings.increment((old_parent.index, new_parent.index))
    }

    sources.push(chosen)
  }

  Reuse { sources }
}

// Pairs ranges that overlap, taking first the pairs that save the most.
fn pair_up(before: Level, after: Level, savings: Savings) -> List<Size?> {
  proved require every pair: (Size, Size) { (savings.get(pair) else 0) >= 0 }
  claim is_pairing(result, before, after)
  claim saves_most(result, before, after, savings)

  var pairs = overlapping_pairs(before, after)
  pairs.sort_by_int(pair => -(savings.get(pair) else 0))
  prove every j in 0..pairs.size {
    every i in 0..j {
      (savings.get(pairs[i]) else 0) >= (savings.get(pairs[j]) else 0)
    }
  }

  var sources: List<Size?> = List.filled(after.size(), none)
  var is_used = List.filled(before.size(), false)
  for at, (old_index, new_index) in pairs {
    invariant is_pairing(sources, before, after) and is_used.size == before.starts.size
    invariant every from in 0..is_used.size {
      is_used[from] == any source in sources { source == from }
    }

    invariant every to in 0..sources.size {
      if sources[to] is some(from) {
        any done in 0..at { pairs[done] == (from, to) }
      }
    }

    invariant every done in 0..at { saves_as_much(sources, pairs[done], savings) }

    prove every done in 0..at {
      (savings.get(pairs[done]) else 0) >= (savings.get(pairs[at]) else 0)
    }

    if is_used[old_index] or sources[new_index] is not none { continue }

    sources[new_index] = old_index
    is_used[old_index] = true
  }

  sources
}

fn overlapping_pairs(before: Level, after: Level) -> List<(Size, Size)> {
  claim every pair in result {
    pair.0 < before.starts.size
      and pair.1 < after.starts.size
      and overlap(before, pair.0, after, pair.1)
  }

  claim every to in 0..after.starts.size {
    every from in 0..before.starts.size {
      if overlap(before, from, after, to) { result.has((from, to)) }
    }
  }

  var pairs = List<(Size, Size)>()
  for index, start in before.starts {
    invariant pairs.size == index and every done in 0..index {
      pairs[done].0 == done and after.holds(pairs[done].1, before.starts[done])
    }

    pairs.push((index, after.locate(start)))
  }

  for index, start in after.starts {
    invariant every to in 0..after.starts.size {
      every from in 0..before.starts.size {
        if after.holds(to, before.starts[from])
            or (to < index and before.holds(from, after.starts[to])) {
          pairs.has((from, to))
        }
      }
    }

    pairs.push((before.locate(start), index))
  }

  pairs
}

// Returns the old folder that becomes this new one, or none if it has to be made.
pub fn Reuse.source(self, place: Place) -> Place? {
  Place { level: place.level, index: try @sources[place.level][place.index] }
}

// Returns the indexes of the old folders on one level that become new ones.
pub fn Reuse.kept(self, level: Size) -> Set<Size> {
  sources = @sources.get(level) else return Set()
  Set.of(sources.filter_map(source => source))
}
