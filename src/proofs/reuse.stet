// What's true of the pairs of old and new folders while they're being chosen.
part of reuse

spec fn saves_as_much(sources: [Size?], pair: (Size, Size), savings: Savings) -> Bool {
  any staying in 0..sources.size {
    sources[staying] is some(source)
      and (source == pair.0 or staying == pair.1)
      and (savings.get((source, staying)) else 0) >= (savings.get(pair) else 0)
  }
}

// Each source overlaps the range that it becomes, and none is used twice.
spec fn is_pairing(sources: [Size?], before: Level, after: Level) -> Bool {
  sources.size == after.starts.size and every to in 0..sources.size {
    if sources[to] is some(from) {
      from < before.starts.size
        and overlap(before, from, after, to)
        and every other in 0..to { sources[other] != from }
    }
  }
}

spec fn saves_most(sources: [Size?], before: Level, after: Level, savings: Savings) -> Bool {
  every to in 0..after.starts.size {
    every from in 0..before.starts.size {
      if overlap(before, from, after, to) { saves_as_much(sources, (from, to), savings) }
    }
  }
}

proof fn same_ranges_stay(sources: [Size?], before: Level, after: Level, savings: Savings) {
  require is_pairing(sources, before, after) and saves_most(sources, before, after, savings)
  claim if before == after { is_unchanged(sources, after) }

  if before != after { return }
  prove every to in 0..sources.size {
    if sources[to] is some(from) { from == to }
  }
}
