// Chooses which old folder becomes each new one. A folder that's reused is at most renamed, so
// whatever belongs in it doesn't have to move.
import ./layout { Layout, Level, Place }
import ./scans { Scan }

pub type Reuse {
  sources: List<List<Size?>>,  // for each new folder, by level and index, the old folder's index
}

// How many entries would stay where they are if one old folder became one new one, by their
// indexes.
type Savings = Map<(Size, Size), Int>

// `unread` has the indexes of the old folders whose scans aren't among `scans`. Those are all
// reused.
pub fn Reuse.choose(before: Layout, after: Layout, scans: [Scan], unread: [Size]) -> Reuse {
  var savings = Savings()
  for scan in scans {
    if scan.folder is some(place) and place.level == 0 {
      savings.increment((place.index, after.home(scan.key).index))
    }
  }

  for index in unread {
    savings[(index, after.home(before.levels[0].starts[index]).index)] = Int.max_value()
  }

  var sources = List<List<Size?>>()
  for level, new_level in after.levels {
    old_level = before.levels.get(level) else {
      sources.push(List.filled(new_level.size(), none))
      continue
    }

    chosen = pair_up(old_level, new_level, savings)
    savings.clear()
    for index, source in chosen {
      old_index = source else continue
      old_parent = before.parent(Place { level, index: old_index }) else continue
      new_parent = after.parent(Place { level, index }) else continue
      savings.increment((old_parent.index, new_parent.index))
    }

    sources.push(chosen)
  }

  Reuse { sources }
}

// Pairs ranges that overlap, taking first the pairs that save the most.
fn pair_up(before: Level, after: Level, savings: Savings) -> List<Size?> {
  var pairs = List<(Size, Size)>()
  for index, start in before.starts { pairs.push((index, after.locate(start))) }
  for index, start in after.starts { pairs.push((before.locate(start), index)) }
  pairs.sort_by_int(pair => -(savings.get(pair) else 0))

  var sources: List<Size?> = List.filled(after.size(), none)
  var is_used = List.filled(before.size(), false)
  for (old_index, new_index) in pairs {
    if is_used[old_index] or sources[new_index] is not none { continue }
    sources[new_index] = old_index
    is_used[old_index] = true
  }

  sources
}

// Returns the old folder that becomes this new one, or none if it has to be made.
pub fn Reuse.source(self, place: Place) -> Place? {
  Place { level: place.level, index: try @sources[place.level][place.index] }
}

// Returns the indexes of the old folders on one level that become new ones.
pub fn Reuse.kept(self, level: Size) -> Set<Size> {
  sources = @sources.get(level) else return Set()
  Set.of(sources.filter_map(source => source))
}
