// Where a rearrangement takes folders and scans. This follows the stages forward, as the mover
// does, while the lookup goes backward.
part of lookup

spec fn is_searched(paths: [Text], archive: Archive, place: Place) -> Bool {
  paths.has(archive.path(place))
    and if archive.catalog.unfinished is some(work) {
      covers_the_way(paths, archive.path(place), work.stages)
    }
}

// `paths` has each path that a folder takes on its way to `folder`, and every folder from which
// scans are sent to it. Those move before any folder does.
spec fn covers_the_way(paths: [Text], folder: Str, stages: [Stage]) -> Bool {
  every trail: List<Text> {
    if is_trail(trail, folder, stages) {
      (every path in trail { paths.has(path) })
        and every stage in stages { has_sources(paths, stage, trail[0]) }
    }
  }
}

spec fn has_sources(paths: [Text], steps: [Step], folder: Str) -> Bool {
  every step in steps {
    if step is :move_scans(from, to, _) | :rename_scan(from, to, _, _) and to == folder {
      paths.has(from)
    }
  }
}

// A trail has one folder's path before each of the stages, and then its last.
spec fn is_trail(trail: [Text], last: Str, stages: [Stage]) -> Bool {
  trail.size == stages.size + 1
    and trail[stages.size] == last
    and every at in 0..stages.size { leads(stages[at], trail[at], trail[at + 1]) }
}

// The stage leaves a folder where it was, or one step moves it or a folder that it's in. No other
// step's folder arrives there, since a stage only moves folders to paths that are free.
spec fn leads(stage: [Step], was: Str, now: Str) -> Bool {
  (was == now and every step in stage { not arrives_at(step, now) }) or any mover in stage {
    carries(mover, was, now) and every step in stage { step == mover or not arrives_at(step, now) }
  }
}

spec fn carries(step: Step, was: Str, now: Str) -> Bool {
  step is :move_folder(from, to)
    and is_within(was, from)
    and now.bytes == to.bytes + was.bytes[from.size..]
}

spec fn arrives_at(step: Step, path: Str) -> Bool {
  step is :move_folder(_, to) and is_within(path, to)
}

spec fn is_within(path: [u8], folder: [u8]) -> Bool {
  folder.is_prefix_of(path) and (path.size == folder.size or path[folder.size] == '/')
}
