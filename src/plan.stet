// Works out the steps that turn one layout's folders into another's.
//
// The steps come in stages. Those of one stage can be done in any order, and done again after a
// crash, because none of them moves anything to a path that was in use when the stage began.
part proofs/plan

import ./alphabet { Alphabet }
import ./labels { join }
import ./layout { Layout, Place }
import ./reuse { Reuse }
import ./scans { Retitled, Scan }

// Paths are relative to the top of the archive, and are those that hold during the step's stage.
pub type Step =
  | make_folder(Text)
  | move_scans(from: Text, to: Text, names: List<Text>)
  | move_folder(from: Text, to: Text)
  | drop_folder(Text)
  | rename_scan(from: Text, to: Text, name: Text, new_name: Text)

pub type Stage = List<Step>

// Where the new folders come from, and what has to be done with them.
type Folders {
  made: Stage = [],         // from the top down
  moved: List<Stage>,       // by level
  relabeled: List<Stage>,   // by level, for folders whose path isn't free when they arrive
  paths: List<List<Text>>,  // by level and index, where each one is until its level is moved
}

// Returns the stages after which the folders are those of `after`, and each scan is in its home.
// New folders are made first, then scans move, and then folders do, from the lowest level up. The
// `retitled` aren't among `scans`. They go straight to their new homes, whichever folders those
// are.
pub fn stages(
  alphabet: Alphabet,
  before: Layout,
  after: Layout,
  scans: [Scan],
  unread: [Size],
  retitled: [Retitled] = [],
) -> List<Stage> {
  // If only the levels above the scans change, and the scans are filed, then only folders move.
  spec is_only_above = before.levels[0] == after.levels[0]
    and retitled.is_empty()
    and every scan in scans { is_filed(scan, before) }
  claim if is_only_above { moves_no_scans(result) }

  // Each of the `retitled` gets its new name, and no other scan is renamed.
  claim every page in retitled {
    any stage in result {
      any step in stage { renames(step, page) }
    }
  }

  claim every stage in result { renames_only(stage, retitled) }

  reuse = Reuse.choose(before, after, scans, unread)
  old_paths = labels.all_paths(alphabet, before)
  var taken = Set<Text>()
  for level in old_paths { taken.extend(level) }
  for scan in scans {
    if scan.folder?.level != 0 { taken.add(join(path_of(old_paths, scan.folder), scan.name)) }
  }

  for page in retitled {
    taken.add(join(path_of(old_paths, page.scan.folder), page.scan.name))
  }

  folders = place_folders(alphabet, after, reuse, old_paths, taken)
  var all: List<Stage> = [
    folders.made,
    scan_renames(retitled, after, old_paths, folders.paths),
    scan_moves(scans, after, old_paths, folders.paths),
  ]

  spec renaming = all[1]
  top = after.depth() - 1
  for level in 0..max(before.depth(), after.depth()) {
    invariant if is_only_above { moves_no_scans(all) }
    invariant all.size > 1 and all[1] == renaming
    invariant every stage in all { renames_only(stage, retitled) }

    all.push((folders.moved.get(level) else []) + drops(level, old_paths, reuse))
    if level < top { all.push(folders.relabeled[level]) }
  }

  // A folder at the top may be waiting for the path of one on a level that's dropped.
  all.push(folders.relabeled[top])
  all.filter(stage => not stage.is_empty())
}

spec fn is_filed(scan: Scan, layout: Layout) -> Bool {
  scan.folder is some(place) and place.level == 0 and layout.levels[0].holds(place.index, scan.key)
}

spec fn renames(step: Step, page: Retitled) -> Bool {
  step is :rename_scan(_, _, name, new_name)
    and name == page.scan.name
    and new_name == page.new_name
}

spec fn renames_only(stage: [Step], retitled: [Retitled]) -> Bool {
  every step in stage {
    step is not :rename_scan(_, _, _, _) or any page in retitled { renames(step, page) }
  }
}

spec fn has_no_scans(stage: [Step]) -> Bool {
  every step in stage { step is not :move_scans(_, _, _) | :rename_scan(_, _, _, _) }
}

spec fn moves_no_scans(stages: [Stage]) -> Bool {
  every stage in stages { has_no_scans(stage) }
}

fn path_of(paths: [List<Text>], folder: Place?) -> Str {
  if folder is some(place) { paths[place.level][place.index] } else { "" }
}

fn place_folders(
  alphabet: Alphabet,
  after: Layout,
  reuse: Reuse,
  old_paths: [List<Text>],
  taken: Set<Text>,
) -> Folders {
  proved require reuse.sources.size > 0 and old_paths.size > 0
  claim result.are_only_folders() and result.paths.size == after.levels.size
  claim are_in_place(result.paths[0], reuse.sources[0], old_paths[0])

  var folders = Folders {
    moved: List.filled(after.depth(), Stage()),
    relabeled: List.filled(after.depth(), Stage()),
    paths: List.filled(after.depth(), List<Text>()),
  }

  for level in reverse 0..after.depth() {
    invariant folders.are_only_folders() and folders.paths.size == after.levels.size
    invariant level == 0 or folders.paths[0].is_empty()
    invariant are_in_place(folders.paths[0], reuse.sources[0], old_paths[0])

    for index in 0..after.levels[level].size() {
      invariant folders.are_only_folders() and folders.paths.size == after.levels.size
      invariant folders.paths[0].size == if level == 0 { index } else { 0 }
      invariant are_in_place(folders.paths[0], reuse.sources[0], old_paths[0])

      place = Place { level, index }
      label = labels.label(alphabet, after.range(place))
      target = join(path_of(folders.paths, after.parent(place)), label)
      old_path = reuse.source(place).map(source => path_of(old_paths, source))
      folders.place(level, old_path, target, taken)
    }
  }

  folders
}

fn Folders.place(edit self, level: Size, old_path: Str?, target: Str, taken: Set<Text>) {
  if old_path == target { return @paths[level].push(target) }

  // No label has parentheses, so this path isn't another new folder's.
  var arrival = copy target
  while taken.has(arrival) { arrival.add(" (new)") }
  if arrival != target { @relabeled[level].push(:move_folder(arrival, target)) }
  if old_path is some(from) {
    @moved[level].push(:move_folder(from, arrival))
  } else {
    @made.push(:make_folder(arrival))
  }

  @paths[level].push(old_path else arrival)
}

fn scan_moves(
  scans: [Scan],
  after: Layout,
  old_paths: [List<Text>],
  new_paths: [List<Text>],
) -> Stage {
  claim if every scan in scans { is_home(scan, after, old_paths, new_paths) } { result.is_empty() }

  // Any other scan is sent to the folder of its document's key.
  claim every scan in scans {
    is_home(scan, after, old_paths, new_paths) or any step in result {
      step is :move_scans(from, to, group)
        and group.has(scan.name)
        and from == path_of(old_paths, scan.folder)
        and to == path_of(new_paths, after.home(scan.key))
    }
  }

  var names = Map<(Place?, Place), List<Text>>()
  for at, scan in scans {
    invariant if every done in scans[..at] { is_home(done, after, old_paths, new_paths) } {
      names.is_empty()
    }

    invariant every done in scans[..at] {
      is_home(done, after, old_paths, new_paths)
        or (names.get((done.folder, after.home(done.key))) is some(group) and group.has(done.name))
    }

    home = after.home(scan.key)
    if path_of(old_paths, scan.folder) != path_of(new_paths, home) {
      names.get_or_insert((scan.folder, home), []).push(scan.name)
    }
  }

  names.map(((from, to), group) => {
    Step.move_scans(path_of(old_paths, from), path_of(new_paths, to), group)
  })
}

fn scan_renames(
  retitled: [Retitled],
  after: Layout,
  old_paths: [List<Text>],
  new_paths: [List<Text>],
) -> Stage {
  retitled.map(page => {
    (from, to) =
      (path_of(old_paths, page.scan.folder), path_of(new_paths, after.home(page.new_key)))
    Step.rename_scan(from, to, page.scan.name, page.new_name)
  })
}

fn drops(level: Size, old_paths: [List<Text>], reuse: Reuse) -> Stage {
  claim has_no_scans(result)

  paths = old_paths.get(level) else return []
  kept = reuse.kept(level)
  var steps = Stage()
  for index, path in paths {
    if not kept.has(index) { steps.push(:drop_folder(path)) }
  }

  steps
}
