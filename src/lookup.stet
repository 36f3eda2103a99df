// Finds a name's folder without changing anything, even if a rearrangement was interrupted.
part lookup_rules

import ./alphabet { Key }
import ./archive { Archive }
import ./labels
import ./layout { Place }
import ./plan { Stage, Step }
import ./sight { Sight }

pub type Answer =
  | found(folders: List<Text>)  // more than one only until a document's pages have been gathered
  | only_other_pages(folders: List<Text>)
  | belongs_in(folder: Text)

// Looks for a scan of this name, in this spelling and then in others, then for a document with this
// title, and then for any pages of the document that such a scan would belong to.
pub fn find(archive: Archive, edit sight: Sight, name: Str) -> Answer {
  claim never uses files except [files.read]

  // A name is only said to be in a folder where it has been seen, or a page with that title has.
  claim if succeeds and result is :found(folders) {
    folders.size > 0 and every folder in folders {
      Sight.has_scan(_, _, folder, name) returned true
        or Sight.has_spelling(_, _, folder, name) returned true
        or any Sight.has_page(_, _, seen_in, document) returned true {
          seen_in == folder and document == archive.alphabet.key(name)
        }
    }
  }

  claim if succeeds and result is :only_other_pages(folders) {
    folders.size > 0 and every folder in folders {
      any Sight.has_page(_, _, seen_in, document) returned true {
        seen_in == folder and document == archive.key(name)
      }
    }
  }

  // Every folder in which the scan may be is looked in, until it's seen. That one is the answer.
  claim if succeeds {
    (result is :found([folder]) and Sight.has_scan(_, _, folder, name) returned true)
      or every folder in folders_to_search(archive, archive.key(name)) {
        Sight.has_scan(_, _, folder, name) returned false
      }
  }

  // The search doesn't give up on the scan until it has looked for the other spellings too.
  claim if succeeds and result is not :found(_) {
    every folder in folders_to_search(archive, archive.key(name)) {
      Sight.has_spelling(_, _, folder, name) returned false
    }
  }

  key = archive.key(name)
  if search(archive, edit sight, folders_to_search(archive, key), name) is some(seen) {
    return :found([seen.folder])
  }

  // A document's own title may end with what looks like an extension or a page number.
  with_title = folders_of(archive, edit sight, archive.alphabet.key(name))
  if not with_title.is_empty() { return :found(with_title) }

  with_pages = folders_of(archive, edit sight, key)
  if not with_pages.is_empty() { return :only_other_pages(with_pages) }

  :belongs_in(present_home(archive, key))
}

// Returns the key of the document that `find` finds by this name, if it finds one. All spellings of
// a name have one key, so unlike `find`, it stops at the first folder that has any.
pub fn document(archive: Archive, name: Str) -> Key? {
  var sight = Sight.of(archive)
  key = archive.key(name)
  for folder in folders_to_search(archive, key) {
    if search(archive, edit sight, [folder], name) is not none { return key }
  }

  title = archive.alphabet.key(name)
  if folders_of(archive, edit sight, title).is_empty() { none } else { title }
}

// Returns the path of the filed scan with this very name, or else those of its other spellings.
// Unlike `find`, it passes over a scan that's loose or misfiled, and it gathers the other spellings
// from each folder, so that `remove` can refuse to guess between them.
pub fn filed_paths(archive: Archive, edit sight: Sight, name: Str) -> List<Text> {
  var others = List<Text>()
  for place in archive.filing_places(name) {
    seen = search(archive, edit sight, [archive.path(place)], name) else continue
    if seen.is_exact { return [labels.join(seen.folder, name)] }

    // The sight reads each folder once, and a scan may have been taken away since.
    for spelling in sight.spellings_of(archive, seen.folder, name) {
      if archive.has_scan(seen.folder, spelling) { others.push(labels.join(seen.folder, spelling)) }
    }
  }

  others
}

// It `is_exact` if the scan is spelled just as it was asked for.
data Sighting { folder: Text, is_exact: Bool }

// Says which of the folders has the scan of this name. The exact spelling wins wherever it is, and
// is found without reading a folder.
fn search(archive: Archive, edit sight: Sight, folders: [Text], name: Str) -> Sighting? {
  claim if succeeds and result is some(seen) {
    if seen.is_exact {
      Sight.has_scan(_, _, seen.folder, name) returned true
    } else {
      Sight.has_spelling(_, _, seen.folder, name) returned true
    }
  }

  claim if succeeds and result?.is_exact != true {
    every folder in folders { Sight.has_scan(_, _, folder, name) returned false }
  }

  claim if succeeds and result is none {
    every folder in folders { Sight.has_spelling(_, _, folder, name) returned false }
  }

  for folder in folders {
    if sight.has_scan(archive, folder, name) { return Sighting { folder, is_exact: true } }
  }

  for at, folder in folders {
    invariant every done in folders[..at] { Sight.has_spelling(_, _, done, name) returned false }

    if sight.has_spelling(archive, folder, name) { return Sighting { folder, is_exact: false } }
  }

  none
}

// Returns the folders that have a page of the document.
pub fn folders_of(archive: Archive, edit sight: Sight, key: Key) -> List<Text> {
  folders_to_search(archive, key).filter(folder => sight.has_page(archive, folder, key))
}

// Returns the folders that have a spread with this early title.
pub fn folders_of_spread(archive: Archive, edit sight: Sight, early_title: Str) -> List<Text> {
  early_key = archive.alphabet.key(early_title)
  folders = folders_to_search(archive, archive.key(early_title))
  folders.filter(folder => sight.has_spread(archive, folder, early_key))
}

fn folders_to_search(archive: Archive, key: Key) -> List<Text> {
  spec range = archive.path(archive.catalog.layout.home(key))
  claim result.has(range)
  claim if archive.catalog.unfinished is some(work) { covers_the_way(result, range, work.stages) }

  // The same goes for each other folder in which its spreads may have been filed.
  claim every place in archive.shelves(key) { is_searched(result, archive, place) }

  var folders = List<Text>()
  shelves = archive.shelves(key)
  for at, place in shelves {
    invariant every done in shelves[..at] { is_searched(folders, archive, done) }

    shelf = archive.path(place)
    if archive.catalog.unfinished is some(work) {
      folders.append(possible_folders(shelf, work.stages))
    } else {
      folders.push(shelf)
    }
  }

  with_folders_above(folders)
}

// Returns a folder that's there today: the new range's if it has been made, or else the old one's.
fn present_home(archive: Archive, key: Key) -> Text {
  home = archive.path(archive.catalog.layout.home(key))
  work = archive.catalog.unfinished else return home

  // Only the first stage can have begun, and the folder's later paths may still be another's.
  for done in 0..=min(1, work.stages.size) {
    paths = earlier_paths(home, work.stages[done..])
    path = paths[paths.size - 1]
    if archive.top.stat(path)?.kind == :folder { return path }
  }

  labels.path(archive.alphabet, work.from, work.from.home(key))
}

// Returns the paths that a folder has on its way through the stages, from the last to the first.
pub fn earlier_paths(folder: Str, stages: [Stage]) -> List<Text> {
  claim result.size > 0 and result[0] == folder
  claim every trail: List<Text> {
    if is_trail(trail, folder, stages) {
      result[result.size - 1] == trail[0] and every path in trail { result.has(path) }
    }
  }

  var paths: List<Text> = [folder]
  for at, stage in reverse stages {
    invariant every trail: List<Text> {
      if is_trail(trail, folder, stages) {
        paths[paths.size - 1] == trail[at]
          and every later in at..trail.size { paths.has(trail[later]) }
      }
    }

    if path_before(stage, paths[paths.size - 1]) is some(path) { paths.push(path) }
  }

  paths
}

// Returns none if the stage moves neither the folder, nor one that it's in.
fn path_before(stage: Stage, folder: Str) -> Text? {
  claim every was: Text {
    if leads(stage, was, folder) { (result else folder) == was }
  }

  for step in stage {
    :move_folder(from, to) = step else continue
    rest = folder.strip_prefix(to) else continue
    if rest.is_empty() or rest.starts_with("/") { return "{from}{rest}" }
  }

  none
}

// Returns where a folder's scans may be: in any of its earlier paths, or in a folder from which
// they are still to move. Scans move before any folder does, so they go to its first path.
fn possible_folders(folder: Str, stages: [Stage]) -> List<Text> {
  claim result.has(folder) and covers_the_way(result, folder, stages)

  var paths = earlier_paths(folder, stages)
  first = copy paths[paths.size - 1]
  for at, stage in stages {
    invariant every done in stages[..at] { has_sources(paths, done, first) }

    for step_at, step in stage {
      invariant has_sources(paths, stage[..step_at], first)

      if step is :move_scans(from, to, _) | :rename_scan(from, to, _, _) and to == first {
        paths.push(from)
      }
    }
  }

  paths
}

// A scan that was put in a folder of ranges by hand stays there until the next tidy.
fn with_folders_above(paths: [Text]) -> List<Text> {
  claim every path in paths { result.has(path) }

  var folders = Set.of(paths)
  for path in paths {
    var above: Str = path
    while not above.is_empty() {
      above = labels.parent(above)
      folders.add(above)
    }
  }

  folders.keys()
}
