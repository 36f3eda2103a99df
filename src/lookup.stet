// Finds a name's folder without changing anything, even if a rearrangement was interrupted.
import io
import ./alphabet { Key }
import ./archive { Archive, is_scan }
import ./labels
import ./plan { Stage }

pub type Answer =
  | found(folders: List<Text>)  // more than one only while a document's pages are on the move
  | belongs_in(folder: Text)

// Looks for a scan of this name, and failing that, for any pages of the same document.
pub fn find(archive: Archive, name: Str) -> Answer {
  key = archive.key(name)
  folders = folders_to_search(archive, key)
  for folder in folders {
    if archive.has_scan(folder, name) { return :found([folder]) }
  }

  // A document's own title may end with what looks like an extension or a page number.
  for document in Set.of([archive.alphabet.key(name), key]) {
    with_pages =
      folders_to_search(archive, document).filter(folder => has_page(archive, folder, document))
    if not with_pages.is_empty() { return :found(with_pages) }
  }

  :belongs_in(present_home(archive, key))
}

fn has_page(archive: Archive, folder: Str, key: Key) -> Bool {
  entries = archive.top.list(folder) catch io.Error { reason: :missing | :not_folder, .. } { [] }
  entries.any(entry => is_scan(entry) and archive.key(entry.name) == key)
}

fn folders_to_search(archive: Archive, key: Key) -> List<Text> {
  home = archive.path(archive.catalog.layout.home(key))
  work = archive.catalog.unfinished else return with_folders_above([home])
  with_folders_above(possible_folders(home, work.stages))
}

// Returns a folder that's there today: the new range's if it has been made, or else the old one's.
fn present_home(archive: Archive, key: Key) -> Text {
  home = archive.path(archive.catalog.layout.home(key))
  work = archive.catalog.unfinished else return home
  for path in earlier_paths(home, work.stages) {
    if archive.top.exists(path) { return path }
  }

  labels.path(archive.alphabet, work.from, work.from.home(key))
}

// Returns the paths that a folder has on its way through the stages, from the last to the first.
fn earlier_paths(folder: Str, stages: [Stage]) -> List<Text> {
  var paths: List<Text> = [folder]
  for stage in reverse stages {
    for step in stage {
      :move_folder(from, to) = step else continue
      rest = paths[paths.size - 1].strip_prefix(to) else continue
      if rest.is_empty() or rest.starts_with("/") {
        paths.push("{from}{rest}")
        break
      }
    }
  }

  paths
}

// Returns where a folder's scans may be: in any of its earlier paths, or in a folder from which
// they are still to move. Scans move before any folder does, so they go to its first path.
fn possible_folders(folder: Str, stages: [Stage]) -> List<Text> {
  var paths = earlier_paths(folder, stages)
  first = copy paths[paths.size - 1]
  for stage in stages {
    for step in stage {
      if step is :move_scans(from, to, _) and to == first { paths.push(from) }
    }
  }

  paths
}

// A scan that was put in a folder of ranges by hand stays there until the next tidy.
fn with_folders_above(paths: [Text]) -> List<Text> {
  var folders = Set.of(paths)
  for path in paths {
    var above: Str = path
    while not above.is_empty() {
      above = labels.parent(above)
      folders.add(above)
    }
  }

  folders.keys()
}
