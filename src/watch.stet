// Keeps an archive tidy as people add and remove scans by hand, by asking Linux what has changed.
import file_watch { TreeWatch }
import io
import system
import tasks
import unix
import ./archive { Archive, is_hidden }
import ./filing
import ./labels { file_name, parent }
import ./layout { Layout, Place }
import ./report { Report, notice }

// Work waits for a lull, so that folders aren't renamed under someone who's copying a batch.
const lull = 1s
const longest_wait = 1m

// The folders in which something has changed, by their paths. The `trees` are those among them that
// have changed themselves. If one has gone, no change is reported for what was in it.
type Changes { folders: Set<Text> = Set(), trees: Set<Text> = Set(), is_everything: Bool = false }

pub type Gone {}

pub Gone is Shown {
  fn text(self) -> LogLine { "the archive has been moved or removed" }
}

// Runs until the program is stopped, which is safe at any moment, or the archive is removed. It
// holds the lock only while it works, so other commands can run meanwhile.
pub fn watch(path: Path) {
  // The watch comes first, or a change just after the first tidy would be missed.
  var watcher = file_watch.watch_tree(path, [])
  catch_up(path, Changes { is_everything: true })
  var has_failed = false
  loop {
    next = next_changes(edit watcher) catch io.Error { reason: :closed, .. } { fail Gone {} }
    var changes = next else return
    if has_failed { changes.is_everything = true }
    has_failed = false
    catch_up(path, changes) catch e {
      notice("{e}")
      has_failed = true
    }
  }
}

// Waits for a change, and then for a lull. Returns none if the task is canceled.
fn next_changes(edit watcher: TreeWatch) -> Changes? {
  var changes = Changes {}
  while changes.folders.is_empty() and not changes.is_everything { changes.add(try watcher.next()) }

  deadline = Clock.monotonic() + longest_wait
  while Clock.monotonic() < deadline {
    changes.add(tasks.limit_waits(lull, () => watcher.next()) else break)
  }

  changes
}

fn Changes.add(edit self, events: [unix.Change]) {
  for event in events {
    path = system.decode_file_name(event.name)
    if event.kind is :events_lost {
      @is_everything = true
    } else if not is_hidden(file_name(path)) {
      @folders.add(if event.is_folder { path } else { parent(path) })
      if event.is_folder { @trees.add(path) }
    }
  }
}

// The program's own moves are reported too. They lead to one more round, which finds nothing to do.
fn catch_up(path: Path, changes: Changes) {
  var report = Report {}
  var archive = filing.open(path, edit report)
  if changes.is_everything {
    filing.tidy(edit archive, edit report)
  } else {
    var folders = List<Place?>()
    for folder in changes.folders {
      range = nearest_range(archive, folder)
      folders.push(range)
      if changes.trees.has(folder) and archive.path(range) == folder {
        add_ranges_below(edit folders, archive.catalog.layout, range)
      }
    }

    filing.tidy_folders(edit archive, folders, edit report)
  }

  if report.scans_moved > 0 or report.folders_moved > 0 or not report.renamed.is_empty() {
    report.print()
  }
}

fn add_ranges_below(edit folders: List<Place?>, layout: Layout, folder: Place?) {
  for child in layout.children(folder) {
    folders.push(child)
    add_ranges_below(edit folders, layout, child)
  }
}

// Returns the deepest range folder that's on a path, or none for the top of the archive.
fn nearest_range(archive: Archive, path: Str) -> Place? {
  var folder: Place? = none
  for name in path.split('/') {
    children = archive.catalog.layout.children(folder)
    folder = children.first_where(child => archive.label(child) == name) else break
  }

  folder
}
