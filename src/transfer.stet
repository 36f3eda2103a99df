// Brings scans into the archive, and takes them out.
import file_details
import io
import ./alphabet { Key }
import ./archive { Archive, is_hidden }
import ./filing
import ./labels { file_name, join }
import ./layout { Place }
import ./report { Report }
import ./survey { Survey }

// A file outside the ranges that's to become a scan.
data Arrival { source: Path, name: Text, key: Key }

// Adds files, and all the files below folders. Ranges are split before anything arrives, so that a
// new scan moves only once, and no folder is left crowded if the run is interrupted.
pub fn add(archive_path: Path, sources: [Path], edit report: Report) {
  var archive = filing.open(archive_path, edit report), offered = List<Arrival>()
  for source in sources {
    gather(archive, source, edit offered, edit report) catch e { report.problem(e.unquoted()) }
  }

  survey = Survey.of(archive, homes(archive, offered.map(arrival => arrival.key)), edit report)
  var arrivals = List<Arrival>(), names = Set<Text>()
  for arrival in take offered {
    if survey.has(arrival.name) or names.has(arrival.name) {
      report.problem("{arrival.source} isn't added, as the archive has a scan of that name")
    } else {
      names.add(arrival.name)
      arrivals.push(arrival)
    }
  }

  filing.settle(edit archive, survey, arrivals.map(arrival => arrival.key), edit report)
  var filed = List<Text>(), folders = Set<Text>()
  for arrival in arrivals {
    folder = archive.path(archive.catalog.layout.home(arrival.key))
    path = join(folder, arrival.name)
    if not move_scan(arrival.source, inside(archive_path, path), edit report) { continue }
    filed.push(path)
    folders.add(folder)
  }

  archive.top.sync_all(filed + folders.keys())
  report.added = filed.size
}

// Moves scans out to another folder, and joins the ranges that they leave thin.
pub fn remove(archive_path: Path, names: [Text], to: Path, edit report: Report) {
  var archive = filing.open(archive_path, edit report), moved = List<Path>()
  io.make_folders(to)
  folders = homes(archive, names.map(name => archive.key(name)))
  for at, name in names {
    folder = archive.path(folders[at])
    if not archive.has_scan(folder, name) {
      report.problem("{name} isn't filed in the archive")
    } else if move_scan(inside(archive_path, join(folder, name)), inside(to, name), edit report) {
      moved.push(inside(to, name))
    }
  }

  io.sync_all(moved + [to])
  archive.top.sync_all(Set.of(folders).map(folder => archive.path(folder)))
  report.removed = moved.size
  filing.tidy_folders(edit archive, folders, edit report)
}

fn homes(archive: Archive, keys: [Key]) -> List<Place?> {
  keys.map(key => some(archive.catalog.layout.home(key)))
}

fn gather(archive: Archive, source: Path, edit arrivals: List<Arrival>, edit report: Report) {
  found = io.stat_no_follow(source) else fail io.error(source, :missing)
  if found.kind is not :folder {
    return offer(archive, source, found, edit arrivals, edit report)
  }

  for entry in io.walk(source, below => not is_hidden(file_name(below))) {
    if entry.stat.kind is :folder or is_hidden(file_name(entry.name)) { continue }
    offer(archive, entry.path, entry.stat, edit arrivals, edit report)
  }
}

fn offer(
  archive: Archive,
  source: Path,
  found: io.Stat,
  edit arrivals: List<Arrival>,
  edit report: Report,
) {
  name = copy file_name("{source}")
  if found.kind is not :file or is_hidden(name) {
    report.problem("{source} isn't added, as it's hidden or isn't a regular file")
  } else if io.is_open_for_writing(source) == true {
    report.problem("{source} isn't added, as it's still being written")
  } else {
    arrivals.push(Arrival { source, key: archive.key(name), name })
  }
}

fn inside(folder: Path, path: Str) -> Path {
  folder.inside(path) else panic("labels and the names of files are never empty, . or ..")
}

// Returns true if the scan is now at `to`, which never replaces a file. The caller syncs that name.
fn move_scan(from: Path, to: Path, edit report: Report) -> Bool {
  io.rename_new(from, to, durable: false) catch e {
    if e.reason is :cross_device { return move_between_disks(from, to, edit report) }
    report.problem("{from} can't be moved: {e.unquoted()}")
    return false
  }

  true
}

fn move_between_disks(from: Path, to: Path, edit report: Report) -> Bool {
  before = io.stat(from)
  file_details.copy_new(from, to) catch e {
    report.problem("{from} can't be copied: {e.unquoted()}")
    return false
  }

  {
    if io.stat(from) != before { fail io.error(from, :changed) }
    io.remove(from)
  } catch e {
    report.problem("{from} was copied, but the original stays: {e.unquoted()}")
  }

  true
}
