// Brings scans into the archive, and takes them out.
import file_details
import io
import ./alphabet { Key }
import ./archive { Archive, ScanName, is_hidden, is_scan_name }
import ./catalog { Catalog }
import ./filing
import ./labels { file_name, join, parent }
import ./layout { Place }
import ./report { Report }
import ./scans { Scan }
import ./sight { Sight }
import ./spellings { composed }
import ./survey { Survey }

// A file that's to become a scan. It `may_move` if it could be in one of the archive's folders.
data Arrival { source: Path, name: ScanName, key: Key, may_move: Bool }

// Adds files, and all the files below folders. Ranges are split before anything arrives from
// outside, so that a new scan moves only once, and no folder is left crowded if the run is
// interrupted. Files from inside the archive go first, while their paths still hold.
pub fn add(archive_path: Path, sources: [Path], edit report: Report) {
  var archive = filing.open(archive_path, edit report), offered = List<Arrival>()
  for source in sources {
    gather(archive, archive_path, source, edit offered, edit report) catch e {
      report.problem(e.unquoted())
    }
  }

  var survey =
    Survey.of(archive, shelves(archive, offered.map(arrival => arrival.key)), edit report)
  var early = List<Arrival>(), late = List<Arrival>(), names = Set<Text>()
  for arrival in take offered {
    if survey.has(arrival.name) or names.has(composed(arrival.name)) {
      report.problem("{arrival.source} isn't added, as the archive has a scan of that name")
    } else {
      names.add(composed(arrival.name))
      if arrival.may_move { early.push(arrival) } else { late.push(arrival) }
    }
  }

  if not early.is_empty() { note_filling(edit archive, early) }
  for scan in shelve(archive, archive_path, early, edit report) { survey.add(scan) }
  keys = late.map(arrival => arrival.key)
  filing.settle(edit archive, survey, keys, edit report)
  if shelve(archive, archive_path, late, edit report).size < late.size {
    // The room that was made for a scan that didn't come may have left ranges thin.
    filing.tidy_folders(edit archive, shelves(archive, keys), edit report)
  }
}

// If the run is interrupted, the next one won't be offered the scans that have moved. So the
// catalog has to tell it which ranges they may have crowded.
fn note_filling(edit archive: Archive, arrivals: [Arrival]) {
  layout = archive.catalog.layout
  var starts = Set.of(archive.catalog.filling)
  for arrival in arrivals { starts.add(layout.range(layout.home(arrival.key)).start) }
  archive.save(Catalog { ..archive.catalog, filling: starts.keys() })
}

// Moves files to their ranges, durably, and returns those that got there.
fn shelve(
  archive: Archive,
  archive_path: Path,
  arrivals: [Arrival],
  edit report: Report,
) -> List<Scan> {
  var scans = List<Scan>(), paths = List<Path>(), folders = Set<Text>()
  var sources = Map<Text, Path>()  // one from each folder that has lost any
  for arrival in arrivals {
    home = archive.catalog.layout.home(arrival.key)
    folder = archive.path(home)
    path = inside(archive_path, join(folder, arrival.name))
    if not move_scan(arrival.source, path, edit report) { continue }
    scans.push(Scan { name: arrival.name, key: arrival.key, folder: home })
    paths.push(path)
    folders.add(folder)
    sources[parent("{arrival.source}")] = arrival.source
  }

  sync_scans(paths)
  archive.top.sync_all(folders.keys())
  for _, source in sources { io.sync_parent(source) }
  report.added += scans.size
  scans
}

pub type PartOfArchive { folder: Text }

pub PartOfArchive is Shown {
  fn text(self) -> LogLine {
    "{@folder} is part of the archive, so choose another folder for --to"
  }
}

// Moves scans out to another folder, and joins the ranges that they leave thin.
pub fn remove(archive_path: Path, names: [Text], to: Path, edit report: Report) {
  var archive = filing.open(archive_path, edit report), moved = List<Path>()
  if is_rearranged(archive, archive_path, to) { fail PartOfArchive { folder: "{to}" } }
  io.make_folders(to)
  folders = shelves(archive, names.map(name => archive.key(name)))
  var sight = Sight.of(archive), gone = Set<Text>()
  for asked in names {
    // A scan that's named twice mustn't take another spelling of its name along.
    found = if gone.has(asked) { [] } else { filed_as(archive, edit sight, asked) }
    [path] = found else {
      report.problem(
        if found.is_empty() {
          "{asked} isn't filed in the archive"
        } else {
          "{asked} is filed in several other spellings, so give one of those"
        }
      )
      continue
    }

    name = file_name(path)
    if move_scan(inside(archive_path, path), inside(to, name), edit report) {
      moved.push(inside(to, name))
      gone.add(name)
    }
  }

  sync_scans(moved)
  io.sync_all([to])
  archive.top.sync_all(Set.of(folders).map(folder => archive.path(folder)))
  report.removed = moved.size
  filing.tidy_folders(edit archive, folders, edit report)
}

// Returns the path of the scan with this very name, or else those of its other spellings. A spread
// may still be where it was filed as a document of its own.
fn filed_as(archive: Archive, edit sight: Sight, name: Str) -> List<Text> {
  var others = Set<Text>()
  for key in [archive.key(name), archive.early_key(name)] {
    folder = archive.path(archive.catalog.layout.home(key))
    if archive.has_scan(folder, name) { return [join(folder, name)] }
    for spelling in sight.spellings_of(archive, folder, name) {
      if archive.has_scan(folder, spelling) { others.add(join(folder, spelling)) }
    }
  }

  others.keys()
}

// Returns true if what's put in the folder would be filed again, or be moved along with a range.
fn is_rearranged(archive: Archive, archive_path: Path, folder: Path) -> Bool {
  if not io.is_within(folder, archive_path) { return false }
  io.is_within(archive_path, folder) or archive.catalog.layout.children(none).any(place => {
    io.is_within(folder, inside(archive_path, archive.label(place)))
  })
}

// A scan that this user may move but not read can't be synced, which mustn't stop the rest.
fn sync_scans(paths: [Path]) {
  io.sync_all(paths) catch io.Error { reason: :denied, .. } {
    for path in paths {
      io.sync_all([path]) catch io.Error { reason: :denied, .. } {}
    }
  }
}

fn shelves(archive: Archive, keys: [Key]) -> List<Place?> {
  Set.of(keys).keys().flat_map(key => archive.shelves(key)).map(place => some(place))
}

fn gather(
  archive: Archive,
  archive_path: Path,
  source: Path,
  edit arrivals: List<Arrival>,
  edit report: Report,
) {
  found = io.stat_no_follow(source) else fail io.error(source, :missing)
  may_move = io.is_within(source, archive_path) or io.is_within(archive_path, source)
  if found.kind is not :folder {
    return offer(archive, source, found, may_move, edit arrivals, edit report)
  }

  entries = io.walk(
    source,
    enter: below => not is_hidden(file_name(below)),
    on_failure: (_, e) => report.problem(e.unquoted()),
  )

  for entry in entries {
    if entry.stat.kind is :folder or is_hidden(file_name(entry.name)) { continue }
    offer(archive, entry.path, entry.stat, may_move, edit arrivals, edit report)
  }
}

fn offer(
  archive: Archive,
  source: Path,
  found: io.Stat,
  may_move: Bool,
  edit arrivals: List<Arrival>,
  edit report: Report,
) {
  name = copy file_name("{source}")
  if found.kind is not :file or not is_scan_name(name) {
    report.problem("{source} isn't added, as it's hidden or isn't a regular file")
  } else if io.is_open_for_writing(source) == true {
    report.problem("{source} isn't added, as it's still being written")
  } else {
    arrivals.push(Arrival { source, key: archive.key(name), name, may_move })
  }
}

fn inside(folder: Path, path: Str) -> Path {
  folder.inside(path) else panic("labels and the names of files are never empty, . or ..")
}

// Returns true if the scan is now at `to`, which never replaces a file. The caller syncs that name.
fn move_scan(from: Path, to: Path, edit report: Report) -> Bool {
  io.rename_new(from, to, durable: false) catch e {
    if e.reason is :cross_device { return move_between_disks(from, to, edit report) }
    report.problem("{from} can't be moved: {e.unquoted()}")
    return false
  }

  true
}

// A writer doesn't follow a copy, so a scan that's being written has to stay where it is.
fn move_between_disks(from: Path, to: Path, edit report: Report) -> Bool {
  has_moved = move_if_at_rest(from, to, edit report) catch e {
    report.problem("{from} can't be copied: {e.unquoted()}")
    return false
  }

  if not has_moved {
    report.problem("{from} isn't moved, as it's still being written")
  }

  has_moved
}

fn move_if_at_rest(from: Path, to: Path, edit report: Report) -> Bool {
  before = io.stat(from) else fail io.error(from, :missing)
  if not is_at_rest(from, before) { return false }
  file_details.copy_new(from, to)

  // Nothing slow may come between this look and the deletion. If the look fails, the copy stays,
  // since the original may have gone.
  {
    if is_at_rest(from, before) {
      io.remove(from)
      return true
    }
  } catch e {
    report.problem("{from} was copied, but the original stays: {e.unquoted()}")
    return true
  }

  io.remove(to) catch e { report.problem("{to} is an unfinished copy: {e.unquoted()}") }
  false
}

// Where Linux can't tell whether a file is open, its date has to be this far from now. That goes
// for either side, since a file server has a clock of its own.
const quiet_time = 1m

// Returns true if nobody is writing the file, and it's still as it was `before`.
fn is_at_rest(path: Path, before: io.Stat) -> Bool {
  claim if succeeds and result {
    (last io.is_open_for_writing(path) returned some(false)
        or last io.is_open_for_writing(path) returned none)
      and last io.stat(path) returned some(found)
      and found == before
  }

  is_recent = (Clock.now() - before.modified.moment()).abs() <= quiet_time
  is_open = io.is_open_for_writing(path) else is_recent

  // This comes second, to see the work of a writer that has only just closed the file.
  found = io.stat(path) else fail io.error(path, :missing)
  not is_open and found == before
}
