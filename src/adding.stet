// Brings scans into the archive.
import io
import ./alphabet { Key }
import ./archive { Archive, ScanName, is_hidden, is_scan_name }
import ./catalog { Catalog }
import ./filing
import ./labels { file_name, join, parent }
import ./report { Report }
import ./scans { Scan }
import ./spellings { composed }
import ./survey { Survey }
import ./transfer { inside, move_scan, sync_scans }

// A file that's to become a scan. If it `may_be_inside` the archive, a rearrangement could move it.
data Arrival { source: Path, name: ScanName, key: Key, may_be_inside: Bool }

// Adds files, and all the files below folders. Ranges are split before anything arrives from
// outside, so that a new scan moves only once, and no folder is left crowded if the run is
// interrupted. Files from inside the archive go first, while their paths still hold.
pub fn add(archive_path: Path, sources: [Path], edit report: Report) {
  var archive = filing.open(archive_path, edit report), offered = List<Arrival>()
  for source in sources {
    gather(archive, archive_path, source, edit offered, edit report) catch e {
      report.problem(e.unquoted())
    }
  }

  var survey =
    Survey.of(archive, archive.shelves_of_all(offered.map(arrival => arrival.key)), edit report)
  var from_inside = List<Arrival>(), from_outside = List<Arrival>(), names = Set<Text>()
  for arrival in take offered {
    if survey.has(arrival.name) or names.has(composed(arrival.name)) {
      report.problem("{arrival.source} isn't added, as the archive has a scan of that name")
    } else {
      names.add(composed(arrival.name))
      if arrival.may_be_inside { from_inside.push(arrival) } else { from_outside.push(arrival) }
    }
  }

  if not from_inside.is_empty() { note_filling(edit archive, from_inside) }
  for scan in move_in(archive, archive_path, from_inside, edit report) { survey.add(scan) }
  keys = from_outside.map(arrival => arrival.key)
  filing.settle(edit archive, survey, keys, edit report)
  if move_in(archive, archive_path, from_outside, edit report).size < from_outside.size {
    // The room that was made for a scan that didn't come may have left ranges thin.
    filing.tidy_folders(edit archive, archive.shelves_of_all(keys), edit report)
  }
}

// If the run is interrupted, the next one won't be offered the scans that have moved. So the
// catalog has to tell it which ranges they may have crowded.
fn note_filling(edit archive: Archive, arrivals: [Arrival]) {
  layout = archive.catalog.layout
  var starts = Set.of(archive.catalog.filling)
  for arrival in arrivals { starts.add(layout.range(layout.home(arrival.key)).start) }
  archive.save(Catalog { ..archive.catalog, filling: starts.keys() })
}

// Moves files to their ranges, durably, and returns those that got there.
fn move_in(
  archive: Archive,
  archive_path: Path,
  arrivals: [Arrival],
  edit report: Report,
) -> List<Scan> {
  var scans = List<Scan>(), paths = List<Path>(), folders = Set<Text>()
  var sources = Map<Text, Path>()  // one from each folder that has lost any
  for arrival in arrivals {
    home = archive.catalog.layout.home(arrival.key)
    folder = archive.path(home)
    path = inside(archive_path, join(folder, arrival.name))
    if not move_scan(arrival.source, path, edit report).has_arrived { continue }
    scans.push(Scan { name: arrival.name, key: arrival.key, folder: home })
    paths.push(path)
    folders.add(folder)
    sources[parent("{arrival.source}")] = arrival.source
  }

  sync_scans(paths)
  archive.top.sync_all(folders.keys())
  for _, source in sources { io.sync_parent(source) }
  report.added += scans.size
  scans
}

fn gather(
  archive: Archive,
  archive_path: Path,
  source: Path,
  edit arrivals: List<Arrival>,
  edit report: Report,
) {
  found = io.stat_no_follow(source) else fail io.error(source, :missing)
  may_be_inside = io.is_within(source, archive_path) or io.is_within(archive_path, source)
  if found.kind is not :folder {
    return offer(archive, source, found, may_be_inside, edit arrivals, edit report)
  }

  entries = io.walk(
    source,
    enter: below => not is_hidden(file_name(below)),
    on_failure: (_, e) => report.problem(e.unquoted()),
  )

  for entry in entries {
    if entry.stat.kind is :folder or is_hidden(file_name(entry.name)) { continue }
    offer(archive, entry.path, entry.stat, may_be_inside, edit arrivals, edit report)
  }
}

fn offer(
  archive: Archive,
  source: Path,
  found: io.Stat,
  may_be_inside: Bool,
  edit arrivals: List<Arrival>,
  edit report: Report,
) {
  name = copy file_name("{source}")
  if found.kind is not :file or not is_scan_name(name) {
    report.problem("{source} isn't added, as it's hidden or isn't a regular file")
  } else if io.is_open_for_writing(source) == true {
    report.problem("{source} isn't added, as it's still being written")
  } else {
    arrivals.push(Arrival { source, key: archive.key(name), name, may_be_inside })
  }
}
