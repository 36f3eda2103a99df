// Takes scans out of the archive.
import io
import ./archive { Archive }
import ./filing
import ./labels { file_name }
import ./lookup
import ./report { Report }
import ./sight { Sight }
import ./transfer { inside, move_scan, sync_scans }

pub type PartOfArchive { folder: Text }

pub PartOfArchive is Shown {
  fn text(self) -> LogLine {
    "{@folder} is part of the archive, so choose another folder for --to"
  }
}

// Moves scans out to another folder, and joins the ranges that they leave thin.
pub fn remove(archive_path: Path, names: [Text], to: Path, edit report: Report) {
  var archive = filing.open(archive_path, edit report), moved = List<Path>()
  if is_rearranged(archive, archive_path, to) { fail PartOfArchive { folder: "{to}" } }
  io.make_folders(to)
  folders = archive.shelves_of_all(names.map(name => archive.key(name)))
  var sight = Sight.of(archive), gone = Set<Text>()
  for asked in names {
    // A scan that's named twice mustn't take another spelling of its name along.
    found = if gone.has(asked) { [] } else { lookup.filed_paths(archive, edit sight, asked) }
    [path] = found else {
      report.problem(
        if found.is_empty() {
          "{asked} isn't filed in the archive"
        } else {
          "{asked} is filed in several other spellings, so give one of those"
        }
      )
      continue
    }

    name = file_name(path)
    if move_scan(inside(archive_path, path), inside(to, name), edit report).has_arrived {
      moved.push(inside(to, name))
      gone.add(name)
    }
  }

  sync_scans(moved)
  io.sync_all([to])
  archive.top.sync_all(Set.of(folders).map(folder => archive.path(folder)))
  report.removed = moved.size
  filing.tidy_folders(edit archive, folders, edit report)
}

// Returns true if what's put in the folder would be filed again, or be moved along with a range.
fn is_rearranged(archive: Archive, archive_path: Path, folder: Path) -> Bool {
  if not io.is_within(folder, archive_path) { return false }
  io.is_within(archive_path, folder) or archive.catalog.layout.children(none).any(place => {
    io.is_within(folder, inside(archive_path, archive.label(place)))
  })
}
