// Shows an archive's ranges in its own alphabet's order, which a file manager may not follow.
import ./archive { Archive, is_scan }
import ./layout { Place }

pub type Unfinished {}

pub Unfinished is Shown {
  fn text(self) -> LogLine {
    "a rearrangement was interrupted, so run `shelves tidy` first"
  }
}

// Returns the whole text, so that a pager that's left open doesn't keep the archive locked.
pub fn outline(path: Path) -> Text {
  archive = Archive.open_to_read(path)
  if archive.catalog.unfinished is not none { fail Unfinished {} }
  var text = ""
  add_children(edit text, archive, none, "")
  text
}

fn add_children(edit text: Text, archive: Archive, folder: Place?, indent: Str) {
  for place in archive.catalog.layout.children(folder) {
    if place.level > 0 {
      text.add("{indent}{archive.label(place)}\n")
      add_children(edit text, archive, place, "{indent}    ")
    } else {
      count = archive.top.list(archive.path(place)).count(is_scan)
      text.add("{indent}{archive.label(place)}  ({count.with_noun("scan", "scans")})\n")
    }
  }
}
