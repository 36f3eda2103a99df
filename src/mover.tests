import file_details
import system { FakeDisk }
import ./scans { Scan }
import ./helpers/changes { Change, Sketch }
import ./helpers/samples { empty_catalog, icelandic, layout_of }
import ./helpers/trees { Tree }

with Fs, Disk, FileInfo, FileControl = FakeDisk.new()

// Each file holds its first path.
fn archive_with(paths: [Text]) -> Archive {
  archive = Archive.create("arc", empty_catalog(4))
  for path in paths {
    if not parent(path).is_empty() { archive.top.make_folders(parent(path)) }
    archive.top.save(path, path)
  }

  archive
}

fn files(archive: Archive) -> List<Text> {
  archive.top.walk(enter: _ => true).filter(entry => is_scan(entry)).map(entry => entry.name)
}

fn split() -> List<Stage> {
  [[:make_folder("new")], [:move_scans("old", "new", ["a", "b"])], [:move_folder("old", "kept")]]
}

// Carries on with stages that an earlier run has saved.
fn resume(edit archive: Archive, take stages: List<Stage>, edit report: Report) {
  unfinished = Rearrangement { from: archive.catalog.layout, stages }
  archive.save(Catalog { ..archive.catalog, unfinished })
  finish(edit archive, edit report)
}

test "the stages are done in order, and crossed off" {
  var archive = archive_with(["old/a", "old/b", "old/c"]), report = Report {}
  layout = layout_of([["", "C"]])
  rearrange(edit archive, layout, split(), edit report)
  expect files(archive) == ["kept/c", "new/a", "new/b"]
  expect archive.catalog == Catalog { ..empty_catalog(4), layout }
  expect report == Report { scans_moved: 2, folders_moved: 1 }
}

test "a scan never replaces another, and one that has gone is passed over" {
  var archive = archive_with(["old/a", "new/a"]), report = Report {}
  resume(edit archive, split(), edit report)
  expect files(archive) == ["kept/a", "new/a"] and report.has_problems
  expect archive.top.read_text("new/a") == "new/a"
}

test "a move that was half done is finished" {
  var archive = archive_with(["old/a", "new/b"]), report = Report {}
  file_details.make_hard_link_in(archive.top, "old/a", "new/a")
  resume(edit archive, split(), edit report)
  expect files(archive) == ["new/a", "new/b"] and not report.has_problems
}

fn renames() -> List<Stage> {
  [[:rename_scan("old", "new", "a", "x"), :rename_scan("", "new", "b", "y")]]
}

test "a rename that was half done is finished, and isn't counted as a move" {
  var archive = archive_with(["old/a", "new/y"]), report = Report {}
  if each(true, false) {
    file_details.make_hard_link_in(archive.top, "old/a", "new/x")
  }

  resume(edit archive, renames(), edit report)
  expect files(archive) == ["new/x", "new/y"] and archive.top.read_text("new/x") == "old/a"
  expect report == Report { renamed: [("a", "x")] }
}

test "a file that has taken a page's new name stops the rename until it's moved" {
  var archive = archive_with(["old/a", "b", "new/y"]), report = Report {}
  expect resume(edit archive, renames(), edit report) fails NameInTheWay {
    path: "arc/new/y",
    page: "arc/b",
  }

  archive.top.rename("new/y", "other")
  finish(edit archive, edit report)
  expect files(archive) == ["new/x", "new/y", "other"] and archive.top.read_text("new/y") == "b"
}

test "something in the way stops the work until it's moved" {
  obstacle = each("new", "kept")
  var archive = archive_with(["old/a", "old/c", obstacle]), report = Report {}
  expect rearrange(edit archive, Layout.single(), split(), edit report) fails InTheWay {
    path: "arc/{obstacle}",
  }

  archive.top.rename(obstacle, "other")
  finish(edit archive, edit report)
  expect files(archive) == ["kept/c", "new/a", "other"] and archive.catalog.unfinished is none
}

test "a dropped folder that has more than scans in it is set aside" {
  var archive = archive_with(["x/box/note", "x/scan", "y/box/note"]), report = Report {}
  archive.top.make_folders("z")
  stage: Stage = [:drop_folder("x"), :drop_folder("y"), :drop_folder("z")]
  rearrange(edit archive, Layout.single(), [stage], edit report)
  expect files(archive) == ["(set aside)/1/box/note", "(set aside)/2/box/note", "scan"]
  expect archive.top.list_names() == ["(set aside)", ".shelves", "scan"]
}

test "scans that the plan doesn't know of stay where a tidy will see them" (sketch: Sketch) {
  change = sketch.change()
  var archive = change.create_archive(), report = Report {}
  folders = labels.all_paths(icelandic(), change.before).flat_map(level => level)
  for number, folder in folders { archive.top.save("{folder}/late {number}", "") }
  rearrange(edit archive, change.after, change.stages(), edit report)

  ranges = labels.all_paths(icelandic(), change.after).flat_map(level => level)
  expect files(archive).size == change.scans.size + folders.size and not report.has_problems
  for path in files(archive) { expect parent(path) == "" or ranges.has(parent(path)) }
}

test "each scan reaches its range whatever else has its name, and no file is lost" (seed: Int) {
  change = Change.draw(seed, each(2, 3))
  var archive = change.create_archive(), report = Report {}
  folders = labels.all_paths(icelandic(), change.before)[0]
  for scan in change.scans {
    home = change.before.home(scan.key).index
    for folder in folders[max(home - 1, 0)..].first_items(3) {
      path = join(folder, scan.name)
      if not archive.top.exists(path) { archive.top.save(path, "another", durable: false) }
    }
  }

  count = files(archive).size
  rearrange(edit archive, change.after, change.stages(), edit report)
  expect files(archive).size == count
  for scan in change.scans {
    home = archive.path(change.after.home(scan.key))
    expect archive.top.read_text(join(home, scan.name)) == scan.name
  }
}

test "a folder that's where any new range is to go is left as it was" (sketch: Sketch, pick: u8) {
  change = sketch.change()
  var archive = change.create_archive(), report = Report {}
  free = labels.all_paths(icelandic(), change.after)
    .flat_map(level => level)
    .filter(path => { parent(path) == "" and not archive.top.exists(path) })

  if free.is_empty() { return }
  theirs = free[pick % free.size]
  archive.top.make_folders(theirs)
  archive.top.save("{theirs}/notes", "")
  expect rearrange(edit archive, change.after, change.stages(), edit report) fails InTheWay {
    path: "arc/{theirs}",
  }

  expect archive.top.list_names(theirs) == ["notes"]
}

test "hidden files change nothing that a visitor sees, and are kept" (sketch: Sketch) {
  change = sketch.change()
  var archive = change.create_archive(), report = Report {}
  folders = labels.all_paths(icelandic(), change.before).flat_map(level => level)
  for folder in folders { archive.top.save("{folder}/.part", "") }
  rearrange(edit archive, change.after, change.stages(), edit report)

  paths = archive.top.walk(enter: _ => true).map(entry => entry.name)
  filed = change.scans.map(scan => Scan { ..scan, folder: change.after.home(scan.key) })
  expect Set.of(paths.filter(path => not "/{path}".contains("/.")))
    == Set.of(Tree.of(change.after, filed).ids.keys())
  expect paths.count(path => path.ends_with("/.part")) == folders.size
}
