// What's true of the folders and scans while their steps are being planned.
part of plan

spec fn Folders.are_only_folders(self) -> Bool {
  has_no_scans(@made) and moves_no_scans(@moved) and moves_no_scans(@relabeled)
}

// While scans move, each folder that's reused is still at its old path.
spec fn are_in_place(paths: [Text], sources: [Size?], old_paths: [Text]) -> Bool {
  paths.size <= sources.size and every index in 0..paths.size {
    if sources[index] is some(source) {
      source < old_paths.size and paths[index] == old_paths[source]
    }
  }
}

spec fn is_home(
  scan: Scan,
  after: Layout,
  old_paths: [List<Text>],
  new_paths: [List<Text>],
) -> Bool {
  path_of(old_paths, scan.folder) == path_of(new_paths, after.home(scan.key))
}
