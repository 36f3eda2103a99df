// Takes back a rename whose new names the disk refuses. No later run could finish it.
//
// The catalog lists the rename until its pages have their old names again. So a lookup sees them
// under either name meanwhile, and the run after an interruption meets the same refusal.
part of mover

pub type NameRefused { cause: io.Error }

pub NameRefused is Shown {
  fn text(self) -> LogLine { "the rename is canceled, as the disk refuses {@cause}" }
}

// exFAT calls such a name invalid, a Windows share may call it missing or deny it, and ZFS says
// that it's badly encoded. A disk that's full or failing may yet do the work.
fn is_refusal(error: io.Error) -> Bool {
  error.reason is :invalid | :missing | :denied
    or FileInfo.take_cause(error.reason)?.name() == "EILSEQ"
}

// Folders are made before pages are renamed, and all else comes after. So this leaves only those
// folders to be dropped.
fn take_back(edit archive: Archive, edit report: Report) {
  work = archive.catalog.unfinished else panic("the rename is still listed")
  var steps_back = Stage()
  for stage in work.stages {
    for step in stage {
      :rename_scan(from, to, name, new_name) = step else continue
      steps_back.push(:rename_scan(to, from, new_name, name))
    }
  }

  do_stage(archive.top, steps_back, edit report)
  report.renamed.clear()

  unfinished = Rearrangement { from: work.from, stages: drops_of_new_folders(archive, work) }
  var catalog = Catalog { ..archive.catalog, layout: work.from, unfinished }
  _ = catalog.renames.pop()
  archive.save(catalog)
}

// The steps that made them may have been crossed off. There's a stage for each level.
fn drops_of_new_folders(archive: Archive, work: Rearrangement) -> List<Stage> {
  old_paths = Set.of(labels.all_paths(archive.alphabet, work.from).flat_map(level => level))
  moves = work.stages.map(stage => stage.filter(step => step is :move_folder(_, _)))
  labels.all_paths(archive.alphabet, archive.catalog.layout).map(level => {
    level.filter_map(path => {
      paths = lookup.earlier_paths(path, moves)
      first = paths[paths.size - 1]
      is_new = not old_paths.has(first) and stat_unless_invalid(archive.top, first)?.kind == :folder
      if is_new { some(Step.drop_folder(first)) } else { none }
    })
  })
}
