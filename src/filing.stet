// The commands that put an archive in order.
import ./alphabet { Alphabet, Key }
import ./archive { Archive }
import ./balance { Limit, balanced }
import ./catalog { Catalog, Rearrangement }
import ./documents { PageNumbers }
import ./labels
import ./layout { Layout, Place }
import ./mover
import ./plan
import ./report { Report }
import ./survey { Survey }

// Makes a folder an archive, if it isn't one yet, and files the scans that are in it.
pub fn init(
  path: Path,
  alphabet: Alphabet,
  page_numbers: PageNumbers,
  limit: Limit,
  edit report: Report,
) {
  layout = Layout.single()
  first_folder = labels.path(alphabet, layout, Place { level: 0, index: 0 })
  unfinished = Rearrangement { from: layout, stages: [[:make_folder(first_folder)]] }
  catalog = Catalog { letters: alphabet.letters, page_numbers, limit, layout, unfinished }
  var archive = Archive.create(path, catalog)
  mover.finish(edit archive, edit report)
  tidy(edit archive, edit report)
}

// Opens an archive to change it, once any interrupted rearrangement has been finished.
pub fn open(path: Path, edit report: Report) -> Archive {
  var archive = Archive.open_to_edit(path)
  mover.finish(edit archive, edit report)
  archive
}

// Reads every folder, to catch up with whatever has been done by hand.
pub fn tidy(edit archive: Archive, edit report: Report) {
  // A power cut could still take back what a killed run did, and so undo the order that's made
  // here.
  paths = labels.all_paths(archive.alphabet, archive.catalog.layout)
  archive.top.sync_all(paths.flat_map(level => level))

  var folders: List<Place?> = [none]
  for level, ranges in archive.catalog.layout.levels {
    for index in 0..ranges.size() { folders.push(Place { level, index }) }
  }

  tidy_folders(edit archive, folders, edit report)
}

pub fn tidy_folders(edit archive: Archive, folders: [Place?], edit report: Report) {
  survey = Survey.of(archive, folders, edit report)
  settle(edit archive, survey, [], edit report)
}

// Files the survey's scans, and splits and joins ranges to suit them and the pages that are
// arriving. That includes any ranges that an interrupted add was filling.
pub fn settle(edit archive: Archive, take survey: Survey, arriving: [Key], edit report: Report) {
  before = copy archive.catalog.layout
  survey.read(archive, archive.catalog.filling.map(start => some(before.home(start))), edit report)
  after = choose_layout(archive, edit survey, arriving, edit report)
  stages = plan.stages(archive.alphabet, before, after, survey.scans, survey.unread(before))
  mover.rearrange(edit archive, after, stages, edit report)
  if not archive.catalog.filling.is_empty() {
    archive.save(Catalog { ..archive.catalog, filling: [] })
  }
}

// Widens the survey until it has all the folders that the new layout is about.
pub fn choose_layout(
  archive: Archive,
  edit survey: Survey,
  arriving: [Key],
  edit report: Report,
) -> Layout {
  before = archive.catalog.layout
  loop {
    after = balanced(before, survey.documents(archive, arriving), archive.catalog.limit)
    if not survey.widen(archive, after, edit report) { return after }
  }
}
