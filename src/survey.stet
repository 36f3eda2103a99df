// Reads the folders that a change is about, and no others, so that it stays quick in a large
// archive.
import io
import ./alphabet { Key }
import ./archive { Archive, is_hidden, is_scan }
import ./balance { Document }
import ./labels { join }
import ./layout { Layout, Place }
import ./report { Report, notice }
import ./scans { Scan, documents_of }
import ./spellings { composed }

// The home of each of the scans is among the folders that were read.
pub type Survey {
  pub readonly scans: List<Scan> = [],
  names: Map<Text, Place?> = Map(),  // the scans' folders, by their composed names
  folders: Set<Place?> = Set(),
  reach: Size = 0,  // how many more folders the next widening reads on each side

  // In a rename, the scans of both titles are kept apart from the others, and count as one
  // document.
  retitling: Retitling? = none,
  pub readonly pages: Set<Scan> = Set(),
}

data Retitling { from: Key, to: Key }

pub fn Survey.of(archive: Archive, folders: [Place?], edit report: Report) -> Survey {
  var survey = Survey {}
  survey.read(archive, folders, edit report)
  survey
}

// Reads the shelves of both titles. From the folders above those it takes only their own pages,
// since filing the other scans there would disturb other ranges.
pub fn Survey.for_rename(archive: Archive, from: Key, to: Key, edit report: Report) -> Survey {
  layout = archive.catalog.layout
  var survey = Survey { retitling: Retitling { from, to } }
  shelves = archive.shelves(from) + archive.shelves(to)
  survey.read(archive, shelves.map(place => some(place)), edit report)
  for folder in Set.of(
    shelves.flat_map(place => folders_above(layout, layout.range(place).start))
  ) {
    for entry in archive.top.list(archive.path(folder)).filter(is_scan) {
      scan = Scan { name: entry.name, key: archive.key(entry.name), folder }
      if survey.is_page(scan) { survey.pages.add(scan) }
    }
  }

  survey
}

fn folders_above(layout: Layout, key: Key) -> List<Place?> {
  var folders: List<Place?> = [none]
  for level in 1..layout.depth() {
    folders.push(Place { level, index: layout.levels[level].locate(key) })
  }

  folders
}

fn Survey.is_page(self, scan: Scan) -> Bool {
  @retitling is some(keys) and (scan.key == keys.from or scan.key == keys.to)
}

// Reads these folders, and the homes of any scans in them that belong elsewhere. Folders of scans
// are read with their neighbors, which they may have to join.
pub fn Survey.read(edit self, archive: Archive, folders: [Place?], edit report: Report) {
  layout = archive.catalog.layout
  var waiting = Set.of(folders.flat_map(folder => with_neighbors(layout, folder)))
  var strays = List<Scan>()
  while not waiting.is_empty() {
    for folder in replace(edit waiting, Set()) {
      if @folders.has(folder) { continue }
      @folders.add(folder)
      for scan in take scans_in(archive, folder) {
        home = layout.home(scan.key)
        if @is_page(scan) {
          @pages.add(scan)
        } else if folder == home {
          @add(scan)
        } else {
          waiting.extend(with_neighbors(layout, home))
          strays.push(scan)
        }
      }
    }
  }

  // Of two scans with one name, the one that's already at home is the one that counts.
  for scan in take strays {
    if @names.get(composed(scan.name)) is some(folder) and not scan.is_filed_in(folder) {
      path = archive.top.name_of(join(archive.path(scan.folder), scan.name))
      report.problem("{path} stays where it is, as the archive has another scan of that name")
    } else {
      @add(scan)
    }
  }
}

// The scan's folder and its home have to be among those that were read.
pub fn Survey.add(edit self, take scan: Scan) {
  @names[composed(scan.name)] = scan.folder
  @scans.push(scan)
}

pub fn Survey.has(self, name: Str) -> Bool { @names.has(composed(name)) }

fn with_neighbors(layout: Layout, folder: Place?) -> List<Place?> {
  some(Place { level: 0, index }) = folder else return [folder]
  var places = List<Place?>()
  for near in max(index - 1, 0)..min(index + 2, layout.levels[0].size()) {
    places.push(Place { level: 0, index: near })
  }

  places
}

fn scans_in(archive: Archive, folder: Place?) -> List<Scan> {
  path = archive.path(folder)
  entries = archive.top.list(path) catch io.Error { reason: :missing, .. } {
    archive.top.make_folders(path)
    notice("{archive.top.name_of(path)} was missing, and has been made again, empty")
    return []
  }

  ranges = Set.of(archive.catalog.layout.children(folder).map(child => archive.label(child)))
  var scans = List<Scan>()
  for entry in entries {
    if is_hidden(entry.name) or ranges.has(entry.name) { continue }
    if not is_scan(entry) {
      notice(
        "{archive.top.name_of(join(path, entry.name))} isn't a scan or a range, and is left alone"
      )
    } else if folder is none and archive.top.is_open_for_writing(entry.name) == true {
      notice("{archive.top.name_of(entry.name)} is still being written, and is left for later")
    } else {
      scans.push(Scan { name: entry.name, key: archive.key(entry.name), folder })
    }
  }

  scans
}

// Reads the folders on both sides of each boundary that `after` adds or removes, since those may
// have become thin neighbors, and the folders of ranges that it changes. Returns false if they had
// all been read.
pub fn Survey.widen(edit self, archive: Archive, after: Layout, edit report: Report) -> Bool {
  before = archive.catalog.layout
  var changed = changed_folders_of_ranges(before, after)
  for (one, other) in [(before, after), (after, before)] {
    for level, ranges in one.levels {
      for start in ranges.starts[1..] {
        is_shared = other.levels.get(level) is some(same) and same.has_start(start)
        if not is_shared { changed.push(before.home(start)) }
      }
    }
  }

  count = @folders.size
  @read(archive, changed, edit report)
  if @folders.size == count { return false }

  // Joins can spread through a whole archive, so each widening reads twice as far as the last.
  @read(archive, around(changed, @reach, before.levels[0].size()), edit report)
  @reach = min(2 * @reach + 1, before.levels[0].size())
  true
}

// Returns the folders of scans that are within `reach` of one of these, out of `count` in all.
fn around(folders: [Place?], reach: Size, count: Size) -> List<Place?> {
  indexes = folders.filter_map(folder => if folder?.level == 0 { folder?.index } else { none })
  var places = List<Place?>(), next: Size = 0
  for middle in indexes.sorted() {
    for index in max(next, middle - reach)..min(middle + reach + 1, count) {
      places.push(Place { level: 0, index })
      next = index + 1
    }
  }

  places
}

// A scan that was put in one of these by hand has to be filed now. Afterward the folder may be
// gone, or no longer above the scan's range, where a lookup would see it.
fn changed_folders_of_ranges(before: Layout, after: Layout) -> List<Place?> {
  var places = List<Place?>()
  for level in 1..before.depth() {
    for index, start in before.levels[level].starts {
      is_kept = after.levels.get(level) is some(same)
        and same.range(same.locate(start)) == before.levels[level].range(index)
      if not is_kept { places.push(Place { level, index }) }
    }
  }

  places
}

// Returns the indexes of the folders of scans that haven't been read.
pub fn Survey.unread(self, layout: Layout) -> List<Size> {
  var indexes = List<Size>()
  for index in 0..layout.levels[0].size() {
    if not @folders.has(Place { level: 0, index }) { indexes.push(index) }
  }

  indexes
}

// Returns the documents that were found, with the pages that are about to arrive. A folder that
// wasn't read stands as one document that fills it, since such a folder is neither crowded nor
// thin.
pub fn Survey.documents(self, archive: Archive, arriving: [Key]) -> List<Document> {
  layout = archive.catalog.layout
  var documents = documents_of(@scans.map(scan => scan.key[..]) + arriving.map(key => key[..]))
  if @retitling is some(keys) and not @pages.is_empty() {
    documents.push(Document { key: keys.to, pages: @pages.size })
  }

  for index in @unread(layout) {
    documents.push(Document { key: layout.levels[0].starts[index], pages: archive.catalog.limit })
  }

  documents.sort_by(document => document.key[..])
  documents
}
