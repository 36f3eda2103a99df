// An open archive: its folder, its catalog, and the lock that keeps other runs out meanwhile.
import io
import system
import ./alphabet { Alphabet, Key, gap }
import ./catalog { Catalog }
import ./documents
import ./labels
import ./layout { Place }

const catalog_name = ".shelves"

pub type Archive {
  pub readonly top: io.Folder,
  pub readonly alphabet: Alphabet,
  pub readonly catalog: Catalog,
  lock: io.Lock,
}

pub type Problem = not_an_archive(Text) | damaged(Text) | other_order(Text)

pub Problem is Shown {
  fn text(self) -> LogLine {
    match self {
      :not_an_archive(folder) => "{folder} isn't an archive yet, so run `shelves init` on it"
      :damaged(file) => "{file} is damaged, or was written by a later version"
      :other_order(folder) => "{folder} already has another alphabet or rule for page numbers"
    }
  }
}

// Waits for any run that's changing the archive, and lets other readers in.
pub fn Archive.open_to_read(path: Path) -> Archive {
  top = io.Folder.open_to_read(path)
  lock = top.lock(shared: true)
  load(top, lock)
}

// Waits for all other runs.
pub fn Archive.open_to_edit(path: Path) -> Archive {
  top = io.Folder.open_to_edit(path)
  lock = top.lock()
  load_to_edit(top, lock)
}

// Gives the folder this catalog. If it has one already, only the limit is taken from the new one.
pub fn Archive.create(path: Path, catalog: Catalog) -> Archive {
  top = io.Folder.open_or_create(path)
  lock = top.lock()
  if not top.exists(catalog_name) { top.save(catalog_name, catalog.encode()) }
  var archive = load_to_edit(top, lock)
  had = archive.catalog
  if had.letters != catalog.letters or had.page_numbers != catalog.page_numbers {
    fail Problem.other_order(archive.top.name)
  }

  if had.limit != catalog.limit { archive.save(Catalog { ..had, limit: catalog.limit }) }
  archive
}

fn load_to_edit(take top: io.Folder, take lock: io.Lock) -> Archive {
  // A run that was killed may have left a catalog that a power cut would still take back.
  top.sync()
  load(top, lock)
}

fn load(take top: io.Folder, take lock: io.Lock) -> Archive {
  saved = top.read(catalog_name) catch io.Error { reason: :missing, .. } {
    fail Problem.not_an_archive(top.name)
  }

  catalog = Catalog.decode(saved) else fail Problem.damaged(top.name_of(catalog_name))
  alphabet = Alphabet.parse(catalog.letters)
  Archive { top, alphabet, catalog, lock }
}

// The catalog is durable when this returns.
pub fn Archive.save(edit self, take catalog: Catalog) {
  @top.save(catalog_name, catalog.encode())
  @catalog = catalog
}

// Returns the key of the document that a scan with this name belongs to.
pub fn Archive.key(self, name: Str) -> Key {
  @alphabet.key(documents.title(name, @catalog.page_numbers))
}

// Returns the key that the scan had before spreads were pages. Only a spread's was different.
pub fn Archive.early_key(self, name: Str) -> Key {
  @alphabet.key(documents.early_title(name, @catalog.page_numbers))
}

// Returns the folders in which a document's pages may be filed, of which its home is the first. A
// spread that was filed as a document of its own stays in one of the others until that's surveyed.
pub fn Archive.shelves(self, key: Key) -> List<Place> {
  claim result.has(@catalog.layout.home(key))

  (home, level) = (@catalog.layout.home(key), @catalog.layout.levels[0])
  if level.locate_last(key) == home.index { return [home] }
  var places = Set.of([home])
  for beginning in documents.spread_beginnings {
    invariant places.has(home)

    page = @alphabet.key(beginning)
    for prefix in [concat([key, page]), concat([key, [gap], page])] {
      for index in level.locate(prefix)..=level.locate_last(prefix) {
        places.add(Place { level: 0, index })
      }
    }
  }

  places.keys()
}

pub fn Archive.shelves_of_all(self, keys: [Key]) -> List<Place?> {
  Set.of(keys).keys().flat_map(key => @shelves(key)).map(place => some(place))
}

// Returns those of its document's shelves on which a scan of this name counts as filed: its home,
// and for a spread, the one that it had as a document of its own. On any other it's misfiled.
pub fn Archive.filing_places(self, name: Str) -> List<Place> {
  var places: List<Place> = [@catalog.layout.home(@key(name))]
  places.push_unique(@catalog.layout.home(@early_key(name)))
  places
}

pub fn Archive.path(self, folder: Place?) -> Text {
  labels.path(@alphabet, @catalog.layout, folder)
}

pub fn Archive.label(self, place: Place) -> Text {
  labels.label(@alphabet, @catalog.layout.range(place))
}

// `name` may be any text, even one that no file could have.
pub fn Archive.has_scan(self, folder: Str, name: Str) -> Bool {
  is_scan_name(name) and stat_unless_invalid(@top, labels.join(folder, name))?.kind == :file
}

// Some disks refuse even to look for a name that they don't allow. No file has such a name, so this
// returns none for it.
pub fn stat_unless_invalid(top: io.Folder, path: Str) -> io.Stat? {
  top.stat(path) catch io.Error { reason: :invalid, .. } { none }
}

pub type ScanName = Text where is_scan_name(it)

pub fn is_scan_name(name: Str) -> Bool {
  not name.is_empty() and not name.has('/') and not is_hidden(name)
}

// Hidden files, such as the catalog and the parts of unfinished copies, aren't scans.
pub fn is_hidden(name: Str) -> Bool { name.starts_with(".") }

pub fn is_scan(entry: io.Entry) -> Bool { entry.stat.kind is :file and not is_hidden(entry.name) }
