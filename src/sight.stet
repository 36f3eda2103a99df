// What a lookup sees in the folders. Once a rename has begun, each page goes by its new name, even
// if the disk still has the old one.
import io
import ./alphabet { Key }
import ./archive { Archive, is_scan }
import ./documents { is_spread }
import ./spellings { composed }

// The names are by folder and name, and are those of the pages that the saved steps are to rename.
pub type Sight {
  pub readonly new_names: Map<(Text, Text), Text> = Map(),
  pub readonly old_names: Map<(Text, Text), Text> = Map(),
  documents: Map<Text, Set<Key>> = Map(),  // in each folder that has been read
  spreads: Map<Text, Set<Key>> = Map(),    // the same, for the early keys of spreads
  names: Map<Text, Spellings> = Map(),     // the same, for the scans themselves
}

// The names of a folder's scans, by their composed forms.
type Spellings = Map<Text, List<Text>>

pub fn Sight.of(archive: Archive) -> Sight {
  claim if archive.catalog.unfinished is none {
    result.new_names.is_empty() and result.old_names.is_empty()
  }

  var sight = Sight {}
  work = archive.catalog.unfinished else return sight
  for stage in work.stages {
    for step in stage {
      :rename_scan(from, _, name, new_name) = step else continue
      sight.new_names[(from, name)] = new_name
      sight.old_names[(from, new_name)] = name
    }
  }

  sight
}

pub fn Sight.has_scan(self, archive: Archive, folder: Str, name: Str) -> Bool {
  // The scan has been seen under this name, or under the one that it's still to be renamed from.
  claim if succeeds and result {
    Archive.has_scan(_, folder, name) returned true
      or (@old_names.get((folder, name)) is some(was)
        and Archive.has_scan(_, folder, was) returned true)
  }

  // Both have been looked for, unless this is a name that a rename has done away with.
  claim if succeeds and not result {
    (Archive.has_scan(_, folder, name) returned false or @new_names.has((folder, name)))
      and if @old_names.get((folder, name)) is some(was) {
        Archive.has_scan(_, folder, was) returned false
      }
  }

  if @old_names.get((folder, name)) is some(was) and archive.has_scan(folder, was) { return true }
  not @new_names.has((folder, name)) and archive.has_scan(folder, name)
}

// Returns the names of the folder's scans that are this one, however they're spelled.
pub fn Sight.spellings_of(edit self, archive: Archive, folder: Str, name: Str) -> List<Text> {
  @read(archive, folder)
  @names[folder].get(composed(name)) else []
}

pub fn Sight.has_spelling(edit self, archive: Archive, folder: Str, name: Str) -> Bool {
  not @spellings_of(archive, folder, name).is_empty()
}

// Thousands of documents may once have had one title, so each folder is read only once.
pub fn Sight.has_page(edit self, archive: Archive, folder: Str, key: Key) -> Bool {
  if not @documents.has(folder) {
    @documents[folder] = Set.of(@names_in(archive, folder).map(name => archive.key(name)))
  }

  @documents[folder].has(key)
}

pub fn Sight.has_spread(edit self, archive: Archive, folder: Str, early_key: Key) -> Bool {
  if not @spreads.has(folder) {
    names = @names_in(archive, folder).filter(name => is_spread(name))
    @spreads[folder] = Set.of(names.map(name => archive.early_key(name)))
  }

  @spreads[folder].has(early_key)
}

fn Sight.names_in(edit self, archive: Archive, folder: Str) -> List<Text> {
  @read(archive, folder)
  @names[folder].keys()
}

fn Sight.read(edit self, archive: Archive, folder: Str) {
  if @names.has(folder) { return }
  entries = archive.top.list(folder) catch io.Error { reason: :missing | :not_folder, .. } { [] }
  names = entries.filter(is_scan).map(scan => @new_names.get((folder, scan.name)) else scan.name)
  @names[folder] = Set.of(names).keys().group_by(name => composed(name))
}
