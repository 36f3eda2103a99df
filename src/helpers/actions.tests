// Drawn things to do to an archive, for the tests that run the real commands.
import random { Rng }
import unicode { nfc }
import server/scenarios { main_host, read_file, remove_file }
import ../catalog { Catalog }
import ../labels { file_name, join, parent }
import ./names { Name }
import ./samples { Lumpy, empty_catalog, icelandic }
import ./scenes { files, init_command, put, read_tree, run_ok, write_catalog }
import ./visitor { Holdings }

pub type LimitUpTo6 = Int where 2 <= it <= 6
type ScanCount = Int where 2 <= it <= 6
type Batch = List<Name> where 1 <= it.size <= 4

// A u8 picks one of the archive's scans or folders.
pub type Action =
  | add(Name)
  | add_batch(Batch)
  | remove(scan: u8, count: ScanCount)
  | remove_document(scan: u8)
  | drop_at_top(Name)
  | drop_anywhere(Name, folder: u8)
  | misfile(scan: u8, folder: u8)
  | remove_beside_misfiled(scan: u8, misfiled: u8)
  | delete_by_hand(scan: u8, count: ScanCount)
  | change_limit(LimitUpTo6)

// Puts the scans in a folder that's to become the archive, and returns the command for that.
pub fn prepare_init(edit holdings: Holdings, names: [Name]) -> Text {
  for name in names { create(edit holdings, "arc", name) }
  init_command(holdings.limit, holdings.has_bare_pages)
}

// Starts a settled archive in which full folders lie beside nearly empty ones.
pub fn start_lumpy(edit rng: Rng, limit: LimitUpTo6, depth: Size) -> Holdings {
  Lumpy { layout, names } = Lumpy.draw(edit rng, limit, depth)
  alphabet = icelandic()
  write_catalog(Catalog { ..empty_catalog(limit), layout })
  for name in names {
    put("arc/{labels.path(alphabet, layout, layout.home(alphabet.key(name)))}", name)
  }

  _ = run_ok("tidy arc")
  Holdings { limit, has_bare_pages: false, titles: Map.of(names, name => (name, name)) }
}

// Does the part that's done by hand, and returns the command that has to follow. `holdings` becomes
// what the archive should have after that.
pub fn Action.prepare(self, edit holdings: Holdings) -> Text {
  match self {
    :add(name) => return prepare_add(edit holdings, [name])
    :add_batch(names) => return prepare_add(edit holdings, names)
    :remove(scan, count) => return prepare_remove(edit holdings, scans_from(scan, count))
    :remove_document(scan) => {
      titles = scans_from(scan, 1).map(path => holdings.titles[file_name(path)])
      pages = files().filter(path => titles.has(holdings.titles[file_name(path)]))
      return prepare_remove(edit holdings, pages)
    }
    :drop_at_top(name) => create(edit holdings, "arc", name)
    :drop_anywhere(name, folder) => create(edit holdings, folder_at(folder), name)
    :misfile(scan, folder) => for path in scans_from(scan, 1) {
      move_by_hand(path, folder_at(folder))
    }
    // Unlike a tidy, this reads only a few folders, and the misfiled scan has to lead it to its
    // home.
    :remove_beside_misfiled(scan, misfiled) => if scans_from(scan, 1) is [path] {
      move_by_hand(scans_from(misfiled, 1)[0], "arc/{parent(path)}")
      return prepare_remove(edit holdings, [path])
    }
    :delete_by_hand(scan, count) => for path in scans_from(scan, count) {
      remove_file("arc/{path}")
      _ = holdings.titles.swap_remove(file_name(path))
    }
    :change_limit(limit) => {
      holdings.limit = limit
      return init_command(limit, holdings.has_bare_pages)
    }
  }

  "tidy arc"
}

// Does nothing if the archive has such a scan in any spelling, or the folder has a range of that
// name.
fn create(edit holdings: Holdings, folder: Str, name: Name) {
  is_taken = holdings.titles.any((other, _) => nfc(other) == nfc(name.text()))
  if is_taken or is_folder(join(folder, name.text())) { return }
  put(folder, name.text())
  holdings.titles[name.text()] = name.document(holdings.has_bare_pages)
}

fn move_by_hand(path: Str, to: Str) {
  if is_folder(join(to, file_name(path))) { return }
  remove_file("arc/{path}")
  put(to, file_name(path))
}

fn prepare_add(edit holdings: Holdings, names: [Name]) -> Text {
  count = holdings.titles.size
  for name in names { create(edit holdings, "in", name) }
  if holdings.titles.size > count { "add arc in" } else { "tidy arc" }
}

fn prepare_remove(edit holdings: Holdings, paths: [Text]) -> Text {
  names = paths.map(path => copy file_name(path))
  for name in names {
    _ = holdings.titles.swap_remove(name)
    if read_file("out/{name}") is not none { remove_file("out/{name}") }
  }

  if names.is_empty() { "tidy arc" } else { "remove arc {names.join(" ")} --to out" }
}

// Returns the paths of a few scans that lie together.
fn scans_from(first: u8, count: Int) -> List<Text> {
  paths = files()
  if paths.is_empty() { [] } else { copy paths[first % paths.size..].first_items(count) }
}

fn folder_at(number: u8) -> Text {
  folders = read_tree().folder_paths()
  "arc/{folders[number % folders.size]}"
}

fn is_folder(path: Str) -> Bool { main_host().edit_disk(disk => disk.is_folder(path)) }
