// Helpers for tests that run the real main on a simulated machine, where the archive is arc/.
import file_details
import io
import server/scenarios { main_host, read_file_bytes, run_command, write_file }
import ../catalog { Catalog }
import ../main
import ./samples { icelandic_letters }
import ./trees { Tree }

pub fn on_machine(scene: fn()) { scenarios.run(main.main, autostart: false, scene) }

// Writes a file for each word. Each one holds its own name.
pub fn put(folder: Str, names: Str) {
  for name in names.words() { write_file("{folder}/{name}", name) }
}

pub fn set_mode(path: Path, mode: Int) {
  main_host().edit_disk(disk => {
    with Fs, Disk, FileInfo, FileControl = edit disk {
      file_details.chmod(path, mode) catch e { panic("{e}") }
    }
  })
}

pub fn init_command(limit: Int, has_bare_pages: Bool = false) -> Text {
  flag = if has_bare_pages { " --bare-page-numbers" } else { "" }
  "init arc --alphabet {icelandic_letters} --limit {limit}{flag}"
}

// Runs a command that should have nothing to complain of, and returns what it prints.
pub fn run_ok(command: Str) -> Text {
  result = run_command(command)
  expect result.stderr == "" and result.exit_code == 0
  result.stdout
}

// Runs a rename that has to change nothing, and to give a message that has `fault` in it.
pub fn expect_refused(arguments: Str, fault: Str) {
  (tree, saved) = (read_tree(), catalog_bytes())
  result = run_command("rename arc {arguments}")
  expect result.exit_code == 2 and result.stdout == "" and result.stderr.contains(fault)
  expect read_tree() == tree and catalog_bytes() == saved
}

pub fn start_archive(limit: Int, names: Str) {
  put("arc", names)
  _ = run_ok(init_command(limit))
}

const catalog_path = "arc/.shelves"

// Returns none until `init` has taken hold.
pub fn catalog_bytes() -> List<u8>? { read_file_bytes(catalog_path) }

pub fn read_catalog() -> Catalog {
  saved = catalog_bytes() else panic("it's an archive")
  Catalog.decode(saved) else panic("the catalog is sound")
}

pub fn write_catalog(catalog: Catalog) { write_file(catalog_path, catalog.encode()) }

// Returns the path of every file on the machine that holds this text. A scan holds its first name,
// so this finds it by that, whatever it's named now.
pub fn paths_holding(text: Str) -> List<Text> {
  main_host().edit_disk(disk => {
    disk.files.filter_map((path, contents) => if contents == text.bytes {
      some(path)
    } else {
      none
    })
  })
}

// The same, for those that a visitor to the archive would see.
pub fn scans_holding(text: Str) -> List<Text> {
  paths_holding(text).filter(path => path.starts_with("arc/") and not path.contains("/."))
}

// Returns the paths of the archive's files, apart from hidden ones, in the order of their bytes.
pub fn files() -> List<Text> {
  paths = main_host().edit_disk(disk => disk.files.keys())
  paths
    .filter_map(path => path.strip_prefix("arc/").map(rest => copy rest))
    .filter(path => not path.starts_with(".") and not path.contains("/."))
    .sorted()
}

// Returns the archive's files and folders, apart from hidden ones, with their inodes.
pub fn read_tree() -> Tree {
  main_host().edit_disk(disk => {
    var tree = Tree {}
    for path in disk.folders.keys() + disk.files.keys() {
      name = path.strip_prefix("arc/") else continue
      if path.contains("/.") { continue }
      found = with Fs, Disk, FileInfo, FileControl = edit disk {
        io.Folder.open_to_read("arc").stat(name) catch e { panic("{e}") }
      }

      stat = found else panic("the disk has just listed it")
      tree.ids[name] = stat.inode
      if stat.kind is :file { tree.scans.add(stat.inode) }
    }

    tree
  })
}
