// Helpers for tests that run the real main on a simulated machine, where the archive is arc/.
import file_details
import io
import server/scenarios { CommandResult, main_host, run_command, write_file }
import ./samples { icelandic_letters }
import ./trees { Tree }

// Writes a file for each word. Each one holds its own name.
pub fn put(folder: Str, names: Str) {
  for name in names.words() { write_file("{folder}/{name}", name) }
}

pub fn set_mode(path: Path, mode: Int) {
  main_host().edit_disk(disk => {
    with Fs, Disk, FileInfo, FileControl = edit disk {
      file_details.chmod(path, mode) catch e { panic("{e}") }
    }
  })
}

pub fn init_command(limit: Int, has_bare_pages: Bool = false) -> Text {
  flag = if has_bare_pages { " --bare-page-numbers" } else { "" }
  "init arc --alphabet {icelandic_letters} --limit {limit}{flag}"
}

// Runs a command that should have nothing to complain of, and returns what it prints.
pub fn run_ok(command: Str) -> Text {
  result = run_command(command)
  expect result.stderr == "" and result.exit_code == 0
  result.stdout
}

pub fn start_archive(limit: Int, names: Str) {
  put("arc", names)
  _ = run_ok(init_command(limit))
}

// Returns the paths of the archive's files, apart from hidden ones, in the order of their bytes.
pub fn files() -> List<Text> {
  paths = main_host().edit_disk(disk => disk.files.keys())
  paths
    .filter_map(path => path.strip_prefix("arc/").map(rest => copy rest))
    .filter(path => not path.starts_with(".") and not path.contains("/."))
    .sorted()
}

// Returns the archive's files and folders, apart from hidden ones, with their inodes.
pub fn read_tree() -> Tree {
  main_host().edit_disk(disk => {
    var tree = Tree {}
    for path in disk.folders.keys() + disk.files.keys() {
      name = path.strip_prefix("arc/") else continue
      if path.contains("/.") { continue }
      found = with Fs, Disk, FileInfo, FileControl = edit disk {
        io.Folder.open_to_read("arc").stat(name) catch e { panic("{e}") }
      }

      stat = found else panic("the disk has just listed it")
      tree.ids[name] = stat.inode
      if stat.kind is :file { tree.scans.add(stat.inode) }
    }

    tree
  })
}
