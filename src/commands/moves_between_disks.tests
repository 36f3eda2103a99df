// Scans that are being written while they're moved. On the simulated machine, /tmp is another disk.
import io
import sim
import system
import server/scenarios { CommandResult, main_host, move_clock, read_file, run_command }
import ../labels { file_name }
import ../main
import ../helpers/scenes { on_machine, paths_holding, put, run_ok, set_mode, start_archive }

fn open_scan(path: Path) -> io.File {
  main_host().run_function(() => io.open_to_write(path) catch e { panic("{e}") })
}

fn write(file: io.File, text: Str) {
  main_host().run_function(() => file.add(text) catch e { panic("{e}") })
}

test "remove to another disk passes over a scan that's being written" with scenarios {
  on_machine(() => {
    start_archive(9, "Ari.tif Bera.tif")
    file = open_scan("arc/A – Ö/Ari.tif")
    write(file, " first")
    result = run_command("remove arc Ari.tif Bera.tif --to /tmp/out")
    write(file, " second")
    expect result == CommandResult {
      exit_code: 1,
      stdout: "Removed 1 scan. Moved 0 scans and 0 folders.\n",
      stderr: "shelves: arc/A – Ö/Ari.tif isn't moved, as it's still being written\n",
    }

    expect read_file("arc/A – Ö/Ari.tif") == "Ari.tif first second"
    expect read_file("/tmp/out/Ari.tif") is none and read_file("/tmp/out/Bera.tif") == "Bera.tif"
  })
}

// Returns the path and the contents of every file whose name has this in it, even a hidden one.
fn traces_of(name: Str) -> List<(Text, Text)> {
  paths = main_host().edit_disk(disk => disk.files.keys())
  paths.filter(path => file_name(path).contains(name)).map(path => (path, read_file(path) else ""))
}

// Linux can't tell whether a file on a network disk is open.
type NetworkDisk {}

NetworkDisk is FileInfo {
  fn has_writer_in(self, _folder: system.OpenFile, _name: [u8]) -> FileInfo.has_writer_in {
    :unknown
  }

  forward stat,
    stat_of,
    id_of,
    open_parent,
    read_folder,
    read_names,
    read_link_in,
    disk_space,
    get_attribute,
    read_attributes,
    check_access,
    real_path_of,
    take_cause,
    forget_causes,
    are_new_files_private
}

fn on_disks(is_on_network: Bool, scene: fn()) {
  if not is_on_network { return on_machine(scene) }
  scenarios.run(() => with FileInfo = NetworkDisk {} { main.main() }, autostart: false, scene)
}

table Move | folder: Str | command: Str {
  add      | "/tmp/in"   | "add arc /tmp/in/Ari /tmp/in/Saga /tmp/in/Örn"
  remove   | "arc/A – Ö" | "remove arc Ari Saga Örn --to /tmp/out"
}

// A writer that `stays` has the file open until the command has ended, and writes again then.
table Writer | writes_at_once: Bool | stays: Bool {
  brief      | true                 | false
  slow       | true                 | true
  waiting    | false                | true
}

// Returns whether the file was there, and the file if it's kept open.
fn Writer.begin(self, path: Str) -> (Bool, io.File?) {
  if read_file(path) is none { return (false, none) }
  file = open_scan(system.any_path(path))
  if @writes_at_once { write(file, " first") }
  (true, if @stays { file } else { none })
}

type Outcome = whole | cut_short | had_moved

// The writer opens a scan just before one of the command's file operations. Returns none if the
// command has fewer.
fn Move.meet(self, writer: Writer, operation: Int) -> Outcome? {
  for path in main_host().edit_disk(disk => disk.files.keys()) {
    if not path.ends_with(".shelves") { scenarios.remove_file(path) }
  }

  put(@folder, "Ari Saga Örn")
  move_clock(2m)
  path = "{@folder}/Saga"
  (result, opened) =
    sim.pause_at_file_operation(operation, 1m, () => run_command(@command), _ => writer.begin(path))

  (was_there, still_open) = try opened
  if still_open is some(file) { write(file, " second") }
  for other in ["Ari", "Örn"] {
    expect traces_of(other) is [(at, text)] and text == other and not at.starts_with(@folder)
  }

  expect traces_of("Saga").size == 1
  (at, text) = traces_of("Saga")[0]
  written = "Saga{if writer.writes_at_once { " first" } else { "" }}{if writer.stays { " second" } else { "" }}"
  if at == path {
    expect text == written and result.exit_code == 1 and result.stderr.contains("Saga")
  } else {
    expect result.exit_code == 0
  }

  if not was_there { :had_moved } else if text == written { :whole } else { :cut_short }
}

// Linux has no call that deletes a file only if nobody has it open. So between the last look and
// the deletion come these few calls, whatever the scan's size, and README.md gives that limit.
const calls_in_last_instant = 3

test "a scan that's opened at any point of a move between disks stays whole, and the others move"
    with scenarios {
  (move, writer, is_on_network) = (each(Move.all), each(Writer.all), each(false, true))

  // On a network disk, only a write shows that the file is open.
  if is_on_network and not writer.writes_at_once { return }
  on_disks(is_on_network, () => {
    start_archive(9, "")
    var outcomes = List<Outcome>()
    while move.meet(writer, outcomes.size + 1) is some(outcome) {
      outcomes.push(outcome)
      if outcome is :had_moved { break }
    }

    expect outcomes.pop() == :had_moved and outcomes.size > calls_in_last_instant
    expect outcomes[..outcomes.size - calls_in_last_instant].all(o => o is :whole)
  })
}

test "where Linux can't tell, only a scan whose date is within a minute of now is passed over"
    with scenarios {
  (move, age) = (each(Move.all), each(-24h, -70s, -50s, 0s, 50s, 70s, 24h))
  on_disks(is_on_network: true, () => {
    start_archive(9, "")
    put(move.folder, "Ari Saga Örn")
    move_clock(age)
    result = run_command(move.command)
    is_recent = age.abs() < 1m
    expect result.exit_code == (if is_recent { 1 } else { 0 })
    expect traces_of("Saga") is [(at, "Saga")] and at.starts_with(move.folder) == is_recent
  })
}

test "on one disk, a new scan is added at once, and an open one is removed whole" with scenarios {
  on_disks(is_on_network: each(false, true), () => {
    start_archive(9, "")
    put("in", "Ari")
    _ = run_ok("add arc in")
    file = open_scan("arc/A – Ö/Ari")
    _ = run_ok("remove arc Ari --to out")
    write(file, " first")
    expect traces_of("Ari") == [("out/Ari", "Ari first")]
  })
}

test "a scan whose original can't be deleted counts as added, with a notice" with scenarios {
  on_machine(() => {
    start_archive(9, "")
    put("/tmp/in", "Ari")
    set_mode("/tmp/in", 0o555)
    result = run_command("add arc /tmp/in")
    expect result.exit_code == 1 and result.stdout == "Added 1 scan. Moved 0 scans and 0 folders.\n"
    expect result.stderr.lines() is [line] and line.contains("was copied, but the original stays")
    expect paths_holding("Ari").sorted() == ["/tmp/in/Ari", "arc/A – Ö/Ari"]
  })
}
