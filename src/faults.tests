// What holds when a run is killed, the power or the disk fails, or two runs meet.
import server/scenarios { check_concurrent, main_host, power_loss, run_command }
import ./labels { file_name, parent }
import ./main
import ./scenes { files, init_command, put, run_ok, start_archive }

fn on_machine(scene: fn()) { scenarios.run(main.main, autostart: false, scene) }

table Work     | filed: Str          | loose: Str           | command: Str {
  first_filing | ""                  | "A B D_p1 D_p2 E F"  | "init"
  split        | "A B D_p1 D_p2 E"   | ""                   | "add arc in/C"
  new_level    | "A B D_p1 D_p2"     | ""                   | "add arc in/C /tmp/in/Ö"
  join         | "A B D_p1 D_p2 E F" | ""                   | "remove arc E F A --to out"
  by_hand      | "A B D_p1 D_p2"     | "Á C E_p1 E_p2 E_p3" | "tidy arc"
}

// Returns every path at which the disk has a scan of this name with its contents.
fn copies_of(name: Str) -> List<Text> {
  main_host().edit_disk(disk => {
    disk.files.filter_map((path, contents) => {
      if file_name(path) == name and contents == name.bytes { some(path) } else { none }
    })
  })
}

// There are two while a move is half done.
fn copies_in_archive(name: Str) -> List<Text> {
  copies_of(name).filter(path => path.starts_with("arc/"))
}

fn expect_found_in_place() {
  for name in files().map(path => copy file_name(path)) {
    // The simulation may cut the power after any command, so look again before each one.
    if main_host().read_file_bytes("arc/.shelves") is none { return }  // `init` hasn't taken hold.
    folders = copies_in_archive(name).map(path => "{parent(path)}\n")
    if not folders.is_empty() { expect folders.has(run_ok("find arc {name}")) }
  }
}

fn survives_faults(work: Work) {
  if work.command != "init" { start_archive(2, work.filed) }
  put("arc", work.loose)
  put("in", "C")
  put("/tmp/in", "Ö")
  command = if work.command == "init" { init_command(2) } else { work.command }
  names = Set.of("{work.filed} {work.loose} C Ö".words().map(name => copy name))

  result = simulate(() => run_command(command))
  if result.exit_code == 0 {
    finished = files()
    power_loss()
    expect files() == finished
  }

  expect names.all(name => copies_of(name).size > 0)
  expect_found_in_place()

  // A name that isn't there is given a folder that is, once the archive has any.
  if work.command != "init" {
    folders = main_host().edit_disk(disk => disk.folders.keys())
    expect folders.has(run_command("find arc Ðe").stdout.trim_end())
  }

  // Running it again finishes the work. It exits with 1 if the first run has moved some of the
  // scans. A power cut may yet move those back, and leave thin ranges for a tidy to join.
  again = run_command(command)
  expect again.exit_code <= 1
  if again.exit_code == 1 { _ = run_ok("tidy arc") }
  expect run_ok("tidy arc") == "Moved 0 scans and 0 folders.\n"
  expect_found_in_place()
  expect names.all(name => copies_of(name).size > 0 and copies_in_archive(name).size <= 1)
}

test "no fault loses or hides a scan, and the next run finishes the work" with scenarios {
  work = each(Work.all)
  on_machine(() => survives_faults(work))
}

table Racer      | command: Str {
  splitting      | "add arc in/C"
  adding_a_level | "add arc in/Ö"
  joining        | "remove arc A B --to out"
  tidying        | "tidy arc"
  finding        | "find arc B"
}

test "two commands at once act as if one ran after the other" with scenarios {
  (first, second) = (each(Racer.all), each(Racer.all))
  on_machine(() => {
    start_archive(2, "A B D_p1 D_p2")
    put("in", "C Ö")
    check_concurrent(first.command, second.command)
  })
}
