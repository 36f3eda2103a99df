// Scans that are being written while they're moved. On the simulated machine, /tmp is another disk.
import server/scenarios { CommandResult, main_host, read_file, run_command }
import ./main
import ./scenes { files, put, start_archive }

fn on_machine(scene: fn()) { scenarios.run(main.main, autostart: false, scene) }

fn open_scan(path: Path) -> io.File {
  main_host().run_function(() => io.open_to_write(path) catch e { panic("{e}") })
}

fn write(file: io.File, text: Str) {
  main_host().run_function(() => file.add(text) catch e { panic("{e}") })
}

test "remove to another disk passes over a scan that's being written" with scenarios {
  on_machine(() => {
    start_archive(9, "Ari.tif Bera.tif")
    file = open_scan("arc/A – Ö/Ari.tif")
    write(file, " first")
    result = run_command("remove arc Ari.tif Bera.tif --to /tmp/out")
    write(file, " second")
    expect result == CommandResult {
      exit_code: 1,
      stdout: "Removed 1 scan. Moved 0 scans and 0 folders.\n",
      stderr: "shelves: arc/A – Ö/Ari.tif isn't moved, as it's still being written\n",
    }

    expect read_file("arc/A – Ö/Ari.tif") == "Ari.tif first second"
    expect read_file("/tmp/out/Ari.tif") is none and read_file("/tmp/out/Bera.tif") == "Bera.tif"
  })
}
