// Names that differ only in how their accents are encoded.
import server/scenarios { CommandResult, read_file, run_command, write_file }
import ./main
import ./scenes { files, put, run_ok, start_archive }

fn on_machine(scene: fn()) { scenarios.run(main.main, autostart: false, scene) }

const whole = "Þóra_p1.tif"
const separate = "Þo\u{301}ra_p1.tif"

test "a name with a separate accent is found, renamed and removed by its ordinary spelling"
    with scenarios {
  on_machine(() => {
    start_archive(9, separate)
    expect run_ok("find arc {whole}") == "arc/A – Ö\n"
    put("in", whole)
    expect run_command("add arc in").exit_code == 1 and files() == ["A – Ö/{separate}"]
    _ = run_ok("remove arc {whole} --to out")
    expect read_file("out/{separate}") == separate
    _ = run_ok("add arc out")
    expect run_ok("rename arc {whole} Edda").starts_with("{separate} -> Edda_p1.tif\n")
    expect run_command("find arc {whole}")
      == CommandResult { stdout: "arc/A – Ö\n", stderr: "shelves: {whole} is now Edda_p1.tif\n" }
  })
}
