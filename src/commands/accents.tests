// Names that differ only in how their accents are encoded.
import random { Rng }
import unicode
import server/scenarios { CommandResult, read_file, run_command, write_file }
import ../labels { parent }
import ../helpers/actions { start_lumpy }
import ../helpers/scenes {
  files, init_command, on_machine, put, run_ok, scans_holding, start_archive,
}

const whole = "Þóra_p1.tif"
const separate = "Þo\u{301}ra_p1.tif"

test "a name with a separate accent is found, renamed and removed by its ordinary spelling"
    with scenarios {
  on_machine(() => {
    start_archive(9, separate)
    expect run_ok("find arc {whole}") == "arc/A – Ö\n"
    put("in", whole)
    expect run_command("add arc in").exit_code == 1 and files() == ["A – Ö/{separate}"]
    _ = run_ok("remove arc {whole} --to out")
    expect read_file("out/{separate}") == separate
    _ = run_ok("add arc out")
    expect run_ok("rename arc {whole} Edda").starts_with("{separate} -> Edda_p1.tif\n")
    expect run_command("find arc {whole}")
      == CommandResult { stdout: "arc/A – Ö\n", stderr: "shelves: {whole} is now Edda_p1.tif\n" }
  })
}

// Each accent is drawn by itself, so that one name may mix the two encodings.
fn spell(edit rng: Rng, text: Str) -> Text {
  accents = Map.of_pairs([('ó', "o\u{301}"), ('í', "i\u{301}"), ('ö', "o\u{308}")])
  var spelled = ""
  for c in text.chars {
    spelled.add(if accents.get(c) is some(apart) and rng.below(2) == 0 { apart } else { "{c}" })
  }

  spelled
}

fn draw_name(edit rng: Rng, title: Str) -> Text {
  title + ["_p1.tif", "_síða_2-3.tif", ".tif"][rng.below(3)]
}

// Expects the archive to have exactly one scan that holds this text, and returns its path.
fn only_scan(text: Str) -> Text {
  paths = scans_holding(text)
  expect paths.size == 1
  paths[0]
}

fn expect_found(asked: Str, text: Str) {
  expect run_ok("find arc {asked}") == "{parent(only_scan(text))}\n"
}

test "every command takes any spelling of a name for the scan that has it" (seed: Int)
    with scenarios {
  on_machine(() => {
    var rng = random.new(seed)
    start_archive(2, "Ari Bera Lára Örn")
    name = draw_name(edit rng, "Jón_Björnsson")
    stored = spell(edit rng, name)
    put("arc", stored)
    if rng.below(2) == 0 { _ = run_ok("tidy arc") }
    expect_found(spell(edit rng, name), stored)
    expect run_command("find arc {name.replace("J", "j")}").stderr.contains("isn't there")
    _ = run_ok("tidy arc")

    // A newcomer is a second scan, however it comes.
    (path, second) = (only_scan(stored), spell(edit rng, name))
    write_file("in/{second}", "another")
    write_file("arc/{second}", "another")
    for command in ["add arc in", "tidy arc", "rename arc {second} Edda"] {
      expect run_command(command).exit_code != 0 and only_scan(stored) == path
      expect only_scan("another") == "arc/{second}"
    }

    scenarios.remove_file("arc/{second}")
    _ = run_ok("remove arc {spell(edit rng, name)} --to out")
    expect read_file("out/{stored}") == stored
    expect run_command("add arc out in").exit_code == 1 and read_file("in/{second}") == "another"

    // Between renames, the scan may go out and come back in another spelling.
    var present = name, formers = List<Text>()
    for title in ["Þórður_Jónsson", "Björg_Sól"] {
      _ = run_ok("rename arc {spell(edit rng, present)} {spell(edit rng, title)}")
      formers.push(present)
      present = title + name.trim_prefix("Jón_Björnsson")
      for former in formers {
        asked = spell(edit rng, former)
        result = run_command("find arc {asked}")
        expect result.stdout == "{parent(only_scan(stored))}\n"
        expect unicode.nfc(result.stderr) == "shelves: {former} is now {present}\n"
      }

      _ = run_ok("remove arc {spell(edit rng, present)} --to gone")
      write_file("back/{spell(edit rng, present)}", stored)
      _ = run_ok("add arc back")
    }
  })
}

test "a merge is refused if it would file a second spelling of a name" (seed: Int) with scenarios {
  on_machine(() => {
    var rng = random.new(seed)
    name = draw_name(edit rng, "Þóra")
    start_archive(9, "{spell(edit rng, name)} Ari_p9")
    put("arc", spell(edit rng, [name, name.replace("Þóra", "Ari")][rng.below(2)]))
    before = files()
    expect run_command("rename arc Ari {spell(edit rng, "Þóra")} --merge").exit_code == 2
    expect files() == before
  })
}

test "two spellings that are both filed stay, and the exact one picks between them" with scenarios {
  (picked, other) = each((whole, separate), (separate, whole))
  on_machine(() => {
    start_archive(9, "Ari_p2 Bera Dóra Egill Örn")
    put("arc/A – Ö", "{whole} {separate}")
    for command in [init_command(2), "rename arc Ari Þóra --merge", "tidy arc"] {
      _ = run_ok(command)
    }

    expect parent(only_scan(whole)) == parent(only_scan(separate))

    // Naming it twice doesn't take the other.
    expect run_command("remove arc {picked} {picked} --to out").stdout
      .starts_with("Removed 1 scan.")
    expect read_file("out/{picked}") == picked
    expect_found(picked, other)
    _ = run_ok("remove arc {other} --to out")
  })
}

test "remove doesn't guess between two spellings, given a third" with scenarios {
  on_machine(() => {
    start_archive(9, "")
    put("arc/A – Ö", "Þórír Þo\u{301}ri\u{301}r")
    expect run_command("remove arc Þo\u{301}rír --to out").exit_code == 1 and files().size == 2
  })
}

test "no split or join files a second spelling beside the first" (seed: Int) with scenarios {
  on_machine(() => {
    var rng = random.new(seed)
    titles = start_lumpy(edit rng, 3, 2).titles.keys()
    name = "{titles[rng.below(titles.size)]}ó"
    put("arc", name)
    _ = run_ok("tidy arc")
    folders =
      files().map(path => "arc/{parent(path)}").filter(folder => folder != parent(only_scan(name)))
    write_file("{folders[rng.below(folders.size)]}/{name.replace("ó", "o\u{301}")}", "another")
    expect run_command(init_command([2, 9, 100][rng.below(3)])).exit_code == 1
    expect_found(name, name)
    expect parent(only_scan("another")) != parent(only_scan(name))
  })
}

test "accents, removals and merges meet in one archive" with scenarios {
  on_machine(() => {
    for name in [
      "Ari p1.tif",
      "Ari p2.tif",
      "Ari p3.tif",
      "Lára p1.tif",
      "Saga p3.tif",
      "Jo\u{301}n.tif",
      "Þo\u{301}ra p1.tif",
    ] {
      write_file("arc/{name}", name)
    }

    expect run_ok(init_command(10)) == "Moved 7 scans and 0 folders.\n"
    unmoved = "Moved 0 scans and 0 folders.\n"
    expect run_ok("rename arc Ari Þór")
      == [1, 2, 3].map(n => "Ari p{n}.tif -> Þór p{n}.tif\n").join("")
        + "Renamed 3 scans. {unmoved}"
    expect run_ok("remove arc 'Þór p1.tif' 'Þór p3.tif' Jón.tif --to out")
      == "Removed 3 scans. {unmoved}"
    expect run_ok("rename arc Lára Þór --merge")
      == "Lára p1.tif -> Þór p1.tif\nRenamed 1 scan. {unmoved}"
    expect run_ok("rename arc Þór Saga --merge")
      == "Þór p1.tif -> Saga p1.tif\nÞór p2.tif -> Saga p2.tif\nRenamed 2 scans. {unmoved}"
    for (name, notice) in [
      ("Ari p1.tif", "that scan has left"),
      ("Ari p3.tif", "is now Þór p3.tif"),
    ] {
      result = run_command("find arc '{name}'")
      expect result.exit_code == 0
        and result.stdout == "arc/A – Ö\n"
        and result.stderr.contains(notice)
    }

    write_file("box/Þóra p1.tif", "another scan")
    expect run_command("add arc 'box/Þóra p1.tif'") == CommandResult {
      exit_code: 1,
      stdout: unmoved,
      stderr: "shelves: box/Þóra p1.tif isn't added, as the archive has a scan of that name\n",
    }
  })
}
