// Examples of init, add, remove, tidy and list, and of find with present names.
import server/scenarios {
  CommandResult, power_loss, read_file, remove_file, run_command, write_file,
}
import ../helpers/scenes { files, init_command, on_machine, put, run_ok, set_mode, start_archive }

test "init files the scans that are in the folder" with scenarios {
  on_machine(() => {
    put("arc", "Örn.tif Ari.tif Ása.tif Þóra_p1.tif Þóra_p2.tif Ægir.tif")
    expect run_ok(init_command(3)) == "Moved 6 scans and 1 folder.\n"
    expect files() == [
      "A – Z/Ari.tif",
      "A – Z/Ása.tif",
      "Æ – Ö/Ægir.tif",
      "Æ – Ö/Örn.tif",
      "Þ/Þóra_p1.tif",
      "Þ/Þóra_p2.tif",
    ]
    expect run_ok("tidy arc") == "Moved 0 scans and 0 folders.\n"
  })
}

test "tidy catches up with scans that were added, misfiled and removed by hand" with scenarios {
  on_machine(() => {
    start_archive(2, "A.tif B.tif D.tif E.tif F.tif G.tif H.tif I.tif")
    for name in ["A", "B"] { remove_file("arc/A – É/A – C/{name}.tif") }
    for name in ["F", "G"] { remove_file("arc/F – Ö/F – G/{name}.tif") }
    remove_file("arc/F – Ö/H – Ö/I.tif")
    write_file("arc/A – É/A – C/Örn.tif", "")
    _ = run_ok("tidy arc")
    expect files()
      == ["A – É/A – É/D.tif", "A – É/A – É/E.tif", "F – Ö/F – Ö/H.tif", "F – Ö/F – Ö/Örn.tif"]
    for name in ["D", "E"] { remove_file("arc/A – É/A – É/{name}.tif") }
    _ = run_ok("tidy arc")
    expect files() == ["A – Ö/H.tif", "A – Ö/Örn.tif"]
  })
}

test "a second scan of the same name, and what isn't a scan, stay where they are" with scenarios {
  on_machine(() => {
    start_archive(3, "Ari.tif")
    write_file("arc/Ari.tif", "another")
    put("arc/notes", "todo.txt")
    expect run_command("tidy arc") == CommandResult {
      exit_code: 1,
      stdout: "Moved 0 scans and 0 folders.\n",
      stderr: "shelves: arc/notes isn't a scan or a range, and is left alone\n"
        + "shelves: arc/Ari.tif stays where it is, as the archive has another scan of that name\n",
    }

    expect files() == ["A – Ö/Ari.tif", "Ari.tif", "notes/todo.txt"]
    expect read_file("arc/A – Ö/Ari.tif") == "Ari.tif"
  })
}

test "a command that can't be carried out says why, and exits with 2" with scenarios {
  on_machine(() => {
    put("arc", "Ari.tif")
    (command, message) = each(
      ("tidy arc", "isn't an archive yet"),
      ("tidy elsewhere", "no such file or folder"),
      ("init arc --alphabet aba --limit 5", "in two places"),
      ("init arc --alphabet ab --limit 1", "at least 2"),
      ("init arc --alphabet ab --limit {Int.max_value()}", "--limit"),
    )
    result = run_command(command)
    expect result.exit_code == 2 and result.stderr.contains(message)
    expect files() == ["Ari.tif"]
  })
}

test "a scan that fits moves nothing else, and a split moves the smaller part" with scenarios {
  on_machine(() => {
    start_archive(4, "Ari.tif Bera.tif Lára.tif Már.tif Þóra.tif Örn.tif")
    expect files()[0] == "A – L/Ari.tif"
    put("in", "Jón.tif Kári.tif")
    expect run_ok("add arc in/Jón.tif") == "Added 1 scan. Moved 0 scans and 0 folders.\n"
    expect run_ok("add arc in/Kári.tif") == "Added 1 scan. Moved 2 scans and 1 folder.\n"
    expect files() == [
      "A – Í/Ari.tif",
      "A – Í/Bera.tif",
      "J – L/Jón.tif",
      "J – L/Kári.tif",
      "J – L/Lára.tif",
      "M – Ö/Már.tif",
      "M – Ö/Örn.tif",
      "M – Ö/Þóra.tif",
    ]
    expect read_file("in/Jón.tif") is none
  })
}

test "add takes all the files below a folder, on this disk or another" with scenarios {
  on_machine(() => {
    start_archive(9, "Ari.tif")
    box = each("box", "/tmp/box")
    put(box, "Bera.tif deeper/Dóra.tif .DS_Store .git/config")
    _ = run_ok("add arc {box}")
    expect files() == ["A – Ö/Ari.tif", "A – Ö/Bera.tif", "A – Ö/Dóra.tif"]
    expect read_file("arc/A – Ö/Bera.tif") == "Bera.tif" and read_file("{box}/Bera.tif") is none
  })
}

test "add passes over what it can't take, and adds the rest" with scenarios {
  on_machine(() => {
    start_archive(9, "Ari.tif")
    put("in", "Bera.tif .hidden")
    put("other", "Bera.tif")
    write_file("in/Ari.tif", "another")
    expect run_command("add arc in/Ari.tif in/Bera.tif other/Bera.tif in/.hidden in/gone")
      == CommandResult {
        exit_code: 1,
        stdout: "Added 1 scan. Moved 0 scans and 0 folders.\n",
        stderr: "shelves: in/.hidden isn't added, as it's hidden or isn't a regular file\n"
          + "shelves: in/gone: no such file or folder\n"
          + "shelves: in/Ari.tif isn't added, as the archive has a scan of that name\n"
          + "shelves: other/Bera.tif isn't added, as the archive has a scan of that name\n",
      }

    expect read_file("arc/A – Ö/Ari.tif") == "Ari.tif" and read_file("in/Ari.tif") == "another"
  })
}

test "remove moves scans out, and joins the ranges that they leave thin" with scenarios {
  on_machine(() => {
    start_archive(4, "Ari.tif Bera.tif Lára.tif Már.tif Þóra.tif Örn.tif")
    out = each("out", "/tmp/out")
    expect run_ok("remove arc Ari.tif Bera.tif Örn.tif --to {out}")
      == "Removed 3 scans. Moved 0 scans and 0 folders.\n"
    expect run_ok("remove arc Már.tif --to {out}") == "Removed 1 scan. Moved 1 scan and 1 folder.\n"
    expect files() == ["A – Ö/Lára.tif", "A – Ö/Þóra.tif"]
    expect read_file("{out}/Örn.tif") == "Örn.tif"
  })
}

test "a scan that comes and goes splits a range once, and doesn't join it again" with scenarios {
  on_machine(() => {
    start_archive(2, "A.tif B.tif")
    put("in", "C.tif")
    _ = run_ok("add arc in/C.tif")
    expect run_ok("remove arc C.tif --to in") == "Removed 1 scan. Moved 0 scans and 0 folders.\n"
    expect files() == ["A – Á/A.tif", "B – Ö/B.tif"]
    expect run_ok("add arc in/C.tif") == "Added 1 scan. Moved 0 scans and 0 folders.\n"
  })
}

test "remove takes only scans, and replaces nothing" with scenarios {
  on_machine(() => {
    start_archive(4, "Ari.tif")
    write_file("out/Ari.tif", "another")
    name = each("Ari.tif", "Bera.tif", "..", "../.shelves", "x".repeat(300))
    expect run_command("remove arc {name} --to out").exit_code == 1
    expect files() == ["A – Ö/Ari.tif"] and read_file("out/Ari.tif") == "another"
  })
}

test "ranges that a join brings into one folder are joined too, if they're thin" with scenarios {
  on_machine(() => {
    start_archive(
      3,
      "A B D E F G H I J K L M N O P R S T U V X Y Þ Æ".replace(" ", ".tif ") + ".tif",
    )
    for name in "E F G H I J K L M N O P R S T U Æ Þ Y X A B".words() {
      _ = run_ok("remove arc {name}.tif --to out")
      expect run_ok("tidy arc") == "Moved 0 scans and 0 folders.\n"
    }

    expect files() == ["A – Ö/D.tif", "A – Ö/V.tif"]
  })
}

test "find gives the folder of a scan, a document, a loose scan or any other name" with scenarios {
  on_machine(() => {
    start_archive(2, "Ari.tif Bera.tif Þóra_p1.tif Þóra_p2.tif")
    put("arc", "Laus.tif")
    expect run_ok("find arc Bera.tif") == "arc/A – Z\n"
    expect run_ok("find arc ÞÓRA") == "arc/Þ – Ö\n"
    expect run_ok("find arc Laus.tif") == "arc\n"
    (name, folder) =
      each(("1703", "A – Z"), ("../..", "A – Z"), ("Örn", "Þ – Ö"), ("山田", "Þ – Ö"))
    expect run_command("find arc {name}") == CommandResult {
      stdout: "arc/{folder}\n",
      stderr: "shelves: {name} isn't there, but that's where it belongs\n",
    }
  })
}

test "list shows the ranges in the archive's order" with scenarios {
  on_machine(() => {
    start_archive(2, "Ari.tif Bera.tif Þóra_p1.tif Þóra_p2.tif Þóra_p3.tif Ægir.tif")
    expect run_ok("list arc") == """
      A – Z
          A – Z  (2 scans)
      Þ – Ö
          Þ  (3 scans)
          Æ – Ö  (1 scan)

      """
  })
}

test "while something is in the way, find still works, and list says to tidy" with scenarios {
  on_machine(() => {
    start_archive(2, "Ari.tif Bera.tif")
    put("arc/A – Z", "note.txt")
    put("in", "Þóra_p1.tif Þóra_p2.tif")
    expect run_command("add arc in").stderr.contains("is in the way")
    expect run_ok("find arc Bera") == "arc/A – Ö\n"
    expect run_command("find arc Dóra").stdout == "arc/A – Ö\n"
    expect run_command("list arc").stderr.contains("run `shelves tidy`")
  })
}

test "with bare page numbers, a title that ends in a number is still found" with scenarios {
  on_machine(() => {
    put("arc", "Bók_1703_1.tif Bók_1703_2.tif Bók_1703_3.tif Bók_1801_1.tif")
    _ = run_ok("{init_command(2)} --bare-page-numbers")
    expect run_ok("list arc") == "A – Bók 17  (3 scans)\nBók 18 – Ö  (1 scan)\n"
    expect run_ok("find arc Bók_1801") == "arc/Bók 18 – Ö\n"
    expect run_command("find arc Bók_1801_7.jpg") == CommandResult {
      stdout: "arc/Bók 18 – Ö\n",
      stderr: "shelves: Bók_1801_7.jpg isn't there, but other pages of its document are\n",
    }
  })
}

test "a scan in a folder above its range stays in the archive when that folder goes"
    with scenarios {
  on_machine(() => {
    start_archive(2, "A B D E F G H I")
    put("arc/A – É", "Bera")
    _ = run_ok("remove arc A B D E --to out")
    expect files().has("{run_ok("find arc Bera").trim_prefix("arc/").trim_end()}/Bera")
  })
}

test "a scan that's dropped in during an interruption is filed, even if its folder goes"
    with scenarios {
  on_machine(() => {
    start_archive(2, "A B D E F G H I")
    write_file("arc/A – G", "")
    expect run_command("remove arc A B D E --to out").stderr.contains("is in the way")
    remove_file("arc/A – G")
    put("arc/F – Ö", "Örn")
    _ = run_ok("tidy arc")
    expect files().has("{run_ok("find arc Örn").trim_prefix("arc/").trim_end()}/Örn")
  })
}

test "a join doesn't swap a scan for a second one of its name" with scenarios {
  on_machine(() => {
    start_archive(6, "Ari Bera Dóra Kári Lára Már Örn")
    write_file("arc/K – Ö/Ari", "another")
    result = run_command("remove arc Bera Dóra Kári --to out")
    expect read_file("arc/A – Ö/Ari") == "Ari"
    expect result.exit_code == 1 and read_file("arc/(set aside)/1/Ari") == "another"
  })
}

test "someone else's folder doesn't become a range because it has the range's name" with scenarios {
  on_machine(() => {
    put("arc", "Ari Ása Þóra_p1 Þóra_p2 Ægir Örn Þ/notes.txt")
    result = run_command(init_command(3))
    expect result.exit_code == 2 and result.stderr.contains("is in the way")
    expect files().filter(path => path.starts_with("Þ/")) == ["Þ/notes.txt"]
  })
}

test "add takes scans from a folder inside a range that they split" with scenarios {
  on_machine(() => {
    start_archive(3, "Ari Bera")
    put("arc/A – Ö/box", "Þóra Örn")
    expect run_command("add arc 'arc/A – Ö/box'").exit_code == 0
    expect files() == ["A – Z/Ari", "A – Z/Bera", "Þ – Ö/Örn", "Þ – Ö/Þóra"]
  })
}

test "an add that can't move its scans leaves no empty range for them" with scenarios {
  on_machine(() => {
    start_archive(2, "A B")
    put("in", "Þ Æ")
    set_mode("in", 0o555)
    expect run_command("add arc in").exit_code == 1
    expect run_ok("list arc") == "A – Ö  (2 scans)\n"
  })
}

test "add goes on past a folder that it can't read" with scenarios {
  on_machine(() => {
    start_archive(9, "Ari")
    put("disk", "Bera lost+found/x more/Dóra")
    set_mode("disk/lost+found", 0)
    expect run_command("add arc disk") == CommandResult {
      exit_code: 1,
      stdout: "Added 2 scans. Moved 0 scans and 0 folders.\n",
      stderr: "shelves: disk/lost+found: access is denied\n",
    }
  })
}

test "a scan that the user may move but not read is added and removed like any other"
    with scenarios {
  on_machine(() => {
    start_archive(2, "A")
    put("in", "B D")
    set_mode("in/B", 0)
    expect run_ok("add arc in").starts_with("Added 2 scans.")
    expect run_ok("remove arc B D --to out").starts_with("Removed 2 scans.")
    expect files() == ["A – Ö/A"]
  })
}

test "a scan that has been added doesn't come back after a power cut" with scenarios {
  on_machine(() => {
    start_archive(9, "Ari")
    put("in", "Bera")
    _ = run_ok("add arc {each("in", "in/Bera")}")
    power_loss()
    expect files() == ["A – Ö/Ari", "A – Ö/Bera"] and read_file("in/Bera") is none
  })
}

test "remove refuses a folder from which the scan would be filed again" with scenarios {
  on_machine(() => {
    start_archive(2, "A B D")
    result = run_command("remove arc A --to arc")
    expect result.exit_code == 2 and result.stderr.contains("is part of the archive")
    expect files() == ["A – Á/A", "B – Ö/B", "B – Ö/D"]
  })
}

test "find says that a page isn't there, even if others of its document are" with scenarios {
  on_machine(() => {
    start_archive(2, "Ari.tif Þóra_p1.tif Þóra_p2.tif")
    expect run_command("find arc Þóra_p3.tif") == CommandResult {
      stdout: "arc/Þ – Ö\n",
      stderr: "shelves: Þóra_p3.tif isn't there, but other pages of its document are\n",
    }
  })
}

test "an alphabet with a stray accent is refused, and doesn't spoil the folder" with scenarios {
  on_machine(() => {
    put("arc", "Ari")
    expect run_command("init arc --alphabet á,b,a,\u{301} --limit 2").exit_code == 2
    _ = run_ok(init_command(2))
  })
}

test "a hidden file in a range that's joined away gives nothing to complain of" with scenarios {
  on_machine(() => {
    start_archive(2, "A B D")
    put("arc/A – Á", ".DS_Store")
    _ = run_ok("remove arc A --to out")
    expect run_ok("tidy arc") == "Moved 0 scans and 0 folders.\n"
    expect read_file("arc/.set aside/1/.DS_Store") == ".DS_Store"
  })
}

test "remove leaves a scan that isn't filed, even though find sees it" with scenarios {
  on_machine(() => {
    start_archive(2, "A B D E F G H I")
    folder = each("arc", "arc/A – É")
    put(folder, "Bára")
    name = each("Bára", "Ba\u{301}ra")
    expect run_ok("find arc {name}") == "{folder}\n"
    expect run_command("remove arc {name} --to out") == CommandResult {
      exit_code: 1,
      stdout: "Moved 0 scans and 0 folders.\n",
      stderr: "shelves: {name} isn't filed in the archive\n",
    }
  })
}

test "a Swedish archive is filed, thinned out and given a new limit" with scenarios {
  on_machine(() => {
    for name in ["Anna.tif", "Åsa p1.tif", "Åsa p2.tif", "Åsa p3.tif", "Ärla.tif", ".DS_Store"] {
      write_file("arc/{name}", name)
    }

    write_file("arc/A – Ö/Bo.tif", "the first scan")
    write_file("arc/Bo.tif", "a better scan")
    init = "init arc --alphabet abcdefghijklmnopqrstuvwxyz"
    cases: List<(Text, Int, Text, Text)> = [
      ("{init}åäö --limit 2", 1, "Moved 5 scans and 1 folder.\n", "another"),
      (
        "list arc",
        0,
        "A – Z\n    A – Z  (2 scans)\nÅ – Ö\n    Å  (3 scans)\n    Ä – Ö  (1 scan)\n",
        "",
      ),
      ("find arc Ørsted", 0, "arc/Å – Ö/Ä – Ö\n", "belongs"),
      ("remove arc Bo.tif --to arc", 2, "", "--to"),
      (
        "remove arc Bo.tif Ärla.tif --to out",
        0,
        "Removed 2 scans. Moved 0 scans and 1 folder.\n",
        "",
      ),
      ("tidy arc", 0, "Moved 1 scan and 0 folders.\n", ""),
      ("{init}äåö --limit 9", 2, "", "alphabet"),
      ("{init}åäö --limit 9", 0, "Moved 2 scans and 1 folder.\n", ""),
    ]
    for (command, exit_code, stdout, message) in cases {
      result = run_command(command)
      expect result.exit_code == exit_code and result.stdout == stdout
      expect result.stderr.contains(message)
    }
  })
}
