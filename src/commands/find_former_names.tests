// Examples of where a former title or scan name leads.
import server/scenarios { CommandResult, run_command, write_file }
import ../helpers/scenes {
  init_command, on_machine, put, read_catalog, run_ok, start_archive, write_catalog,
}

// Its ranges are "A – K" and "L – Ö", and stay so while each has few more scans.
fn start_two_ranges(names: Str) {
  start_archive(9, "A B D E H L M N O P")
  for name in names.words() { add(name) }
}

fn add(name: Str) {
  put("in", name)
  _ = run_ok("add arc in")
}

fn rename(arguments: Str) { _ = run_ok("rename arc {arguments}") }

fn expect_directions(name: Str, folders: [Text], notices: [Text]) {
  expect run_command("find arc {name}") == CommandResult {
    stdout: folders.map(folder => "arc/{folder}\n").join(""),
    stderr: notices.map(notice => "shelves: {notice}\n").join(""),
  }
}

test "a misread title is corrected, merged, and then taken by another" with scenarios {
  on_machine(() => {
    for name in [
      "Ari p1.tif",
      "Bára.tif",
      "Jón Jónson 1802 bls 1.tif",
      "JÓN JÓNSON (1802)_BLS. 2v.TIF",
      "Lára.tif",
      "Þórður Jónsson 1802 bls 3.tif",
      "Örn p1.tif",
    ] {
      write_file("arc/{name}", name)
    }

    expect run_ok(init_command(4)) == "Moved 7 scans and 1 folder.\n"
    expect run_ok("rename arc 'jón jónson 1802' 'Björn Jónsson 1802'") == """
      JÓN JÓNSON (1802)_BLS. 2v.TIF -> Björn Jónsson 1802_BLS. 2v.TIF
      Jón Jónson 1802 bls 1.tif -> Björn Jónsson 1802 bls 1.tif
      Renamed 2 scans. Moved 0 scans and 0 folders.

      """
    namesake = run_command("rename arc 'Björn Jónsson 1802' 'Þórður Jónsson 1802'")
    expect namesake.exit_code == 2 and namesake.stdout == "" and namesake.stderr.contains("--merge")
    expect run_ok("rename arc 'Björn Jónsson 1802 bls 1.tif' 'Þórður Jónsson 1802' --merge") == """
      Björn Jónsson 1802 bls 1.tif -> Þórður Jónsson 1802 bls 1.tif
      Björn Jónsson 1802_BLS. 2v.TIF -> Þórður Jónsson 1802_BLS. 2v.TIF
      Renamed 2 scans. Moved 1 scan and 1 folder.

      """
    expect run_ok("rename arc Bára 'Björn Jónsson 1802'")
      == "Bára.tif -> Björn Jónsson 1802.tif\nRenamed 1 scan. Moved 0 scans and 0 folders.\n"
    expect_directions(
      "'Jón Jónson 1802 bls 1.tif'",
      ["Þ – Ö"],
      ["Jón Jónson 1802 bls 1.tif is now Þórður Jónsson 1802 bls 1.tif"],
    )

    clash = run_command("rename arc Ari Örn --merge")
    expect clash.exit_code == 2 and clash.stdout == "" and clash.stderr.contains("Örn")
    expect run_ok("list arc") == "A – K  (2 scans)\nL – Z  (1 scan)\nÞ – Ö  (4 scans)\n"
  })
}

test "namesakes' folders are printed once each, unless a document has the title today"
    with scenarios {
  on_machine(() => {
    start_two_ranges("")
    for page, title in ["Þór", "Ari", "Örn"] {
      add("Jón_p{page}")
      rename("Jón {title}")
    }

    notices: List<Text> = ["JÓN is now Þór", "JÓN is now Ari", "JÓN is now Örn"]
    expect_directions("JÓN", ["L – Ö", "A – K"], notices)
    add("Jón_p3")
    expect_directions("JÓN", ["A – K"], notices)
    expect_directions("Jón_p2", ["L – Ö"], ["Jón_p2 is now Örn_p2"])
    expect_directions(
      "Jón_p4",
      ["A – K"],
      ["Jón_p4 isn't there, but other pages of its document are"],
    )
  })
}

test "a title that a document has got back, or only respelled, needs no notice" with scenarios {
  on_machine(() => {
    start_two_ranges("jón_p1")
    for arguments in ["jón Páll", "Páll Jón", "Jón JÓN"] { rename(arguments) }
    expect_directions("jón", ["A – K"], [])
    expect_directions("Páll", ["A – K"], ["Páll is now JÓN"])
    expect_directions("jón_p1", ["A – K"], ["jón_p1 is now JÓN_p1"])
  })
}

test "a page that the renamed document never had isn't taken for one of that it was merged with"
    with scenarios {
  on_machine(() => {
    start_two_ranges("Jón_p1 Páll_p2")
    rename("Jón Páll --merge")
    expect_directions(
      "Jón_p2",
      ["L – Ö"],
      ["Jón_p2 isn't there, and wasn't when its document was renamed", "jón is now Páll"],
    )
  })
}

test "a title doesn't lead to the one that took its place after its document was removed"
    with scenarios {
  on_machine(() => {
    start_two_ranges("Jón_p1 Ari_p1")
    rename("Jón Páll")
    expect run_command("remove arc Jón_p1 --to out").exit_code == 1
    _ = run_ok("remove arc Páll_p1 --to out")
    expect_directions(
      "Jón",
      ["L – Ö"],
      ["Jón is now Páll", "Páll isn't there, but that's where it belongs"],
    )

    rename("Ari Páll")
    expect_directions(
      "Jón",
      ["A – K"],
      [
        "Jón became Páll, but that document has left the archive",
        "Jón isn't there, but that's where it belongs",
      ],
    )
  })
}

test "a title leads to all of its document, even if one scan has the new title as its name"
    with scenarios {
  on_machine(() => {
    start_two_ranges("Jón_p1 Páll")
    rename("Jón Páll --merge")
    put("arc", "Páll_p2")
    expect run_command("find arc Jón").stdout == "arc/L – Ö\narc\n"
  })
}

test "rename refuses a former name, and gives the present one" with scenarios {
  on_machine(() => {
    start_two_ranges("Jón_p1")
    rename("Jón Páll")
    rename("Páll Þór")

    // Running init again forgets nothing.
    _ = run_ok(init_command(8))
    result = run_command("rename arc {each("jón", "Jón_p1", "Páll")} Ari")
    expect result.exit_code == 2 and result.stdout == "" and result.stderr.contains("is now Þór")
  })
}

test "a former scan name doesn't follow a rename that was made while its scan was out"
    with scenarios {
  on_machine(() => {
    start_two_ranges("Ari_p1.tif Ari_p2.tif Saga_p1.tif")
    rename("Ari Þór")
    _ = run_ok("remove arc Þór_p1.tif --to out")
    (title, folder) = each(("Saga", "L – Ö"), ("Edda", "A – K"))
    rename("Þór {title} --merge")
    notice = "Ari_p1.tif is now Þór_p1.tif"
    expect_directions(
      "Ari_p1.tif",
      ["L – Ö"],
      [notice, "Þór_p1.tif isn't there, but that's where it belongs"],
    )
    _ = run_ok("add arc out")
    expect_directions("Ari_p1.tif", ["L – Ö"], [notice])
    expect_directions("Ari", [folder], ["Ari is now {title}"])
  })
}

test "a title follows its document, even if it was also the name of a scan that stayed behind"
    with scenarios {
  on_machine(() => {
    start_two_ranges("Ari Ari_p2")
    rename("Ari Þór")
    _ = run_ok("remove arc Þór --to out")
    rename("Þór Edda")
    expect_directions(
      "Ari",
      ["L – Ö", "A – K"],
      ["Ari is now Þór", "Þór isn't there, but that's where it belongs", "Ari is now Edda"],
    )
  })
}

test "a former scan name doesn't lead to a scan that a merge put in its place" with scenarios {
  on_machine(() => {
    start_two_ranges("Ari_p1.tif Ari_p2.tif Lára_p1.tif")
    rename("Ari Þór")
    _ = run_ok("remove arc Þór_p1.tif --to out")
    for (from, to) in [("Lára", "Þór"), ("Þór", "Saga")] {
      rename("{from} {to} --merge")
      expect_directions(
        "Ari_p1.tif",
        ["A – K"],
        [
          "Ari_p1.tif became Þór_p1.tif, but that scan has left the archive",
          "Ari_p1.tif isn't there, but that's where it belongs",
        ],
      )

      expect_directions("Lára_p1.tif", ["L – Ö"], ["Lára_p1.tif is now {to}_p1.tif"])
    }
  })
}

// Leaves the catalog as a build that made interim records would have saved it.
fn forget_new_names() {
  var catalog = read_catalog()
  for edit made in catalog.renames {
    (made.new_fingerprints, made.composed_fingerprints) = (none, [])
  }

  write_catalog(catalog)
}

test "interim records show that a scan stayed behind, and that its title was taken" with scenarios {
  on_machine(() => {
    start_two_ranges("Ari_p1 Ari_p2 Lára_p1")
    rename("Ari Þór")
    _ = run_ok("remove arc Þór_p1 --to out")
    for (arguments, notice) in [
      ("Þór Edda", "is now Þór_p1"),
      ("Lára Þór", "became Þór_p1, but that scan has left the archive"),
    ] {
      rename(arguments)
      forget_new_names()
      expect run_command("find arc Ari_p1").stderr.starts_with("shelves: Ari_p1 {notice}\n")
      expect_directions("Ari_p2", ["A – K"], ["Ari_p2 is now Edda_p2"])
    }
  })
}

test "interim records lead on from any spelling of a name, and give the file's own" with scenarios {
  titles: List<Text> = ["Þórður_Jónsson", "Þo\u{301}rður_Jo\u{301}nsson"]
  endings: List<Text> = ["_síða_1", "_si\u{301}ða_1"]
  on_machine(() => {
    ending = each(endings)
    start_two_ranges(each(titles) + ending)
    rename("{titles[0]} Edda")
    forget_new_names()
    for asked in titles.flat_map(title => endings.map(end => title + end)) {
      expect_directions(asked, ["A – K"], ["{asked} is now Edda{ending}"])
    }
  })
}
