// Examples of what a rename does to the folders, and of what the program itself refuses.
import server/scenarios { read_file }
import ../helpers/scenes {
  expect_refused, files, init_command, on_machine, put, read_tree, run_ok, start_archive,
}

test "a document is renamed by its title or any scan's name, loose pages and all" with scenarios {
  on_machine(() => {
    start_archive(2, "Ari Bera Jón_p1.tif JÓN-PG-02v.JP2 Lára Örn")
    put("arc", "jón.pdf Laus")
    put("arc/J – Ö", "Jón,p3")
    name = each("jón", "-- -JÓN-", "Jón_p1.tif", "jón.pdf")
    expect run_ok("rename arc {name} Kári") == """
      JÓN-PG-02v.JP2 -> Kári-PG-02v.JP2
      Jón,p3 -> Kári,p3
      Jón_p1.tif -> Kári_p1.tif
      jón.pdf -> Kári.pdf
      Renamed 4 scans. Moved 0 scans and 0 folders.

      """
    expect files().filter(path => not path.starts_with("J – Ö/J – K/Kári"))
      == ["A – Í/A – Í/Ari", "A – Í/A – Í/Bera", "J – Ö/L – Ö/Lára", "J – Ö/L – Ö/Örn", "Laus"]
    expect files().size == 9 and read_file("arc/J – Ö/J – K/Kári.pdf") == "jón.pdf"
  })
}

test "a rename may change only case or punctuation, and passes over names that are right"
    with scenarios {
  on_machine(() => {
    start_archive(4, "jón_eldri_p1 Jón-eldri_p2")
    put("arc", "Jón-eldri_p3")
    expect run_ok("rename arc jón_eldri Jón-eldri")
      == "jón_eldri_p1 -> Jón-eldri_p1\nRenamed 1 scan. Moved 1 scan and 0 folders.\n"
    expect files() == ["A – Ö/Jón-eldri_p1", "A – Ö/Jón-eldri_p2", "A – Ö/Jón-eldri_p3"]
    expect run_ok("rename arc jón_eldri Jón-eldri") == "Moved 0 scans and 0 folders.\n"
  })
}

test "a rename within a full range, or to one that has room, disturbs nothing" with scenarios {
  on_machine(() => {
    start_archive(3, "Ari Bera Dóra Þóra Örn")
    (title, path) = each(("Ása", "A – C/Ása"), ("Ægir", "D – Ö/Ægir"))
    folders = read_tree().folder_paths()
    expect run_ok("rename arc Þóra {title}").ends_with("Moved 0 scans and 0 folders.\n")
    expect read_tree().folder_paths() == folders and read_file("arc/{path}") == "Þóra"
  })
}

test "a namesake is only joined by --merge, which files its loose pages too" with scenarios {
  on_machine(() => {
    start_archive(4, "Jón_p1")
    put("arc", "PÁLL_p2")
    expect_refused("Jón Páll", "--merge")
    expect run_ok("rename arc Jón Páll --merge")
      == "Jón_p1 -> Páll_p1\nRenamed 1 scan. Moved 1 scan and 0 folders.\n"
    expect files() == ["A – Ö/PÁLL_p2", "A – Ö/Páll_p1"]
  })
}

test "a page that a rename comes across in another range isn't left behind" with scenarios {
  on_machine(() => {
    start_archive(3, "Ari_p1 Bera Þóra Örn")
    put("arc/Þ – Ö", "Ari_p2")
    _ = run_ok("rename arc Ari Ása")
    expect files() == ["A – Z/Bera", "A – Z/Ása_p1", "A – Z/Ása_p2", "Þ – Ö/Örn", "Þ – Ö/Þóra"]
  })
}

test "a refusal names what's at fault, and changes nothing" with scenarios {
  on_machine(() => {
    start_archive(20, "Jón_p1.tif Jón.tif Páll_p1.tif Ari_p1 ARI_p1 Bera Dóra")
    put("arc", "Dóra Lára.tif")
    put("arc/A – Ö/Örn", "note")
    (arguments, fault) = each(
      ("Kári Már", "Kári"),
      ("Jón_p2.tif Már", "Jón_p2.tif"),
      ("Jón PÁLL", "--merge"),
      ("Jón Páll --merge", "Páll_p1.tif"),
      ("Jón Lára --merge", "arc/Lára.tif"),
      ("Ari Már", "Már_p1"),
      ("Ari Ari", "ARI_p1"),
      ("Dóra Már", "arc/Dóra"),
      ("Bera Örn", "arc/A – Ö/Örn"),
      ("Jón ''", "no letter or digit"),
      ("Jón '(€)'", "no letter or digit"),
      ("Jón Már.TIF", "Már.TIF"),
      ("Bera .Már", "hidden"),
      ("Bera Már/Lára", "Már/Lára"),
      ("Jón {"þ".repeat(124)}á", "too long"),
      ("Jón Már_p3", "Már_p3.tif"),
    )
    expect_refused(arguments, fault)
  })
}

test "a new name may have 255 bytes" with scenarios {
  on_machine(() => {
    start_archive(2, "Jón_p1.tif")
    _ = run_ok("rename arc Jón {"þ".repeat(124)}")
    expect files() == ["A – Ö/{"þ".repeat(124)}_p1.tif"]
  })
}

test "with bare page numbers, a title may end in a number only if each scan has a page"
    with scenarios {
  on_machine(() => {
    put("arc", "Bók_1703_1.tif Bók_1703-2.tif Kver.tif")
    _ = run_ok(init_command(4, has_bare_pages: true))
    expect_refused("Kver Kver_1750", "Kver_1750.tif")
    _ = run_ok("rename arc Bók_1703 Bók_1801")
    expect files() == ["A – Ö/Bók_1801-2.tif", "A – Ö/Bók_1801_1.tif", "A – Ö/Kver.tif"]
  })
}
