// The real commands on books that were scanned two pages at a time.
import random
import server/scenarios { CommandResult, run_command, write_file }
import ./early { EarlyArchive }
import ./labels { file_name, parent }
import ./main
import ./scenes { files, init_command, read_tree, run_ok }
import ./visitor { Holdings }

fn on_machine(scene: fn()) { scenarios.run(main.main, autostart: false, scene) }

test "spreads are filed, found and renamed with the single pages of their book" with scenarios {
  on_machine(() => {
    for name in [
      "Ari.tif",
      "Manntal bls 1.tif",
      "Manntal bls 2-3.tif",
      "Manntal_BLS. 4v–5r.TIF",
      "Manntal p7-6.jpg",
      "Örn.tif",
    ] {
      write_file("arc/{name}", name)
    }

    write_file("box/Manntal síða 1-9.tif", "")
    expect run_ok(init_command(3)) == "Moved 6 scans and 1 folder.\n"
    expect run_ok("add arc 'box/Manntal síða 1-9.tif'")
      == "Added 1 scan. Moved 0 scans and 0 folders.\n"
    expect run_ok("list arc") == "A – L  (1 scan)\nM – Æ  (5 scans)\nÖ  (1 scan)\n"
    expect run_command("find arc 'Manntal bls 10-11.tif'") == CommandResult {
      stdout: "arc/M – Æ\n",
      stderr: "shelves: Manntal bls 10-11.tif isn't there, but other pages of its document are\n",
    }

    expect run_ok("rename arc 'Manntal p7-6.jpg' Sóknarmanntal") == """
      Manntal bls 1.tif -> Sóknarmanntal bls 1.tif
      Manntal bls 2-3.tif -> Sóknarmanntal bls 2-3.tif
      Manntal p7-6.jpg -> Sóknarmanntal p7-6.jpg
      Manntal síða 1-9.tif -> Sóknarmanntal síða 1-9.tif
      Manntal_BLS. 4v–5r.TIF -> Sóknarmanntal_BLS. 4v–5r.TIF
      Renamed 5 scans. Moved 0 scans and 0 folders.

      """
    expect run_command("find arc 'Manntal bls 2-3.tif'") == CommandResult {
      stdout: "arc/M – Æ\n",
      stderr: "shelves: Manntal bls 2-3.tif is now Sóknarmanntal bls 2-3.tif\n",
    }
  })
}

test "with bare page numbers, a spread still needs its page word and one dash" with scenarios {
  on_machine(() => {
    for ending in [" 1816-1850", " bls 2-3", "_004", " bls 5-6-7", " bls 8 9", "_010-011"] {
      write_file("arc/Kirkjubók{ending}.tif", ending)
    }

    expect run_ok(init_command(10, has_bare_pages: true)) == "Moved 6 scans and 0 folders.\n"
    expect run_ok("rename arc Kirkjubók Prestsþjónustubók") == """
      Kirkjubók bls 2-3.tif -> Prestsþjónustubók bls 2-3.tif
      Kirkjubók_004.tif -> Prestsþjónustubók_004.tif
      Renamed 2 scans. Moved 0 scans and 0 folders.

      """
  })
}

test "a rename can't make a scan a spread of another book" with scenarios {
  on_machine(() => {
    (name, title) = each(("Kver.tif", "Bók_bls_2-3"), ("Kver-3.tif", "Bók_bls_2"))
    write_file("arc/{name}", name)
    _ = run_ok(init_command(2, has_bare_pages: true))
    result = run_command("rename arc Kver {title}")
    expect result.exit_code == 2
      and result.stderr.contains(`"Bók_bls_2-3.tif" wouldn't have the title`)
  })
}

fn folders_of(holdings: Holdings, book: Str) -> Set<Text> {
  pages = files().filter(path => holdings.titles[file_name(path)] == book)
  Set.of(pages.map(path => "arc/{parent(path)}"))
}

// Each scan is found where it is, and each book wherever it has pages.
fn expect_all_found(holdings: Holdings) {
  expect files().size == holdings.titles.size
  for path in files() {
    expect run_ok("find arc {file_name(path)}") == "arc/{parent(path)}\n"
  }

  for book in Set.of(holdings.titles.values()) {
    printed = run_ok("find arc '{book}'").lines().map(line => copy line)
    expect printed.sorted() == folders_of(holdings, book).keys().sorted()
  }
}

test "spreads that were filed as documents are found, before and after a tidy gathers them" (
  seed: Int,
) with scenarios {
  on_machine(() => {
    var rng = random.new(seed)
    holdings = EarlyArchive.draw(edit rng, 24).create()
    expect_all_found(holdings)
    _ = run_ok("tidy arc")
    holdings.expect_shelved(read_tree())
    expect_all_found(holdings)
  })
}
