// The real commands on books that were scanned two pages at a time.
import random
import server/scenarios { CommandResult, read_file, remove_file, run_command, write_file }
import ../labels { file_name, parent }
import ../helpers/early { EarlyArchive, EarlyScan }
import ../helpers/scenes { files, init_command, on_machine, put, read_tree, run_ok }
import ../helpers/visitor { Holdings, follow_labels }

test "spreads are filed, found and renamed with the single pages of their book" with scenarios {
  on_machine(() => {
    for name in [
      "Ari.tif",
      "Manntal bls 1.tif",
      "Manntal bls 2-3.tif",
      "Manntal_BLS. 4v–5r.TIF",
      "Manntal p7-6.jpg",
      "Örn.tif",
    ] {
      write_file("arc/{name}", name)
    }

    write_file("box/Manntal síða 1-9.tif", "")
    expect run_ok(init_command(3)) == "Moved 6 scans and 1 folder.\n"
    expect run_ok("add arc 'box/Manntal síða 1-9.tif'")
      == "Added 1 scan. Moved 0 scans and 0 folders.\n"
    expect run_ok("list arc") == "A – L  (1 scan)\nM – Æ  (5 scans)\nÖ  (1 scan)\n"
    expect run_command("find arc 'Manntal bls 10-11.tif'") == CommandResult {
      stdout: "arc/M – Æ\n",
      stderr: "shelves: Manntal bls 10-11.tif isn't there, but other pages of its document are\n",
    }

    expect run_ok("rename arc 'Manntal p7-6.jpg' Sóknarmanntal") == """
      Manntal bls 1.tif -> Sóknarmanntal bls 1.tif
      Manntal bls 2-3.tif -> Sóknarmanntal bls 2-3.tif
      Manntal p7-6.jpg -> Sóknarmanntal p7-6.jpg
      Manntal síða 1-9.tif -> Sóknarmanntal síða 1-9.tif
      Manntal_BLS. 4v–5r.TIF -> Sóknarmanntal_BLS. 4v–5r.TIF
      Renamed 5 scans. Moved 0 scans and 0 folders.

      """
    expect run_command("find arc 'Manntal bls 2-3.tif'") == CommandResult {
      stdout: "arc/M – Æ\n",
      stderr: "shelves: Manntal bls 2-3.tif is now Sóknarmanntal bls 2-3.tif\n",
    }
  })
}

test "with bare page numbers, a spread still needs its page word and one dash" with scenarios {
  on_machine(() => {
    for ending in [" 1816-1850", " bls 2-3", "_004", " bls 5-6-7", " bls 8 9", "_010-011"] {
      write_file("arc/Kirkjubók{ending}.tif", ending)
    }

    expect run_ok(init_command(10, has_bare_pages: true)) == "Moved 6 scans and 0 folders.\n"
    expect run_ok("rename arc Kirkjubók Prestsþjónustubók") == """
      Kirkjubók bls 2-3.tif -> Prestsþjónustubók bls 2-3.tif
      Kirkjubók_004.tif -> Prestsþjónustubók_004.tif
      Renamed 2 scans. Moved 0 scans and 0 folders.

      """
  })
}

test "a rename can't make a scan a spread of another book" with scenarios {
  on_machine(() => {
    (name, title) = each(("Kver.tif", "Bók_bls_2-3"), ("Kver-3.tif", "Bók_bls_2"))
    write_file("arc/{name}", name)
    _ = run_ok(init_command(2, has_bare_pages: true))
    result = run_command("rename arc Kver {title}")
    expect result.exit_code == 2
      and result.stderr.contains(`"Bók_bls_2-3.tif" wouldn't have the title`)
  })
}

fn folders_of(holdings: Holdings, book: Str) -> Set<Text> {
  pages = files().filter(path => holdings.titles[file_name(path)] == book)
  Set.of(pages.map(path => "arc/{parent(path)}"))
}

// A title that a book has had. It `has_left` if a rename has given its present title to another.
data Former { title: Text, present: Text, has_left: Bool = false }

fn Former.notice(self) -> Text {
  present = @present.replace(" ", "_")
  if not @has_left { return "shelves: {@title} is now {present}" }
  "shelves: {@title} became {present}, but that document has left the archive"
}

// Each scan is found where it is, and each book wherever it has pages.
fn expect_all_found(holdings: Holdings, formers: [Former] = []) {
  expect files().size == holdings.titles.size
  for path in files() {
    expect run_ok("find arc '{file_name(path)}'") == "arc/{parent(path)}\n"
  }

  for book in Set.of(holdings.titles.values()) {
    result = run_command("find arc '{book}'")
    others = formers.filter(former => former.title == book and former.present != book)
    expect result.exit_code == 0
    expect Set.of(result.stderr.lines().map(line => copy line))
      == Set.of(others.map(former => former.notice()))
    printed = result.stdout.lines().map(line => copy line)
    expect printed.sorted() == folders_of(holdings, book).keys().sorted()
  }
}

test "spreads that were filed as documents are found, before and after a tidy gathers them" (
  seed: Int,
) with scenarios {
  on_machine(() => {
    var rng = random.new(seed)
    holdings = EarlyArchive.draw(edit rng, 24).create()
    expect_all_found(holdings)
    _ = run_ok("tidy arc")
    holdings.expect_shelved(read_tree())
    expect_all_found(holdings)
  })
}

fn expect_gathered(holdings: Holdings, book: Str) {
  home = "arc/{follow_labels(read_tree(), book)}"
  expect folders_of(holdings, book).all(folder => folder == home)
}

fn remember(edit formers: List<Former>, holdings: Holdings, book: Str, title: Str) {
  is_free = not holdings.titles.values().has(title)
  for edit former in formers {
    if former.present == title and is_free { former.has_left = true }
    if former.present == book and not former.has_left { former.present = title }
  }

  if title != book { formers.push(Former { title: book, present: title }) }
}

// `endings` has what each scan keeps of its name in a rename.
fn rename_book(edit holdings: Holdings, edit endings: Map<Text, Text>, name: Str, title: Str) {
  book = copy holdings.titles[name]
  command = "rename arc '{name}' {title.replace(" ", "_")}"
  if title != book and holdings.titles.values().has(title) {
    expect run_command(command).stderr.contains("--merge")
  }

  _ = run_ok("{command} --merge")
  for page in holdings.titles.keys() {
    if holdings.titles[page] != book { continue }
    _ = holdings.titles.swap_remove(page)
    new_name = title.replace(" ", "_") + endings[page]
    holdings.titles[new_name] = title
    endings[new_name] = copy endings[page]
  }
}

test "each change finds such spreads, gathers their book, and hides no other" (seed: Int)
    with scenarios {
  on_machine(() => {
    var rng = random.new(seed)
    early = EarlyArchive.draw(edit rng, 24)
    var holdings = early.create()
    var endings = Map.of(early.scans, scan => (scan.name(), scan.kept()))
    var formers = List<Former>()
    for turn in 0..3 {
      name = copy holdings.titles.keys()[rng.below(holdings.titles.size)]
      var book = copy holdings.titles[name]
      match rng.below(4) {
        0 => {
          write_file("in{turn}/{name}", "another")
          expect run_command("add arc in{turn}").stderr.contains("has a scan of that name")
        }
        1 => {
          ending = "_p{100 + turn}-1"
          page = book.replace(" ", "_") + ending
          put("in{turn}", page)
          _ = run_ok("add arc in{turn}")
          (holdings.titles[page], endings[page]) = (book, ending)
        }
        2 => {
          expect run_ok("remove arc '{name}' --to out").starts_with("Removed 1 scan.")
          _ = holdings.titles.swap_remove(name)
        }
        else => {
          book = ["ari", "jón", "jón pálsson", "þóra"][rng.below(4)]
          remember(edit formers, holdings, holdings.titles[name], book)
          rename_book(edit holdings, edit endings, name, book)
        }
      }

      expect_gathered(holdings, book)
      expect_all_found(holdings, formers)
    }
  })
}

// Other documents fill the folders between Manntal's first page and its spreads.
fn start_parted_book() {
  others = "Ari Bera Dóra Egill Fjóla Gróa Manntal_a Manntal_ab Manntal_b Manntal_ba".words()
    .map(title => EarlyScan { book: title, ending: "", filed_as: title })
  spreads = ["_p2-3", "_p4-5", "_p6-7", "_p8-9", "_síða_1-2"].map(ending => EarlyScan {
    book: "Manntal",
    ending,
    filed_as: "Manntal{ending}",
  })

  first = EarlyScan { book: "Manntal", ending: "_p1", filed_as: "Manntal" }
  _ = EarlyArchive { limit: 2, has_bare_pages: false, scans: others + spreads + [first] }.create()
  expect run_ok("find arc Manntal").lines().size > 2
}

test "adding another document leaves a parted book's ranges alone" with scenarios {
  on_machine(() => {
    start_parted_book()
    before = files()
    put("in", "Ari_p2")
    _ = run_ok("remove arc Ari --to out")
    _ = run_ok("add arc in")
    expect files().filter(path => path.contains("/Manntal_"))
      == before.filter(path => path.contains("/Manntal_"))
  })
}

test "a rename takes a spread that's loose above the folder where it used to belong"
    with scenarios {
  on_machine(() => {
    start_parted_book()
    path = files().first_where(path => path.ends_with("síða_1-2")) else panic("it was filed")
    remove_file("arc/{path}")
    put("arc/{parent(parent(path))}", file_name(path))
    expect run_ok("rename arc Manntal Saga").contains("Renamed 6 scans.")
    expect read_file("{run_ok("find arc Saga").trim_end()}/Saga_síða_1-2") == "Manntal_síða_1-2"
  })
}

test "remove doesn't take a page that's misfiled among its book's spreads" with scenarios {
  on_machine(() => {
    start_parted_book()
    path = files().first_where(path => path.ends_with("síða_1-2")) else panic("it was filed")
    name = each("Manntal_p10", "Manntal_p10-11")
    put("arc/{parent(path)}", name)
    expect run_ok("find arc {name}") == "arc/{parent(path)}\n"
    result = run_command("remove arc {name} --to out")
    expect result.exit_code == 1 and result.stderr == "shelves: {name} isn't filed in the archive\n"
  })
}
