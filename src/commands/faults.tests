// What holds when a run is killed, the power or the disk fails, or two runs meet.
import random
import server/scenarios { check_concurrent, main_host, power_loss, run_command }
import ../documents { title }
import ../labels { file_name, parent }
import ../helpers/actions { Action, LimitUpTo6, prepare_init, start_lumpy }
import ../helpers/early { EarlyArchive, EarlyScan }
import ../helpers/names { Name }
import ../helpers/samples { icelandic }
import ../helpers/scenes {
  catalog_bytes, files, init_command, on_machine, paths_holding, put, read_catalog, read_tree,
  run_ok, start_archive,
}
import ../helpers/visitor { Holdings, follow_labels }

table Work     | limit: Int | filed: Str          | loose: Str           | command: Str {
  first_filing | 2          | ""                  | "A B D_p1 D_p2 E F"  | "init"
  split        | 2          | "A B D_p1 D_p2 E"   | ""                   | "add arc in/C"
  new_level    | 2          | "A B D_p1 D_p2"     | ""                   | "add arc in/C /tmp/in/Ö"
  join         | 2          | "A B D_p1 D_p2 E F" | ""                   | "remove arc E F A --to out"
  thin_join    | 3          | "A B D E"           | ""                   | "remove arc A E --to /tmp/out"
  by_hand      | 2          | "A B D_p1 D_p2"     | "Á C E_p1 E_p2 E_p3" | "tidy arc"
}

// Only a rename may change a scan's name, so a file that has another doesn't count as a copy.
fn copies_of(name: Str) -> List<Text> {
  paths_holding(name).filter(path => file_name(path) == name)
}

// There are two while a move is half done.
fn copies_in_archive(name: Str) -> List<Text> {
  copies_of(name).filter(path => path.starts_with("arc/"))
}

// `misfiled` has the paths of scans that were put in another range's folder by hand. Those can't be
// found there until a rearrangement has listed them.
fn expect_found_in_place(misfiled: [Text] = []) {
  for path in files() {
    // The simulation may cut the power after any command, so look again before each one.
    if catalog_bytes() is none { return }
    name = file_name(path)
    copies = copies_in_archive(name)
    if copies.all(at => misfiled.has(at)) and read_catalog().unfinished is none { continue }
    if not copies.is_empty() {
      expect copies.map(at => "{parent(at)}\n").has(run_ok("find arc {name}"))
    }
  }
}

// Returns the paths of the scans on the whole disk.
fn all_paths() -> List<Text> {
  paths = main_host().edit_disk(disk => disk.files.keys())
  paths.filter(path => not file_name(path).starts_with(".")).sorted()
}

fn all_names() -> Set<Text> { Set.of(all_paths().map(path => copy file_name(path))) }

// The box that scans are added from isn't a range, and doesn't count.
fn expect_none_crowded() {
  catalog = read_catalog()
  tree = read_tree()
  for folder in [""] + tree.folder_paths() {
    names = tree.inside(folder).map(path => copy file_name(path)).filter(name => name != "box")
    titles = Set.of(names.map(name => icelandic().key(title(name, catalog.page_numbers))))
    has_ranges =
      tree.folder_paths().any(path => parent(path) == folder and file_name(path) != "box")
    expect names.size <= catalog.limit or (titles.size == 1 and not has_ranges)
  }
}

fn survives_faults(command: Str, misfiled: [Text] = []) {
  names = all_names()
  is_archive = catalog_bytes() is not none
  count = files().size
  result = simulate(() => run_command(command))
  is_half_added = command.starts_with("add") and result.exit_code != 0 and files().size > count
  if result.exit_code == 0 {
    finished = all_paths()
    power_loss()
    expect all_paths() == finished
  }

  expect names.all(name => copies_of(name).size > 0)
  expect_found_in_place(misfiled)

  // A name that isn't there is given a folder that is, once the archive has any.
  if is_archive {
    for name in ["Ðe", "0_Ðe"] {
      folders = main_host().edit_disk(disk => disk.folders.keys())
      expect folders.has(run_command("find arc {name}").stdout.trim_end())
    }
  }

  // Running it again finishes the work. It exits with 1 if it names a scan that the first run has
  // moved, which adding a whole folder doesn't. A power cut may yet move those scans back, and
  // leave thin ranges for a tidy to join. But no range may be crowded.
  again = run_command(command)
  expect again.exit_code <= 1
  expect_none_crowded()
  if again.exit_code == 1 or is_half_added { _ = run_ok("tidy arc") }
  expect run_ok("tidy arc") == "Moved 0 scans and 0 folders.\n"
  expect_found_in_place()
  expect names.all(name => copies_of(name).size > 0 and copies_in_archive(name).size <= 1)
  expect all_names() == names
}

test "no fault loses or hides a scan, and the next run finishes the work" with scenarios {
  work = each(Work.all)
  on_machine(() => {
    if work.command != "init" { start_archive(work.limit, work.filed) }
    put("arc", work.loose)
    put("in", "C")
    put("/tmp/in", "Ö")
    survives_faults(if work.command == "init" { init_command(work.limit) } else { work.command })
  })
}

// These scans move in before their ranges split, and the second run doesn't see them in the box.
test "no range is crowded once an interrupted add from inside the archive has been run again"
    with scenarios {
  box = each("arc/box", "arc/A – C/box")
  on_machine(() => {
    start_archive(2, "A B D E")
    put(box, "C Ö")
    _ = simulate(() => run_command("add arc '{box}'"))
    again = run_command("add arc '{box}'")
    expect_none_crowded()
    expect "A B C D E Ö".words().all(name => copies_of(name).size > 0)

    // A box moves with the range that it's in, and so does any scan that the first run passed over.
    if box != "arc/box" and again.stderr.contains("box: no such file or folder") { return }

    // A power cut may leave a scan's second name in the box, which is then reported.
    expect files().count(path => not path.contains("box/")) == 6
    expect again.exit_code == 0 or again.stderr.contains("the archive has a scan of that name")
  })
}

fn action_survives_faults(action: Action, take holdings: Holdings) {
  (had, filed) = (copy holdings.titles, files())
  command = action.prepare(edit holdings)
  by_hand = files().filter(path => not filed.has(path) and path.has('/'))
  survives_faults(command, by_hand.map(path => "arc/{path}"))

  // A killed run's last move in or out may not be durable, and the next run can't know of it. So
  // the outcome is only certain once the power has been cut, and the command has had another turn.
  power_loss()
  expect run_command(command).exit_code <= 1

  // A power cut can leave a scan that's being removed under both names, and then it stays.
  for name, title in had {
    if copies_of(name).size == 2 and not copies_in_archive(name).is_empty() {
      holdings.titles[name] = title
    }
  }

  holdings.expect_shelved(read_tree())
}

type FewNames = List<Name> where it.size <= 12

test "no fault loses or hides a scan of a drawn archive, whatever is being done to it" (
  limit: LimitUpTo6,
  has_bare_pages: Bool,
  first: FewNames,
  action: Action,
) with scenarios {
  on_machine(() => {
    var holdings = Holdings { limit, has_bare_pages }
    _ = run_ok(prepare_init(edit holdings, first))
    action_survives_faults(action, holdings)
  })
}

test "no fault loses or hides a scan of an archive with several levels" (seed: Int, action: Action)
    with scenarios {
  on_machine(() => {
    var rng = random.new(seed)
    action_survives_faults(action, start_lumpy(edit rng, 3 + rng.below(2), 2))
  })
}

test "no fault loses or hides a spread that was filed as a document of its own" (seed: Int)
    with scenarios {
  on_machine(() => {
    var rng = random.new(seed)
    names = EarlyArchive.draw(edit rng, 10).create().titles.keys()
    put("in", "jón_p99-100")
    command = ["tidy arc", "add arc in", "remove arc {names[0]} --to out"][rng.below(3)]
    _ = simulate(() => run_command(command))
    expect_found_in_place()
    expect run_command(command).exit_code <= 1
    expect_found_in_place()
    expect names.all(name => copies_of(name).size > 0)
  })
}

fn folders_holding(names: [Text]) -> Set<Text> {
  Set.of(names.flat_map(name => paths_holding(name)).map(path => copy parent(path)))
}

fn folders_found(name: Str) -> Set<Text> {
  result = run_command("find arc -- {name}")
  expect result.exit_code == 0 and not result.stderr.contains("isn't there")
  Set.of(result.stdout.lines().map(line => copy line))
}

// `names` has each page's old name and its new one. `others` are the pages that it's merged with.
// `bystanders` are the scans of other books, if the archive is an early one.
data Renaming {
  title: Text,
  new_title: Text,
  names: List<(Text, Text)>,
  others: List<Text>,
  bystanders: List<EarlyScan> = [],
}

fn Renaming.is_another_book_parted(self) -> Bool {
  tree = read_tree()
  @bystanders.any(scan => not tree.ids.has("{follow_labels(tree, scan.book)}/{scan.name()}"))
}

fn has_begun() -> Bool { read_catalog().renames.size == 1 }

// The simulation may cut the power after any command, so this looks again before each one.
fn Renaming.expect_found(self) {
  for (name, new_name) in @names {
    for asked in [name, new_name] {
      if not has_begun() { return }
      folders = folders_holding([name])
      expect folders_found(asked).keys() is [folder] and folders.has(folder)
    }
  }

  pages = @names.map(names => names.0) + @others
  for title in [@title, @new_title] {
    // A title that's also a scan's whole name stands for that scan.
    if pages.has(title) or @names.any(names => names.1 == title) or not has_begun() { continue }
    folders = folders_holding(pages)
    expect folders_found(title) == folders
  }
}

fn Renaming.survives_faults(self) {
  (before, names) = (files(), all_names())
  command = "rename arc --merge -- {@title} {@new_title}"
  result = simulate(() => run_command(command))
  if result.exit_code == 0 {
    finished = all_paths()
    power_loss()
    expect all_paths() == finished and has_begun()
  }

  expect names.all(name => not paths_holding(name).is_empty())
  expect has_begun() or files() == before
  @expect_found()

  // Once it has begun, the next run finishes it, and then finds that the old title has gone.
  is_gone = has_begun() and icelandic().key(@title) != icelandic().key(@new_title)
  expect run_command(command).exit_code == if is_gone { 2 } else { 0 }
  expect has_begun()
  expect_none_crowded()
  @expect_found()

  new_names = Map.of_pairs(@names)
  for name in names {
    expect paths_holding(name) is [path] and file_name(path) == (new_names.get(name) else name)
  }

  expect folders_holding(new_names.keys() + @others).size == 1

  // A rename only has to gather its own book.
  if @is_another_book_parted() {
    _ = run_ok("tidy arc")
    expect not @is_another_book_parted()
    @expect_found()
  }

  expect run_ok("tidy arc") == "Moved 0 scans and 0 folders.\n"
}

test "a rename is all or nothing, and its pages are found by either name, whatever fails"
    with scenarios {
  (new_title, others) = each(("Ð", ""), ("d", ""), ("Ö", ""), ("A", "A_p9"))
  on_machine(() => {
    start_archive(2, "A_p9 B D_p1 D_p2 E F")
    put("arc", "D_p3")
    names = [1, 2, 3].map(page => ("D_p{page}", "{new_title}_p{page}"))
    Renaming {
      title: "D",
      new_title,
      names,
      others: others.words().map(name => copy name),
    }.survives_faults()
  })
}

test "a rename or a merge is all or nothing in an archive with several levels" (
  seed: Int,
  is_merge: Bool,
) with scenarios {
  on_machine(() => {
    var rng = random.new(seed)
    titles = start_lumpy(edit rng, 2 + rng.below(2), 2).titles.keys()
    (title, other) = ("{titles[rng.below(titles.size)]}a1a", titles[rng.below(titles.size)])
    new_title = if is_merge { other } else { "{other}a2a" }
    names = List.filled_by(1 + rng.below(4), page => ("{title}_p{page}", "{new_title}_p{page}"))

    // The first page is filed, and the others are put beside it and in the folders above.
    put("arc", names[0].0)
    _ = run_ok("tidy arc")
    var folder = copy parent(paths_holding(names[0].0)[0])
    for (name, _) in names[1..] {
      put(folder, name)
      if folder != "arc" { folder = copy parent(folder) }
    }

    Renaming {
      title,
      new_title,
      names,
      others: if is_merge { [other] } else { [] },
    }.survives_faults()
  })
}

fn early_rename_survives_faults(seed: Int) {
  var rng = random.new(seed)
  early = EarlyArchive.draw(edit rng, 10)
  _ = early.create()
  pages = early.scans.filter(scan => scan.book == "jón")
  if pages.is_empty() { return }
  Renaming {
    title: "jón",
    new_title: "Saga",
    names: pages.map(scan => (scan.name(), "Saga{scan.kept()}")),
    others: [],
    bystanders: early.scans.filter(scan => scan.book != "jón"),
  }.survives_faults()
}

test "a rename is all or nothing for a book whose spreads were filed as documents" (seed: Int)
    with scenarios {
  on_machine(() => early_rename_survives_faults(seed))
}

// In this archive a spread of Örn is parted from its book too, in a folder that isn't read.
test "a rename is all or nothing while another book stays parted" with scenarios {
  on_machine(() => early_rename_survives_faults(5_000_000))
}

table Racer      | command: Str {
  splitting      | "add arc in/C"
  adding_a_level | "add arc in/Ö"
  joining        | "remove arc A B --to out"
  tidying        | "tidy arc"
  renaming       | "rename arc D Ö"
  finding        | "find arc B"
}

test "two commands at once act as if one ran after the other" with scenarios {
  (first, second) = (each(Racer.all), each(Racer.all))
  on_machine(() => {
    start_archive(2, "A B D_p1 D_p2")
    put("in", "C Ö")
    check_concurrent(first.command, second.command)
  })
}
