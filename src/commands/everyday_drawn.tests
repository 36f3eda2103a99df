// Runs the real commands on drawn archives, and has a visitor judge the folders after each one.
import random
import system
import server/scenarios { main_host, read_file, run_command }
import ../labels { file_name, join, parent }
import ../helpers/actions { Action, LimitUpTo6, prepare_init, start_lumpy }
import ../helpers/names { Name, Spelling }
import ../helpers/scenes { files, init_command, on_machine, put, read_tree, run_ok, set_mode }
import ../helpers/trees { expect_largest_parts_stay }
import ../helpers/visitor { Holdings, follow_labels }

fn expect_in_order(holdings: Holdings) {
  holdings.expect_shelved(read_tree())
  for path in files() { expect read_file("arc/{path}") == file_name(path) }
  expect run_ok("tidy arc") == "Moved 0 scans and 0 folders.\n"
}

// Runs a command, and checks what it moved as well as what it left.
fn run_and_judge(command: Str, had: Holdings, holdings: Holdings) {
  before = read_tree()
  summary = run_ok(command)
  after = read_tree()
  expect_in_order(holdings)

  strays = holdings.titles.filter_map((name, title) => {
    if before.ids.has("{follow_labels(before, title)}/{name}") { none } else { some(name) }
  })

  expect_largest_parts_stay(before, after, Set.of(strays))

  (was_in, is_in) = (before.folders(), after.folders())
  moved = before.scans.count(id => is_in.get(id) is some(folder) and folder != was_in[id])
  expect summary.contains("Moved {moved} scan")

  if command.starts_with("add") and holdings.titles.size == had.titles.size + 1 {
    holdings.expect_undisturbed(before, after, strays[0])
  }
}

// Each scan is found by its name, and by its document's title in another spelling.
fn expect_found(holdings: Holdings, spelling: Spelling) {
  tree = read_tree()
  for name, title in holdings.titles {
    folder = "arc/{follow_labels(tree, title)}\n"
    expect run_ok("find arc {name}") == folder
    asked = spelling.of(title)
    if not asked.is_empty() and not holdings.titles.has(asked) {
      expect run_ok("find arc {asked}") == folder
    }
  }
}

test "the folders are right after every command" (
  limit: LimitUpTo6,
  has_bare_pages: Bool,
  first: List<Name>,
  actions: List<Action>,
  spelling: Spelling,
) with scenarios {
  on_machine(() => {
    var holdings = Holdings { limit, has_bare_pages }
    _ = run_ok(prepare_init(edit holdings, first.first_items(20)))
    expect_in_order(holdings)
    for action in actions.first_items(12) {
      had = copy holdings
      command = action.prepare(edit holdings)
      run_and_judge(command, had, holdings)
    }

    expect_found(holdings, spelling)
  })
}

// Drawn names seldom put a full folder beside a nearly empty one, where an add leads to a join.
test "an add moves only what it has to, in an archive of uneven folders" (seed: Int)
    with scenarios {
  on_machine(() => {
    var rng = random.new(seed)
    var holdings = start_lumpy(edit rng, 5 + rng.below(2), 2)
    for number in 0..4 {
      had = copy holdings
      name = "{had.titles.keys()[rng.below(had.titles.size)]}a{number}a"
      holdings.titles[name] = name
      put("in", name)
      run_and_judge("add arc in", had, holdings)
    }
  })
}

fn expect_all_in_sight() {
  for path in files() {
    expect run_ok("find arc {file_name(path)}") == "arc/{parent(path)}\n"
  }
}

// Unlike a tidy, an add or a remove reads only some of the folders.
test "no add or remove hides a scan that's waiting in a folder above its range" (seed: Int)
    with scenarios {
  on_machine(() => {
    var rng = random.new(seed)
    var holdings = start_lumpy(edit rng, 2 + rng.below(2), 2)
    filed = files()
    for path in filed {
      name = "{file_name(path)}b"
      put("arc/{parent(parent(path))}", name)
      holdings.titles[name] = name
    }

    first = rng.below(filed.size)
    names = filed[first..].first_items(1 + rng.below(6)).map(path => copy file_name(path))
    if each(true, false) {
      for name in names { _ = holdings.titles.swap_remove(name) }
      _ = run_ok("remove arc {names.join(" ")} --to out")
    } else {
      for name in names {
        put("in", "{name}a")
        holdings.titles["{name}a"] = "{name}a"
      }

      _ = run_ok("add arc in")
    }

    expect_all_in_sight()
    _ = run_ok("tidy arc")
    expect_in_order(holdings)
  })
}

test "add files the scans of a box, wherever in the archive it was left" (seed: Int)
    with scenarios {
  on_machine(() => {
    var rng = random.new(seed)
    var holdings = start_lumpy(edit rng, 2 + rng.below(2), 2)
    (filed, folders) = (files(), [""] + read_tree().folder_paths())
    box = join("arc", join(folders[rng.below(folders.size)], "box"))
    for number in 0..=rng.below(6) {
      name = "{file_name(filed[rng.below(filed.size)])}a{number}a"
      holdings.titles[name] = name
      put(box, name)
    }

    expect run_command("add arc '{box}'").exit_code == 0

    // The box stays, empty, and may have been set aside.
    var tree = read_tree()
    tree.ids.retain((path, _) => not path.ends_with("box") and not path.starts_with("(set aside)"))
    holdings.expect_shelved(tree)
  })
}

test "the folders are right after an add, whichever of its scans couldn't be moved" (seed: Int)
    with scenarios {
  on_machine(() => {
    var rng = random.new(seed)
    var holdings = start_lumpy(edit rng, 2 + rng.below(3), 2)
    filed = holdings.titles.keys()
    for number in 0..=rng.below(10) {
      name = "{filed[rng.below(filed.size)]}a{number}a"
      is_locked = number == 0 or rng.below(2) == 0
      put(if is_locked { "in/locked" } else { "in" }, name)
      if not is_locked { holdings.titles[name] = name }
    }

    set_mode("in/locked", 0o555)
    expect run_command("add arc in").exit_code == 1
    expect_in_order(holdings)
  })
}

test "no command needs to read a scan" (limit: LimitUpTo6, first: List<Name>, actions: List<Action>)
    with scenarios {
  on_machine(() => {
    var holdings = Holdings { limit, has_bare_pages: false }
    _ = run_ok(prepare_init(edit holdings, first.first_items(8)))
    for action in actions.first_items(4) {
      command = action.prepare(edit holdings)
      for path in main_host().edit_disk(disk => disk.files.keys()) {
        if not file_name(path).starts_with(".") { set_mode(system.any_path(path), 0) }
      }

      _ = run_ok(command)
      holdings.expect_shelved(read_tree())
    }
  })
}

test "a scan that's said to be removed stays where it was sent" (seed: Int) with scenarios {
  on_machine(() => {
    var rng = random.new(seed)
    _ = start_lumpy(edit rng, 2, 2)
    (filed, folders) = (files(), read_tree().folder_paths())
    name = file_name(filed[rng.below(filed.size)])
    range = "arc/{folders[rng.below(folders.size)]}"
    to = each("arc", range, "{range}/withdrawn", "arc/withdrawn", "arc2")
    result = run_command("remove arc {name} --to '{to}'")
    expect result.exit_code == 0 or not ["arc/withdrawn", "arc2"].has(to)
    if result.exit_code != 0 {
      expect files() == filed
      return
    }

    // Raising the limit joins every range.
    _ = run_command(init_command(100))
    expect read_file("{to}/{name}") == name
  })
}
