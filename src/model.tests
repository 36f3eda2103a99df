// Runs the real commands on drawn archives, and has a visitor judge the folders after each one.
import server/scenarios { read_file }
import ./actions { Action, SmallLimit, prepare_init }
import ./labels { file_name }
import ./main
import ./names { Name, Spelling }
import ./scenes { files, read_tree, run_ok }
import ./visitor { Holdings, follow_labels }

fn expect_in_order(holdings: Holdings) {
  holdings.expect_shelved(read_tree())
  for path in files() { expect read_file("arc/{path}") == file_name(path) }
  expect run_ok("tidy arc") == "Moved 0 scans and 0 folders.\n"
}

// Each scan is found by its name, and by its document's title in another spelling.
fn expect_found(holdings: Holdings, spelling: Spelling) {
  tree = read_tree()
  for name, title in holdings.titles {
    folder = "arc/{follow_labels(tree, title)}\n"
    expect run_ok("find arc {name}") == folder
    asked = spelling.of(title)
    if not asked.is_empty() and not holdings.titles.has(asked) {
      expect run_ok("find arc {asked}") == folder
    }
  }
}

test "the folders are right after every command" (
  limit: SmallLimit,
  has_bare_pages: Bool,
  first: List<Name>,
  actions: List<Action>,
  spelling: Spelling,
) with scenarios {
  scenarios.run(main.main, autostart: false, () => {
    var holdings = Holdings { limit, has_bare_pages }
    _ = run_ok(prepare_init(edit holdings, first.first_items(20)))
    expect_in_order(holdings)
    for action in actions.first_items(12) {
      _ = run_ok(action.prepare(edit holdings))
      expect_in_order(holdings)
    }

    expect_found(holdings, spelling)
  })
}
