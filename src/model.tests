// Runs the real commands, and judges the folders as a visitor would: by their labels and the
// alphabet alone. It calls none of the program's code for ordering, grouping or labeling.
import unicode
import server/scenarios { main_host, remove_file }
import ./main
import ./samples { icelandic_letters }
import ./scenes { files, put, run_ok, start_archive }

const titles: List<Text> = [
  "1703", "Ari", "Axel", "Ása", "Dóra", "Eyþór", "Jón", "Jón-Ari", "Jón-Örn", "Jón2", "Jóna",
  "Jónas", "Zóphónías", "Þóra", "Ægir", "Örn",
]

type Title = Int where 0 <= it < 16
type Page = Int where 1 <= it <= 5
type SmallLimit = Int where 2 <= it <= 4
type Action = add(Title, Page) | remove(Title) | drop_at_top(Title, Page) | delete_by_hand(Title)

fn title_of(path: Str) -> Str { (path.cut_last('/').1 else path).cut('_').0 }

fn ranks(text: Str) -> List<Int> {
  order = " 0123456789{icelandic_letters}".char_list()
  unicode.lower(text).char_list().map(c => order.find(c) else 0)
}

fn is_on_spine(title: Str, label: Str) -> Bool {
  (first, last) = label.cut_text(" – ")
  (name, end) = (ranks(title), ranks(last else first))
  (first == "#" or name >= ranks(first)) and name.first_items(end.size) <= end
}

fn is_in_volume(title: Str, label: Str) -> Bool {
  is_on_spine(title, label) or (ranks(title) < ranks("a") and label.cut_text(" – ").0 == "A")
}

// Numbers are in the volume that begins with A, unless they have one of their own.
fn volume_count(title: Str, labels: Set<Text>) -> Int {
  named = labels.count(label => is_on_spine(title, label))
  if named > 0 { named } else { labels.count(label => is_in_volume(title, label)) }
}

fn expect_shelved(names: Set<Text>, limit: Int) {
  paths = files()
  expect paths.size == names.size
  var entries = Map<Text, Set<Text>>()
  for path in paths {
    parts = path.split('/').list()
    expect names.has(parts[parts.size - 1])
    for depth, part in parts {
      entries.get_or_insert(parts[..depth].join("/"), Set()).add(part)
    }
  }

  for folder, inside in entries {
    scans = inside.keys().filter(name => names.has(name))
    if scans.is_empty() {
      // Whatever reaches this folder, on the shelves or not, has exactly one volume to go on to.
      expect inside.size <= limit
      for title in titles {
        if folder.is_empty() or folder.split('/').all(label => is_in_volume(title, label)) {
          expect volume_count(title, inside) == 1
        }
      }
    } else {
      expect scans.size <= limit or scans.all(name => title_of(name) == title_of(scans[0]))
      for name in scans {
        expect folder.split('/').all(label => is_in_volume(title_of(name), label))
        expect names.all(page => title_of(page) != title_of(name) or inside.has(page))
      }
    }
  }
}

fn act(action: Action, edit names: Set<Text>, limit: Int) {
  match action {
    :add(title, page) | :drop_at_top(title, page) => {
      name = "{titles[title]}_p{page}.tif"
      if names.has(name) { return }
      names.add(name)
      if action is :add(_, _) { return add_and_compare(name, limit) }
      put("arc", name)
      _ = run_ok("tidy arc")
    }
    :remove(title) | :delete_by_hand(title) => {
      pages = names.keys().filter(name => title_of(name) == titles[title])
      if pages.is_empty() { return }
      names.retain(name => not pages.has(name))
      if action is :remove(_) {
        _ = run_ok("remove arc {pages.join(" ")} --to out")
        for name in pages { remove_file("out/{name}") }
      } else {
        for path in files() {
          if title_of(path) == titles[title] { remove_file("arc/{path}") }
        }

        _ = run_ok("tidy arc")
      }
    }
  }
}

fn add_and_compare(name: Str, limit: Int) {
  before = files()
  neighbors = before.count(path => {
    path.cut_last('/').0.split('/').all(label => is_in_volume(title_of(name), label))
  })

  put("in", name)
  _ = run_ok("add arc in/{name}")
  if neighbors < limit { expect Set.of(files()).has_all(Set.of(before)) }
}

test "the folders are right after every command" (
  limit: SmallLimit,
  first: List<(Title, Page)>,
  actions: List<Action>,
) with scenarios {
  scenarios.run(main.main, autostart: false, () => {
    var names = Set.of(first.first_items(20).map(((title, page)) => "{titles[title]}_p{page}.tif"))
    start_archive(limit, names.keys().join(" "))
    expect_shelved(names, limit)
    for action in actions.first_items(12) {
      act(action, edit names, limit)
      expect_shelved(names, limit)
      expect run_ok("tidy arc") == "Moved 0 scans and 0 folders.\n"
    }
  })
}
