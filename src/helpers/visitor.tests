// Judges an archive's folders as a visitor would: by their labels and the alphabet alone. It calls
// none of the program's code for ordering, grouping or labeling.
import unicode
import ../labels { file_name, parent }
import ./samples { icelandic_letters }
import ./trees { Tree }

// What ought to be in the archive.
pub data Holdings {
  limit: Int,
  has_bare_pages: Bool,
  titles: Map<Text, Text> = Map(),  // of each scan's document, by the scan's name
}

fn ranks(text: Str) -> List<Int> {
  order = " 0123456789{icelandic_letters}".char_list()
  unicode.lower(text).char_list().map(c => order.find(c) else 0)
}

fn is_on_spine(title: Str, label: Str) -> Bool {
  (first, last) = label.cut_text(" – ")
  (name, end) = (ranks(title), ranks(last else first))
  (first == "#" or name >= ranks(first)) and name.first_items(end.size) <= end
}

// Returns the folder of scans that the labels lead to. Each folder on the way has to have exactly
// one volume to go on to. Numbers are in the one that begins with A, unless they have their own.
pub fn follow_labels(tree: Tree, title: Str) -> Text {
  var folder = ""
  loop {
    volumes = tree.inside(folder).filter(path => not tree.scans.has(tree.ids[path]))
    if volumes.is_empty() { return folder }
    var fitting = volumes.filter(path => is_on_spine(title, file_name(path)))
    if fitting.is_empty() and ranks(title) < ranks("a") {
      fitting = volumes.filter(path => file_name(path).cut_text(" – ").0 == "A")
    }

    expect fitting.size == 1
    folder = fitting[0]
  }
}

// Names that are on no shelf have a place too.
const other_titles: List<Text> = ["0", "1703", "a", "ari", "ása", "ð", "jón2", "jón ö", "þ", "ööö"]

pub fn Holdings.expect_shelved(self, tree: Tree) {
  expect tree.scans.size == @titles.size
  for name, title in @titles { expect tree.ids.has("{follow_labels(tree, title)}/{name}") }
  depth = follow_labels(tree, "").count("/")
  for title in other_titles { expect follow_labels(tree, title).count("/") == depth }

  expect tree.inside("").size > 1 or depth == 0
  for folder in [""] + tree.folder_paths() {
    entries = tree.inside(folder)
    if not folder.is_empty() and folder.count("/") == depth {
      expect not entries.is_empty() or @titles.is_empty()
      expect entries.size <= @limit or @is_one_document(entries)
    } else {
      expect 0 < entries.size <= @limit
      in_order = entries.sorted_by(path => ranks(file_name(path).cut_text(" – ").0))
      sizes = in_order.map(path => tree.inside(path).size)
      for at in 1..sizes.size { expect 3 * (sizes[at - 1] + sizes[at]) > 2 * @limit }
    }
  }
}

fn Holdings.is_one_document(self, paths: [Text]) -> Bool {
  Set.of(paths.map(path => @titles[file_name(path)])).size == 1
}

// Checks what became of each folder when one scan was added to a settled archive. Unless the scan
// crowded its folder, nothing may move. If it did, only the full folders on the way there may
// split, and any other may only change by a join that leaves it within two thirds of the limit.
pub fn Holdings.expect_undisturbed(self, before: Tree, after: Tree, added: Str) {
  home = follow_labels(before, @titles[added])
  pages = before.inside(home) + [copy added]
  if pages.size <= @limit or @is_one_document(pages) {
    expect after.ids.size == before.ids.size + 1
    expect before.ids.all((path, id) => after.ids.get(path) == id)
    return
  }

  paths = Map.of_pairs(after.ids.map((path, id) => (id, path)))
  for folder in before.folder_paths() {
    is_on_the_way = "{home}/".starts_with("{folder}/")
    if is_on_the_way and before.inside(folder).size >= @limit { continue }

    // Find the folder that has this one's scans now, as many levels above them.
    scans = before.scans_below(folder)
    var now: Str = paths[before.ids[scans[0]]]
    for _ in folder.count("/")..scans[0].count("/") { now = parent(now) }
    scan_ids = Set.of(after.scans_below(now).map(path => after.ids[path]))
    expect scans.all(path => scan_ids.has(before.ids[path]))

    if scan_ids.size > scans.size + if is_on_the_way { 1 } else { 0 } {
      expect 3 * after.inside(now).size <= 2 * @limit
    } else if not now.is_empty() {
      expect after.ids[now] == before.ids[folder] and file_name(now) == file_name(folder)
    }
  }
}
