// A model of a disk, which refuses whatever a real one would.
import ../labels { file_name, join, parent }
import ../layout { Layout }
import ../plan { Step }
import ../scans { Scan }
import ./samples { icelandic }

// Each file and folder has an id that follows it when it's renamed, as an inode does.
pub data Tree { ids: Map<Text, Int> = Map(), scans: Set<Int> = Set(), next_id: Int = 0 }

pub fn Tree.of(layout: Layout, scans: [Scan]) -> Tree {
  paths = labels.all_paths(icelandic(), layout)
  var tree = Tree {}
  for level in reverse paths {
    for path in level { tree.apply(:make_folder(path)) }
  }

  for scan in scans {
    folder = if scan.folder is some(place) { paths[place.level][place.index] } else { "" }
    tree.scans.add(tree.next_id)
    tree.create(join(folder, scan.name))
  }

  tree
}

fn Tree.create(edit self, path: Str) {
  @put(path, @next_id)
  @next_id += 1
}

fn Tree.put(edit self, path: Str, id: Int) {
  expect not @ids.has(path) and (parent(path) == "" or @ids.has(parent(path)))
  @ids[path] = id
}

fn Tree.rename(edit self, from: Str, to: Str) {
  expect @ids.has(from)
  id = @ids[from]
  _ = @ids.swap_remove(from)
  @put(to, id)
  inside = "{from}/"
  for path in @ids.keys() {
    rest = path.strip_prefix(inside) else continue
    @ids["{to}/{rest}"] = @ids[path]
    _ = @ids.swap_remove(path)
  }
}

pub fn Tree.apply(edit self, step: Step) {
  match step {
    :make_folder(path) => @create(path)
    :move_scans(from, to, names) => for name in names { @rename(join(from, name), join(to, name)) }
    :rename_scan(from, to, name, new_name) => @rename(join(from, name), join(to, new_name))
    :move_folder(from, to) => @rename(from, to)
    :drop_folder(path) => {
      expect @ids.has(path) and not @ids.any((other, _) => other.starts_with("{path}/"))
      _ = @ids.swap_remove(path)
    }
  }
}

// Returns the paths of a folder's entries.
pub fn Tree.inside(self, folder: Str) -> List<Text> {
  @ids.keys().filter(path => parent(path) == folder)
}

pub fn Tree.folder_paths(self) -> List<Text> {
  @ids.keys().filter(path => not @scans.has(@ids[path]))
}

pub fn Tree.scans_below(self, folder: Str) -> List<Text> {
  inside = join(folder, "")
  @ids.keys().filter(path => path.starts_with(inside) and @scans.has(@ids[path]))
}

// Returns the id of the folder that each id is in, which is none for the top of the archive.
pub fn Tree.folders(self) -> Map<Int, Int?> {
  Map.of_pairs(@ids.map((path, id) => (id, @ids.get(parent(path)))))
}

// The scans or ranges that go from one folder to another are a part. It may only move if a part
// that's at least as large stays in one of the two. That leaves out the scans that are named in
// `strays`, which weren't where they belonged, and ranges that leave or reach the top of the
// archive.
pub fn expect_largest_parts_stay(before: Tree, after: Tree, strays: Set<Text>) {
  (was_in, is_in) = (before.folders(), after.folders())
  var sizes = Map<(Int, Int), Int>(), parts = Set<(Int, Int)>()
  for path, id in before.ids {
    (some(from), some(some(to))) = (was_in[id], is_in.get(id)) else continue
    sizes.increment((from, to))
    if not strays.has(file_name(path)) { parts.add((from, to)) }
  }

  for (from, to) in parts {
    expect sizes[(from, to)] <= max(sizes.get((from, from)) else 0, sizes.get((to, to)) else 0)
  }
}
