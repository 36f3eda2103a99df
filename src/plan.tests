import ./balance
import ./samples { filed_scans, icelandic, layout_of }
import ./scans { documents_of }

fn planned(before: Layout, after: Layout, names: Str) -> List<Stage> {
  stages(icelandic(), before, after, filed_scans(before, names), [])
}

test "a split moves the smaller part out, and then relabels the rest" {
  expect planned(layout_of([["", "Þ"]]), layout_of([["", "K", "Þ"]]), "Ari Lára Már Þóra") == [
    [:make_folder("A – J")],
    [:move_scans("A – Z", "A – J", ["Ari"])],
    [:move_folder("A – Z", "K – Z")],
  ]
}

test "a new level moves folders and no scans" {
  leaves: List<Text> = ["", "D", "K", "S"]
  steps = planned(layout_of([leaves]), layout_of([leaves, ["", "K"]]), "Ari Dóra Lára Þóra")
  expect steps.map(stage => stage.size) == [2, 4]
  expect steps[1].all(step => step is :move_folder(_, _))
}

test "a folder can take the path of the one that it was in" {
  leaves: List<Text> = ["", "K", "S"]
  steps = planned(layout_of([leaves, ["", "K"]]), layout_of([leaves]), "Ari Lára Þóra")
  expect steps[0].has(:move_folder("A – J/A – J", "A – J (new)"))
  expect steps[1..]
    == [[:drop_folder("A – J"), :drop_folder("K – Ö")], [:move_folder("A – J (new)", "A – J")]]
}

test "a folder can take the path of a scan that's filed in it" {
  loose = Scan { name: "A", key: icelandic().key("A"), folder: none }
  steps = stages(icelandic(), Layout.single(), layout_of([["", "Á"]]), [loose], [])
  expect steps.last() == [Step.move_folder("A (new)", "A")]
}

// A model of a disk, which refuses whatever a real one would.
type Tree { paths: Set<Text> }

fn Tree.put(edit self, path: Str) {
  expect not @paths.has(path) and (labels.parent(path) == "" or @paths.has(labels.parent(path)))
  @paths.add(path)
}

fn Tree.rename(edit self, from: Str, to: Str) {
  expect @paths.has(from)
  _ = @paths.swap_remove(from)
  @put(to)
  for path in @paths.keys() {
    rest = path.strip_prefix("{from}/") else continue
    _ = @paths.swap_remove(path)
    @paths.add("{to}/{rest}")
  }
}

fn Tree.apply(edit self, step: Step) {
  match step {
    :make_folder(path) => @put(path)
    :move_scans(from, to, names) => for name in names { @rename(join(from, name), join(to, name)) }
    :move_folder(from, to) => @rename(from, to)
    :drop_folder(path) => {
      expect @paths.has(path) and not @paths.any(other => other.starts_with("{path}/"))
      _ = @paths.swap_remove(path)
    }
  }
}

fn tree_of(layout: Layout, scans: [Scan]) -> Tree {
  paths = labels.all_paths(icelandic(), layout)
  files = scans.map(scan => join(path_of(paths, scan.folder), scan.name))
  Tree { paths: Set.of(paths.flat_map(level => level) + files) }
}

type SmallLimit = Int where 2 <= it <= 5

fn layout_for(from: Layout, names: [Text], limit: SmallLimit) -> Layout {
  alphabet = icelandic()
  keys = names.map(name => alphabet.key(name))
  balance.balanced(from, documents_of(keys.map(key => key[..])), limit)
}

// Each scan is filed, or loose at the top, or left in the first folder by mistake.
type Whereabouts = filed | loose | misfiled

test "the steps lead from any layout to any other" (
  earlier: List<u8>,
  present: List<(u8, Whereabouts)>,
  limits: (SmallLimit, SmallLimit),
) {
  before = layout_for(Layout.single(), earlier.first_items(30).map(n => "{n}"), limits.0)
  top_folders = labels.all_paths(icelandic(), before)[before.depth() - 1]
  found = Map.of_pairs(present.first_items(30)).map((number, whereabouts) => {
    key = icelandic().key("{number}")
    folder: Place? = match whereabouts {
      :filed => before.home(key)
      // No disk has a file and a folder of the same name.
      :loose if top_folders.has("{number}") => before.home(key)
      :loose => none
      :misfiled => Place { level: 0, index: 0 }
    }

    Scan { name: "{number}", key, folder }
  })

  after = layout_for(before, found.map(scan => scan.name), limits.1)
  var tree = tree_of(before, found)
  for stage in stages(icelandic(), before, after, found, []) {
    in_use = copy tree.paths
    for step in stage {
      if step is :move_folder(_, to) | :make_folder(to) { expect not in_use.has(to) }
      tree.apply(step)
    }
  }

  filed = found.map(scan => Scan { ..scan, folder: after.home(scan.key) })
  expect tree == tree_of(after, filed)
  expect stages(icelandic(), after, after, filed, []).is_empty()
}
