import random
import ./helpers/changes { Change, Sketch }
import ./helpers/samples { Lumpy, filed_scans, icelandic, layout_of }
import ./helpers/trees { Tree, expect_largest_parts_stay }

fn planned(before: Layout, after: Layout, names: Str) -> List<Stage> {
  stages(icelandic(), before, after, filed_scans(before, names), [])
}

test "a split moves the smaller part out, and then relabels the rest" {
  expect planned(layout_of([["", "Þ"]]), layout_of([["", "K", "Þ"]]), "Ari Lára Már Þóra") == [
    [:make_folder("A – J")],
    [:move_scans("A – Z", "A – J", ["Ari"])],
    [:move_folder("A – Z", "K – Z")],
  ]
}

test "a new level moves folders and no scans" {
  leaves: List<Text> = ["", "D", "K", "S"]
  steps = planned(layout_of([leaves]), layout_of([leaves, ["", "K"]]), "Ari Dóra Lára Þóra")
  expect steps.map(stage => stage.size) == [2, 4]
  expect steps[1].all(step => step is :move_folder(_, _))
}

test "a folder can take the path of the one that it was in" {
  leaves: List<Text> = ["", "K", "S"]
  steps = planned(layout_of([leaves, ["", "K"]]), layout_of([leaves]), "Ari Lára Þóra")
  expect steps[0].has(:move_folder("A – J/A – J", "A – J (new)"))
  expect steps[1..]
    == [[:drop_folder("A – J"), :drop_folder("K – Ö")], [:move_folder("A – J (new)", "A – J")]]
}

test "a folder can take the path of a scan that's filed in it" {
  loose = Scan { name: "A", key: icelandic().key("A"), folder: none }
  steps = stages(icelandic(), Layout.single(), layout_of([["", "Á"]]), [loose], [])
  expect steps.last() == [Step.move_folder("A (new)", "A")]
}

fn retitled(name: Str, folder: Place?, new_name: Str) -> Retitled {
  scan = Scan { name, key: icelandic().key(name), folder }
  Retitled { scan, new_name, new_key: icelandic().key(new_name) }
}

test "renamed pages go straight to their new folder, and make no other scan move" {
  before = layout_of([["", "K"]])
  pages = ["1", "2"].map(n => retitled("Jón {n}", Place { level: 0, index: 0 }, "Páll {n}"))
  expect stages(icelandic(), before, Layout.single(), filed_scans(before, "Örn"), [], pages) == [
    [
      Step.rename_scan("A – J", "K – Ö", "Jón 1", "Páll 1"),
      :rename_scan("A – J", "K – Ö", "Jón 2", "Páll 2"),
    ],
    [:move_folder("K – Ö", "A – Ö"), :drop_folder("A – J")],
  ]
}

test "a folder can take the path of a scan that's renamed" {
  pages = [retitled("A", none, "Ari")]
  steps = stages(icelandic(), Layout.single(), layout_of([["", "Á"]]), [], [], pages)
  expect steps.last() == [Step.move_folder("A (new)", "A")]
}

test "the steps lead from any layout to any other" (sketch: Sketch) {
  change = sketch.change()
  var tree = Tree.of(change.before, change.scans)
  for stage in change.stages() {
    in_use = copy tree.ids
    for step in stage {
      if step is :move_folder(_, to) | :make_folder(to) { expect not in_use.has(to) }
      tree.apply(step)
    }
  }

  filed = change.scans.map(scan => Scan { ..scan, folder: change.after.home(scan.key) })
  expect Set.of(tree.ids.keys()) == Set.of(Tree.of(change.after, filed).ids.keys())
  expect stages(icelandic(), change.after, change.after, filed, []).is_empty()
}

fn expect_few_moves(change: Change) {
  before = Tree.of(change.before, change.scans)
  var after = copy before
  for stage in change.stages() {
    for step in stage { after.apply(step) }
  }

  strays = change.scans.filter(scan => scan.folder != change.before.home(scan.key))
  expect_largest_parts_stay(before, after, Set.of(strays.map(scan => scan.name)))
}

test "the largest part stays on every level, whatever has changed" (sketch: Sketch) {
  expect_few_moves(sketch.change())
}

test "the largest part stays on every level, when a few scans come and go" (seed: Int) {
  expect_few_moves(Change.draw(seed, each(2, 3, 6)))
}

test "a change of levels alone moves no scan, and each range of scans at most once" (seed: Int) {
  var rng = random.new(seed)
  sample = Lumpy.draw(edit rng, 3, 3)
  flat = Layout { levels: [sample.layout.levels[0]] }
  (before, after) = each((flat, sample.layout), (sample.layout, flat))
  steps = planned(before, after, sample.names.join(" ")).flat_map(stage => stage)
  expect steps.all(step => step is not :move_scans(_, _, _))
  moves = steps.count(step => step is :move_folder(from, _) and not from.ends_with("(new)"))
  expect moves == flat.levels[0].size()
}
