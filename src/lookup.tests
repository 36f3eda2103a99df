import io
import random
import system { FakeDisk }
import ./catalog { Catalog, Rearrangement }
import ./layout { Layout }
import ./scans { Scan }
import ./helpers/changes { Change, Sketch }
import ./helpers/samples { Lumpy, icelandic }
import ./helpers/trees { Tree }

fn split_under_new_level() -> List<Stage> {
  [
    [Step.make_folder("A – F"), :make_folder("G – Ö"), :make_folder("G – Ö/G – J")],
    [:move_scans("G – L", "G – Ö/G – J", ["Guðrún"])],
    [:move_folder("G – L", "G – Ö/K – L"), :move_folder("A", "A – F/A")],
  ]
}

expect possible_folders("G – Ö/G – J", split_under_new_level()) == ["G – Ö/G – J", "G – L"]
expect possible_folders("G – Ö/K – L", split_under_new_level()) == ["G – Ö/K – L", "G – L"]

// A label that merely begins like another isn't inside it.
expect earlier_paths("A – F/Ab", split_under_new_level()) == ["A – F/Ab"]

// Takes each stage's steps in any order, a scan at a time, and looks for every scan after each one.
fn expect_found_all_the_way(change: Change, seed: Int) {
  var rng = random.new(seed), tree = Tree.of(change.before, change.scans)
  (stages, paths) = (change.stages(), labels.all_paths(icelandic(), change.after))
  homes = change.scans.group_by(scan => change.after.home(scan.key).index)
  for at, stage in stages {
    searches = homes.map((index, scans) => (possible_folders(paths[0][index], stages[at..]), scans))
    var steps = stage.flat_map(single_steps)

    // Unlike the mover, the model doesn't make a new folder's parents along with it.
    if steps[0] is not :make_folder(_) { rng.shuffle(edit steps) }
    expect_found(tree, searches)
    for step in steps {
      tree.apply(step)
      expect_found(tree, searches)
    }
  }
}

fn single_steps(step: Step) -> List<Step> {
  :move_scans(from, to, names) = step else return [step]
  names.map(name => Step.move_scans(from, to, [name]))
}

fn expect_found(tree: Tree, searches: [(List<Text>, List<Scan>)]) {
  for (folders, scans) in searches {
    for scan in scans {
      expect folders.any(folder => tree.ids.has(labels.join(folder, scan.name)))
    }
  }
}

test "every scan is found after every step, whatever has changed" (sketch: Sketch, seed: Int) {
  expect_found_all_the_way(sketch.change(), seed)
}

test "every scan is found after every step, when a few come and go on several levels" (seed: Int) {
  expect_found_all_the_way(Change.draw(seed, each(2, 3, 6)), seed)
}

fn take_step(top: io.Folder, step: Step) {
  match step {
    :make_folder(path) => top.make_folders(path, durable: false)
    :move_scans(from, to, names) => for name in names {
      top.rename(labels.join(from, name), labels.join(to, name), durable: false)
    }
    :rename_scan(from, to, name, new_name) =>
      top.rename(labels.join(from, name), labels.join(to, new_name), durable: false)
    :move_folder(from, to) => top.rename(from, to, durable: false)
    :drop_folder(path) => top.remove(path, durable: false)
  }
}

fn inode_of(archive: Archive, folder: Str) -> Int? { archive.top.stat(folder)?.inode }

fn expect_homes_all_the_way(change: Change) {
  var archive = change.create_archive()
  (stages, keys) = (change.stages(), change.before.levels[0].starts + change.after.levels[0].starts)
  old_homes = keys.map(key => inode_of(archive, archive.path(change.before.home(key))))
  var answers = List<List<Int?>>()
  for at, stage in stages {
    unfinished = Rearrangement { from: change.before, stages: stages[at..] }
    archive.save(Catalog { ..archive.catalog, layout: change.after, unfinished })
    answers.push(keys.map(key => inode_of(archive, present_home(archive, key))))
    for step in stage {
      take_step(archive.top, step)
      answers.push(keys.map(key => inode_of(archive, present_home(archive, key))))
    }
  }

  for at, key in keys {
    new_home = inode_of(archive, archive.path(change.after.home(key)))
    for homes in answers { expect homes[at] == old_homes[at] or homes[at] == new_home }
  }
}

test "after every step, a name belongs in its range's old folder or its new one" (sketch: Sketch)
    with Fs, Disk, FileInfo, FileControl = FakeDisk.new() {
  expect_homes_all_the_way(sketch.change())
}

// Here ranges of scans often have to wait for the path of a folder that they were in.
test "after every step, a name belongs in a folder of scans, while levels come or go" (seed: Int)
    with Fs, Disk, FileInfo, FileControl = FakeDisk.new() {
  var rng = random.new(seed)
  deep = Lumpy.draw(edit rng, 2, 3).layout
  shallow = Layout { levels: deep.levels[..1 + rng.below(2)] }
  (before, after) = each((deep, shallow), (shallow, deep))
  expect_homes_all_the_way(Change { before, after, scans: [] })
}
