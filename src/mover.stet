// Carries out a rearrangement so that it can be stopped at any moment.
//
// The catalog lists the steps before any is taken. A stage is crossed off only once its work is
// durable, so the next run has just the first one to repeat.
//
// A rename goes in two legs. The first ends when the pages have their new names, and is taken back
// if the disk refuses one. Any other rearrangement has just one leg. The way is cleared for each
// leg just before the save that lets it begin.
part taking_back

import io
import unix { FileInfo }
import ./archive { Archive, is_hidden, is_scan, stat_unless_invalid }
import ./catalog { Catalog, Rearrangement }
import ./labels { join, parent }
import ./layout { Layout }
import ./lookup
import ./plan { Stage, Step }
import ./records { Rename }
import ./report { Report, notice }
import ./spellings { composed }

// No label has parentheses.
const set_aside_folder = "(set aside)"

// For folders that have nothing in them but hidden files, which nobody has to look through.
const hidden_aside_folder = ".set aside"

pub type InTheWay { path: Text }

pub InTheWay is Shown {
  fn text(self) -> LogLine {
    "{@path} is in the way of a range, so move it and run `shelves tidy`"
  }
}

pub type NameInTheWay { path: Text, page: Text }

pub NameInTheWay is Shown {
  fn text(self) -> LogLine {
    "{@path} is in the way of renaming {@page}, so move one of them and run `shelves tidy`"
  }
}

// A rename is remembered by the same save that lists its steps, so it's made wholly or not at all.
pub fn rearrange(
  edit archive: Archive,
  layout: Layout,
  take stages: List<Stage>,
  edit report: Report,
  take rename: Rename? = none,
) {
  require archive.catalog.unfinished is none

  from = archive.catalog.layout
  if stages.is_empty() and layout == from { return }
  clear_the_way(archive.top, first_leg(stages), edit report)
  var catalog = Catalog { ..archive.catalog, layout, unfinished: Rearrangement { from, stages } }
  if take rename is some(made) { catalog.renames.push(made) }
  archive.save(catalog)
  if carry_out(edit archive, edit report) is some(refused) { fail refused }
}

// Does what's left of the archive's rearrangement, if it has one. If that's a rename that the disk
// refuses, it's taken back, and the caller can go on with its own work.
pub fn finish(edit archive: Archive, edit report: Report) {
  if carry_out(edit archive, edit report) is some(refused) { notice("{refused}") }
}

// Leaves no stage unfinished. Returns the refusal if a rename had to be taken back.
fn carry_out(edit archive: Archive, edit report: Report) -> NameRefused? {
  refused = rename_or_take_back(edit archive, edit report)
  while archive.catalog.unfinished is some(work) {
    if work.stages.first() is some(stage) { do_stage(archive.top, stage, edit report) }
    cross_off_stage(edit archive)
  }

  refused
}

// Does a rename's first leg, if that's still to be done. The stages that are then left are its
// second leg, or after a refusal, those that drop the folders which were made for it.
fn rename_or_take_back(edit archive: Archive, edit report: Report) -> NameRefused? {
  while archive.catalog.unfinished is some(work) and work.stages.any(renames_scans) {
    do_stage(archive.top, work.stages[0], edit report) catch io.Error(cause) {
      if not is_refusal(cause) { fail cause }
      take_back(edit archive, edit report)
      return NameRefused { cause }
    }

    is_end_of_leg = renames_scans(work.stages[0])
    if is_end_of_leg { clear_the_way(archive.top, work.stages[1..], edit report) }
    cross_off_stage(edit archive)
  }

  none
}

fn first_leg(stages: [Stage]) -> [Stage] {
  if stages.find_where(renames_scans) is some(at) { stages[..at + 1] } else { stages }
}

fn renames_scans(stage: Stage) -> Bool { stage.any(step => step is :rename_scan(_, _, _, _)) }

fn cross_off_stage(edit archive: Archive) {
  unfinished: Rearrangement? = if archive.catalog.unfinished is some(work)
      and work.stages.size > 1 {
    Rearrangement { from: work.from, stages: work.stages[1..] }
  } else {
    none
  }

  archive.save(Catalog { ..archive.catalog, unfinished })
}

// This has to come before the leg begins. After that, what is found at the end of a step may be the
// work of a run that was interrupted.
fn clear_the_way(top: io.Folder, leg: [Stage], edit report: Report) {
  for stage in leg {
    var arriving = Map<Text, List<Text>>()
    for step in stage {
      match step {
        :make_folder(path) => if top.stat(path)?.kind == :folder {
          fail InTheWay { path: top.name_of(path) }
        }
        :move_scans(_, to, names) => arriving.get_or_insert(to, []).extend(names)
        :move_folder(_, _) | :drop_folder(_) | :rename_scan(_, _, _, _) => {}
      }
    }

    for folder, names in arriving { set_aside_namesakes(top, folder, names, edit report) }
  }
}

// A stray file mustn't take the place of the scan that the archive has under its name, or stand
// beside it in another spelling.
fn set_aside_namesakes(top: io.Folder, folder: Str, names: [Text], edit report: Report) {
  claim before io.Folder.rename_new(_, name, new_name, _, _) { new_name == name }

  if top.stat(folder)?.kind != :folder { return }
  target = top.subfolder(folder)
  spellings = target.list_names().group_by(name => composed(name))
  for name in names.flat_map(name => spellings.get(composed(name)) else [name]) {
    if target.stat(name)?.kind != :file { continue }
    aside = free_place_in(top, set_aside_folder)
    top.make_folders(aside)
    target.rename_new(name, name, into: top.subfolder(aside))
    report.problem(
      "{target.name_of(name)} is now in {top.name_of(aside)}, to make way for the scan of that name"
    )
  }
}

fn do_stage(top: io.Folder, stage: Stage, edit report: Report) {
  // A step that an earlier run took may not be durable, so its folders are synced too.
  var gaining = Set<Text>(), losing = Set<Text>()
  for step in stage {
    match step {
      :make_folder(path) => {
        make_folder(top, path)
        gaining.add(parent(path))
      }
      :move_scans(from, to, names) => {
        move_scans(top, from, to, names, edit report)
        gaining.add(to)
        losing.add(from)
      }
      :move_folder(from, to) => {
        move_folder(top, from, to, edit report)
        gaining.add(parent(to))
        losing.add(parent(from))
      }
      :drop_folder(path) => {
        drop_folder(top, path, edit report)
        losing.add(parent(path))
      }
      :rename_scan(from, to, name, new_name) => {
        rename_scan(top, from, to, name, new_name, edit report)
        gaining.add(to)
        losing.add(from)
      }
    }
  }

  top.sync_all(gaining.keys())
  top.sync_all(losing.difference(gaining).keys())
}

fn make_folder(top: io.Folder, path: Str) {
  if top.stat(path) is some(found) and found.kind is not :folder {
    fail InTheWay { path: top.name_of(path) }
  }

  top.make_folders(path, durable: false)
}

// Someone may have removed the folder by hand since the steps were planned.
fn restore_if_missing(top: io.Folder, folder: Str) {
  if top.stat(folder) is none { top.make_folders(folder) }
}

fn move_scans(top: io.Folder, from: Str, to: Str, names: [Text], edit report: Report) {
  // A scan keeps its name when it moves to another range.
  claim before io.Folder.rename_new(_, name, new_name, _, _) { new_name == name }

  if top.stat(from) is none { return }
  restore_if_missing(top, to)
  target = top.subfolder(to)
  if from.is_empty() { return move_names(top, target, names, edit report) }
  move_names(top.subfolder(from), target, names, edit report)
}

fn move_names(source: io.Folder, target: io.Folder, names: [Text], edit report: Report) {
  for name in names {
    source.rename_new(name, name, durable: false, into: target) catch e {
      // A scan that's missing has been moved by an earlier run, or taken away by hand.
      if e.reason is :missing { continue }
      if e.reason is not :exists { fail e }
      if not finish_half_move(source, target, name, name) {
        report.problem("{source.name_of(name)} stays where it is, as {target.name_of(name)} exists")
        continue
      }
    }

    report.scans_moved += 1
  }
}

// To pass over a page would part its document, so this stops if the new name has been taken.
fn rename_scan(top: io.Folder, from: Str, to: Str, name: Str, new_name: Str, edit report: Report) {
  (path, new_path) = (join(from, name), join(to, new_name))

  // A scan that's missing has been renamed by an earlier run, or taken away by hand.
  if stat_unless_invalid(top, path) is none { return }
  restore_if_missing(top, to)
  top.rename_new(path, new_path, durable: false) catch e {
    if e.reason is not :exists { fail top.error(new_path, e.reason) }
    if not finish_half_move(top, top, path, new_path) {
      fail NameInTheWay { path: top.name_of(new_path), page: top.name_of(path) }
    }
  }

  report.renamed.push((name, new_name))
}

// A power cut can leave a move half done, with one file under both names. Returns false, and
// changes nothing, if it's another file that has the new name.
fn finish_half_move(source: io.Folder, target: io.Folder, name: Str, new_name: Str) -> Bool {
  if not is_spare_name(source, target, name, new_name) { return false }
  source.remove(name, durable: false)
  true
}

pub fn is_spare_name(source: io.Folder, target: io.Folder, name: Str, new_name: Str) -> Bool {
  (some(spare), some(kept)) = (source.stat(name), target.stat(new_name)) else return false
  spare.is_same_file(kept)
}

fn move_folder(top: io.Folder, from: Str, to: Str, edit report: Report) {
  if not top.exists(from) { return }
  restore_if_missing(top, parent(to))
  top.rename_new(from, to, durable: false) catch io.Error { reason: :exists, .. } {
    fail InTheWay { path: top.name_of(to) }
  }

  report.folders_moved += 1
}

// If anything but scans has been put in the folder, it's set aside whole.
fn drop_folder(top: io.Folder, path: Str, edit report: Report) {
  if top.remove_folder_if_empty(path, durable: false) { return }
  found = top.stat(path) else return
  if found.kind is :folder {
    move_scans_to_top(top, path, edit report)
    if top.remove_folder_if_empty(path, durable: false) { return }
    if top.list_names(path).all(name => is_hidden(name)) {
      return top.rename_new(path, free_place_in(top, hidden_aside_folder))
    }
  }

  aside = free_place_in(top, set_aside_folder)
  top.rename_new(path, aside)
  notice(
    "{top.name_of(path)} wasn't empty when its range was joined, and is now {top.name_of(aside)}"
  )
}

// These scans aren't in the plan. At the top a lookup sees them, and the next tidy files them.
fn move_scans_to_top(top: io.Folder, from: Str, edit report: Report) {
  claim before io.Folder.rename_new(_, name, new_name, _, _) { new_name == name }

  names = top.list(from).filter(is_scan).map(entry => entry.name)
  move_names(top.subfolder(from), top, names, edit report)
  top.sync()
}

fn free_place_in(top: io.Folder, folder: Str) -> Text {
  top.make_folders(folder)
  var number = 1
  while top.exists(join(folder, "{number}")) { number += 1 }
  join(folder, "{number}")
}
