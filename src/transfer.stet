// Moves a scan into the archive or out of it, which may take it to another disk.
import file_details
import io
import ./report { Report }

// A scan that's only `copied` is in both places, as its original couldn't be deleted.
pub table Move | has_arrived: Bool {
  moved        | true
  copied       | true
  passed_over  | false
}

// Never replaces a file, and reports anything short of a move. The caller syncs the new name.
pub fn move_scan(from: Path, to: Path, edit report: Report) -> Move {
  io.rename_new(from, to, durable: false) catch e {
    if e.reason is not :cross_device {
      return pass_over(from, "can't be moved: {e.unquoted()}", edit report)
    }

    return move_between_disks(from, to, edit report) catch cause {
      pass_over(from, "can't be copied: {cause.unquoted()}", edit report)
    }
  }

  :moved
}

fn pass_over(scan: Path, why: Str, edit report: Report) -> Move {
  report.problem("{scan} {why}")
  :passed_over
}

const still_being_written = "isn't moved, as it's still being written"

// A writer doesn't follow a copy, so a scan that's being written has to stay where it is.
fn move_between_disks(from: Path, to: Path, edit report: Report) -> Move {
  before = io.stat(from) else fail io.error(from, :missing)
  if not is_at_rest(from, before) { return pass_over(from, still_being_written, edit report) }
  file_details.copy_new(from, to)

  // Nothing slow may come between this look and the deletion. If the look fails, the copy stays,
  // since the original may have gone.
  {
    if is_at_rest(from, before) {
      io.remove(from)
      return :moved
    }
  } catch e {
    report.problem("{from} was copied, but the original stays: {e.unquoted()}")
    return :copied
  }

  io.remove(to) catch e { report.problem("{to} is an unfinished copy: {e.unquoted()}") }
  pass_over(from, still_being_written, edit report)
}

// Where Linux can't tell whether a file is open, its date has to be this far from now. That goes
// for either side, since a file server has a clock of its own.
const quiet_time = 1m

// Returns true if nobody is writing the file, and it's still as it was `before`.
fn is_at_rest(path: Path, before: io.Stat) -> Bool {
  claim if succeeds and result {
    (last io.is_open_for_writing(path) returned some(false)
        or last io.is_open_for_writing(path) returned none)
      and last io.stat(path) returned some(found)
      and found == before
  }

  is_recent = (Clock.now() - before.modified.moment()).abs() <= quiet_time
  is_open = io.is_open_for_writing(path) else is_recent

  // This comes second, to see the work of a writer that has only just closed the file.
  found = io.stat(path) else fail io.error(path, :missing)
  not is_open and found == before
}

// A scan that this user may move but not read can't be synced, which mustn't stop the rest.
pub fn sync_scans(paths: [Path]) {
  io.sync_all(paths) catch io.Error { reason: :denied, .. } {
    for path in paths {
      io.sync_all([path]) catch io.Error { reason: :denied, .. } {}
    }
  }
}

pub fn inside(folder: Path, path: Str) -> Path {
  folder.inside(path) else panic("labels and the names of files are never empty, . or ..")
}
