import cli
import file_details
import io
import system
import ./adding
import ./alphabet { Alphabet }
import ./archive { Archive }
import ./balance { Limit }
import ./citations
import ./filing
import ./listing
import ./mover
import ./removing
import ./renaming
import ./report { Report, notice }
import ./transfer
import ./watch

// No scan is overwritten or deleted. These are the only ways in which files are changed: renames
// that replace nothing, making folders and removing empty ones, and the three that are limited
// below.
claim never uses files except [
  files.read,
  io.rename_new,
  io.Folder.rename_new,
  file_details.copy_new,
  io.make_folders,
  io.Folder.make_folders,
  io.Folder.open_or_create,
  io.Folder.open_to_edit,
  io.Folder.remove_folder_if_empty,
  io.Folder.lock,
  io.sync_all,
  io.sync_parent,
  io.Folder.sync,
  io.Folder.sync_all,
  io.Folder.save,
  io.remove,
  io.Folder.remove,
]

claim before io.Folder.save(_, name, _, _, _) { name == ".shelves" }

// A move between disks only deletes the original if it has been copied, and was then seen to be at
// rest. It only deletes the copy if the original was seen to be in use.
claim before io.remove(removed, _) {
  (file_details.copy_new(from: removed) returned _
      and after file_details.copy_new(original, _, _) returned _ {
        original != removed or last transfer.is_at_rest(removed) returned true
      })
    or any file_details.copy_new(original, made, _) returned _ {
      made == removed and last transfer.is_at_rest(original) returned false
    }
}

claim before io.Folder.remove(folder, name, _) {
  last mover.is_spare_name(source: folder, name: name) returned true
}

// Keeps a large collection of scans in alphabetical range folders.
type Command =
  | init(archive: cli.File, Settings)  // make a folder an archive, or change its limit
  | add(archive: cli.File, files: Files)  // move files, or all those in folders, into the archive
  | remove(archive: cli.File, names: Names, Destination)  // move scans out of the archive
  | rename(archive: cli.File, old: Text, new: Text, Merging)  // give a document another title
  | find(archive: cli.File, name: Text)  // print the folder of a scan or a document
  | list(archive: cli.File)  // print the ranges in order
  | tidy(archive: cli.File)  // file loose scans, and split and join ranges as needed
  | watch(archive: cli.File)  // keep tidying as scans come and go

type Files = List<cli.File> where it.size > 0
type Names = List<Text> where it.size > 0

data Settings {
  alphabet: Text,           // the letters, in order
  limit: Limit,             // the most scans or ranges in one folder
  bare_page_numbers: Bool,  // take any number at the end of a name as a page number
}

data Destination {
  to: cli.File,  // where the scans go
}

data Merging {
  merge: Bool,  // if another document has the new title, make the two one
}

Command is cli.Cli
Destination is cli.Cli { to as "--to FOLDER" }
Settings is cli.Cli { alphabet as "--alphabet LETTERS", limit as "--limit N" }

fn run(command: Command, edit report: Report) {
  match command {
    :init(folder, settings) => filing.init(
      folder.path(),
      Alphabet.parse(settings.alphabet),
      if settings.bare_page_numbers { :bare } else { :marked },
      settings.limit,
      edit report,
    )
    :add(folder, files) => adding.add(folder.path(), files.map(file => file.path()), edit report)
    :remove(folder, names, destination) =>
      removing.remove(folder.path(), names, destination.to.path(), edit report)
    :rename(folder, name, title, merging) =>
      renaming.rename(folder.path(), name, title, merging.merge, edit report)
    :find(folder, name) => return print_folders(folder.path(), name)
    :list(folder) => return io.with_stdout(add => add(listing.outline(folder.path())))
    :watch(folder) => return watch.watch(folder.path())
    :tidy(folder) => {
      var archive = filing.open(folder.path(), edit report)
      filing.tidy(edit archive, edit report)
    }
  }

  report.print()
}

fn print_folders(path: Path, name: Str) {
  claim never uses files except [files.read, io.Folder.lock]

  archive = Archive.open_to_read(path)
  directions = citations.directions(archive, name)
  for folder in directions.folders { print_path(archive.top.name_of(folder)) }
  for text in directions.notices { notice(text) }
}

// Prints the path's own bytes, even if they aren't UTF-8, so that a script can use it.
fn print_path(path: Str) { io.write_stdout(concat([system.raw_name_bytes(path), "\n"])) }

// Exits with 1 if some scans were passed over, and with 2 if the command couldn't be carried out.
fn main() -> u8 {
  command = cli.read<Command>("shelves") catch e { return cli.report(e) }
  var report = Report {}
  run(command, edit report) catch e { return io.report(2, "shelves: {e}") }
  if report.has_problems { 1 } else { 0 }
}
