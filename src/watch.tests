import system { FakeDisk }
import ./changes { Change }
import ./listing
import ./samples { filed_scans, layout_of }

with Fs, Disk, FileInfo, FileControl = FakeDisk.new()

// Linux reports just the folder itself, and nothing that was in it.
fn take_away(folder: Str) {
  io.Folder.open_to_edit("arc").remove_tree(folder)
  var changes = Changes {}
  changes.add([unix.Change { id: 0, kind: :moved_away, is_folder: true, name: folder.bytes }])
  catch_up("arc", changes)
}

test "the ranges in a folder that's moved away are joined to their neighbors" {
  layout = layout_of([["", "D", "F", "H"], ["", "F"]])
  scans = filed_scans(layout, "A B D E F G H I")
  _ = Change { before: layout, after: layout, scans }.create_archive()
  take_away("A – É")
  expect listing.outline("arc") == "A – G  (2 scans)\nH – Ö  (2 scans)\n"
}
