import random
import system { FakeDisk }
import ./listing
import ./helpers/changes { Change }
import ./helpers/samples { Lumpy, filed_scans, layout_of }

with Fs, Disk, FileInfo, FileControl = FakeDisk.new()

// Linux reports just the folder itself, and nothing that was in it.
fn take_away(folder: Str) {
  io.Folder.open_to_edit("arc").remove_tree(folder)
  var changes = Changes {}
  changes.add([unix.Change { id: 0, kind: :moved_away, is_folder: true, name: folder.bytes }])
  catch_up("arc", changes)
}

test "the ranges in a folder that's moved away are joined to their neighbors" {
  layout = layout_of([["", "D", "F", "H"], ["", "F"]])
  scans = filed_scans(layout, "A B D E F G H I")
  _ = Change { before: layout, after: layout, scans }.create_archive()
  take_away("A – É")
  expect listing.outline("arc") == "A – G  (2 scans)\nH – Ö  (2 scans)\n"
}

test "whichever folder is moved away, watch leaves nothing for a tidy to do" (seed: Int) {
  var rng = random.new(seed)
  Lumpy { layout, names } = Lumpy.draw(edit rng, 3, each(1, 2, 3))
  scans = filed_scans(layout, names.join(" "))
  _ = Change { before: layout, after: layout, scans }.create_archive()
  catch_up("arc", Changes { is_everything: true })

  folders =
    io.Folder.open_to_read("arc").walk(enter: _ => true).filter(entry => entry.stat.kind is :folder)
  take_away(folders[rng.below(folders.size)].name)
  outline = listing.outline("arc")
  catch_up("arc", Changes { is_everything: true })
  expect listing.outline("arc") == outline
}
