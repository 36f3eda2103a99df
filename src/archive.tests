import system { FakeDisk }
import ./helpers/samples { empty_catalog }

with Fs, Disk, FileInfo, FileControl = FakeDisk.new()

test "an archive keeps its order, and takes a new limit" {
  _ = Archive.create("arc", empty_catalog(4))
  _ = Archive.create("arc", empty_catalog(9))
  expect Archive.open_to_read("arc").catalog == empty_catalog(9)
  other = each(
    Catalog { ..empty_catalog(5), letters: "abc" },
    Catalog { ..empty_catalog(5), page_numbers: :bare },
  )
  expect Archive.create("arc", other) fails Problem.other_order("arc")
  expect Archive.open_to_edit("arc").catalog == empty_catalog(9)
}

test "a folder without a sound catalog isn't opened, and a damaged one isn't replaced" {
  io.make_folders("arc")
  expect Archive.open_to_read("arc") fails Problem.not_an_archive("arc")
  io.save("arc/.shelves", "nonsense")
  expect Archive.create("arc", empty_catalog(4)) fails Problem.damaged("arc/.shelves")
  expect io.read_text("arc/.shelves") == "nonsense"
}
