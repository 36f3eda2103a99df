import system { FakeDisk }
import ./balance { balanced }
import ./catalog { Catalog }
import ./helpers/changes { Change }
import ./helpers/samples { filed_scans, layout_of }

with Fs, Disk, FileInfo, FileControl = FakeDisk.new()

const range_count = 256
const limit = 256

// Each round chooses a layout for the whole archive.
data Effort { rounds: Int, folders_read: Int }

// Makes a change that begins at one range. Range number n has `sizes[n % sizes.size]` scans.
fn effort_to_settle(sizes: [u8], first: Size) -> Effort {
  starts = List.filled_by(range_count, n => if n == 0 { "" } else { n.zero_pad(3) })
  layout = layout_of([starts])
  var names = ""
  for n in 0..range_count {
    for scan in 0..sizes[n % sizes.size] { names.add(" {n.zero_pad(3)}_{scan}") }
  }

  scans = filed_scans(layout, names)
  var archive = Change { before: layout, after: layout, scans }.create_archive()
  archive.save(Catalog { ..archive.catalog, limit })
  var report = Report {}, rounds = 1
  var survey = Survey.of(archive, [Place { level: 0, index: first }], edit report)
  while survey.widen(archive, balanced(layout, survey.documents(archive, []), limit), edit report) {
    rounds += 1
  }

  Effort { rounds, folders_read: survey.folders.size }
}

test "an archive that was emptied by hand takes few rounds to settle" {
  expect effort_to_settle([0], 0).rounds <= 12
}

type FewScans = u8 where it <= 2
type Sizes = List<FewScans> where it.size > 0
type Index = Size where it < range_count

test "joins that spread from any range, over any thin ones, take few rounds" (
  sizes: Sizes,
  first: Index,
) {
  expect effort_to_settle(sizes.map(size => u8(size)), first).rounds <= 12
}

test "a join that doesn't spread reads only the folders near it" {
  var sizes = List.filled(range_count, u8(0))
  for n in [97, 98, 99, 101, 102, 103] { sizes[n] = 200 }
  expect effort_to_settle(sizes, 100).folders_read <= 5
}
