// Drawn rearrangements, for the tests of what's planned and of what's found meanwhile.
import random
import ../archive { Archive }
import ../balance { Limit, balanced }
import ../catalog { Catalog }
import ../labels
import ../layout { Layout, Place }
import ../plan { Stage }
import ../scans { Scan, documents_of }
import ./samples { Lumpy, empty_catalog, icelandic }
import ./trees { Tree }

// `scans` are in the folders of `before`.
pub data Change { before: Layout, after: Layout, scans: List<Scan> }

pub fn Change.stages(self) -> List<Stage> { plan.stages(icelandic(), @before, @after, @scans, []) }

// Makes the archive arc/ as it is before the change. Each scan holds its own name.
pub fn Change.create_archive(self) -> Archive {
  archive = Archive.create("arc", Catalog { ..empty_catalog(4), layout: @before })
  tree = Tree.of(@before, @scans)
  for path in tree.folder_paths() { archive.top.make_folders(path, durable: false) }
  for path in tree.scans_below("") {
    archive.top.save(path, labels.file_name(path), durable: false)
  }

  archive
}

fn layout_for(from: Layout, names: [Text], limit: Limit) -> Layout {
  alphabet = icelandic()
  keys = names.map(name => alphabet.key(name))
  balanced(from, documents_of(keys.map(key => key[..])), limit)
}

pub type LimitUpTo5 = Int where 2 <= it <= 5

// Each scan is filed, or loose at the top, or left in the first folder by mistake.
pub type Whereabouts = filed | loose | misfiled

// An archive that was arranged for some scans and one limit, and now has others.
pub data Sketch {
  earlier: List<u8>,
  present: List<(u8, Whereabouts)>,
  limits: (LimitUpTo5, LimitUpTo5),
}

pub fn Sketch.change(self) -> Change {
  before = layout_for(Layout.single(), @earlier.first_items(30).map(n => "{n}"), @limits.0)
  top_folders = labels.all_paths(icelandic(), before)[before.depth() - 1]
  scans = Map.of_pairs(@present.first_items(30)).map((number, whereabouts) => {
    key = icelandic().key("{number}")
    folder: Place? = match whereabouts {
      :filed => before.home(key)
      // No disk has a file and a folder of the same name.
      :loose if top_folders.has("{number}") => before.home(key)
      :loose => none
      :misfiled => Place { level: 0, index: 0 }
    }

    Scan { name: "{number}", key, folder }
  })

  Change { after: layout_for(before, scans.map(scan => scan.name), @limits.1), before, scans }
}

// Returns a change to a settled archive of several levels, in which a run of scans has gone, and a
// few have been dropped into folders on any level.
pub fn Change.draw(seed: Int, limit: Limit) -> Change {
  var rng = random.new(seed)
  alphabet = icelandic()
  sample = Lumpy.draw(edit rng, limit, if limit < 5 { 3 } else { 2 })
  before = layout_for(sample.layout, sample.names, limit)
  var scans = sample.names.map(name => {
    key = alphabet.key(name)
    Scan { name: "{name}.tif", folder: before.home(key), key }
  })

  first = rng.below(scans.size)
  scans.remove_range(first, min(first + rng.below(2 * limit), scans.size))
  for number in 0..rng.below(2 * limit) {
    name = "{sample.names[rng.below(sample.names.size)]}a{number}"
    level = rng.below(before.depth())
    folder = Place { level, index: rng.below(before.levels[level].size()) }
    scans.push(Scan { name: "{name}.tif", key: alphabet.key(name), folder })
  }

  after = balanced(before, documents_of(scans.map(scan => scan.key[..])), limit)
  Change { before, after, scans }
}
