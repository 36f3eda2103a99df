// Follows a scan through the renames that it took part in. Those needn't be all of its document's,
// since a scan may be out of the archive for a while.
part early_trails

import ./alphabet { Key }
import ./archive { Archive }
import ./history { Departure, Outcome }
import ./records { Rename }
import ./spellings { Likely }

// `starts` has the positions of the renames that lead to this scan. It `is_left_behind` if its
// document has gone on to another title without it.
data Trail { name: Text, starts: List<Size>, is_left_behind: Bool = false }

type Trails { by_document: Map<Key, List<Trail>> = Map(), outcomes: Map<Size, Outcome> = Map() }

// Returns what has become of each scan that had this name, by the position of the rename that took
// the name away. All are followed at once, so as to look at each rename once.
pub fn outcomes(archive: Archive, name: Str) -> Map<Size, Outcome> {
  (renames, key) = (archive.catalog.renames, archive.key(name))
  likely = spellings.likely(name, archive.catalog.page_numbers)
  var trails = after_early_renames(archive, likely)
  for at in records.early_count(renames)..renames.size { trails.follow(archive, at, likely, key) }
  for trail in trails.by_document.values().flat_map(group => group) { trails.end(trail, none) }

  trails.outcomes
}

// Takes the trails through one rename. A new one starts there if it renamed a scan that had this
// name, and so was a page of the document with this key.
fn Trails.follow(edit self, archive: Archive, at: Size, name: Likely, key: Key) {
  rename = archive.catalog.renames[at]
  var moved = @leave(archive, rename)
  if rename.from == key and rename.old_spelling(name) is some(spelling) {
    moved.push(Trail { name: spelling, starts: [at] })
  }

  @make_way(rename)
  for trail in take moved {
    new_name = rename.new_name(trail.name, archive.catalog.page_numbers)
    @put(rename.to, Trail { name: new_name, starts: take trail.starts })
  }
}

// Takes out the trails of the scans that the rename gave new names.
fn Trails.leave(edit self, archive: Archive, rename: records.Rename) -> List<Trail> {
  var moved = List<Trail>()
  for trail in take (@by_document.swap_remove(rename.from) else []) {
    likely = spellings.likely(trail.name, archive.catalog.page_numbers)
    if rename.old_spelling(likely) is some(name) {
      moved.push(Trail { name, starts: take trail.starts })
    } else {
      is_left_behind = trail.is_left_behind or rename.to != rename.from
      @put(rename.from, Trail { ..trail, is_left_behind })
    }
  }

  moved
}

// A name that a rename gives out was free, so whatever last had it has left.
fn Trails.make_way(edit self, rename: records.Rename) {
  for trail in take (@by_document.swap_remove(rename.to) else []) {
    if displaced(rename, trail) is some(departure) {
      @end(trail, departure)
    } else {
      @put(rename.to, trail)
    }
  }
}

fn displaced(rename: records.Rename, trail: Trail) -> Departure? {
  if rename.takes_free_title() and not trail.is_left_behind { return :document }
  if rename.gives_out(trail.name) { :scan } else { none }
}

// Trails that come to one name go on as one.
fn Trails.put(edit self, key: Key, take trail: Trail) {
  edit group = @by_document.get_or_insert(key, [])
  edit same = group.first_where(other => other.name == trail.name) else return group.push(trail)
  same.starts.append(trail.starts)
  same.is_left_behind = trail.is_left_behind
}

fn Trails.end(edit self, trail: Trail, departure: Departure?) {
  for at in trail.starts { @outcomes[at] = Outcome { name: trail.name, departure } }
}
