// Follows a scan through the renames that it took part in. Those needn't be all of its document's,
// since a scan may be out of the archive for a while.
import ./alphabet { Key }
import ./archive { Archive }
import ./documents
import ./history { Rename, fingerprint }
import ./spellings { composed }

// What has left the archive, and had its name or its title given to another.
pub type Departure = scan | document

// `name` is the last that the scan was given.
pub data Outcome { name: Text, departure: Departure? }

// `starts` has the positions of the renames that lead to this scan. It `is_left_behind` if its
// document has gone on to another title without it.
data Trail { name: Text, starts: List<Size>, is_left_behind: Bool = false }

type Trails { by_document: Map<Key, List<Trail>> = Map(), outcomes: Map<Size, Outcome> = Map() }

// Returns what has become of each scan that had this name, by the position of the rename that took
// the name away. All are followed at once, so as to look at each rename once.
pub fn outcomes(archive: Archive, name: Str) -> Map<Size, Outcome> {
  renames = archive.catalog.renames
  (key, early_key) = (archive.key(name), archive.early_key(name))
  likely = spellings.likely(name, archive.catalog.page_numbers)
  var trails = Trails {}
  for at, rename in renames {
    if rename.knows_spreads and renames.get(at - 1)?.knows_spreads == false {
      trails.put_spreads_in_books(archive)
    }

    var moved = trails.leave(archive, rename)
    if rename.from == (if rename.knows_spreads { key } else { early_key })
        and old_spelling(rename, likely) is some(spelling) {
      moved.push(Trail { name: spelling, starts: [at] })
    }

    trails.make_way(rename)
    for trail in take moved {
      trails.put(rename.to, Trail {
        name: new_name(archive, rename, trail.name),
        starts: take trail.starts,
      })
    }
  }

  for trail in trails.by_document.values().flat_map(group => group) { trails.end(trail, none) }

  trails.outcomes
}

// Returns how the scan was spelled, if the rename had one of this name. A fingerprint can't be
// respelled, so the likely ones are tried. Earlier builds recorded nothing else.
fn old_spelling(rename: Rename, likely: [Text]) -> Text? {
  for name in likely {
    if rename.scans.has(fingerprint(name)) { return name }
  }

  if rename.composed_scans.has(fingerprint(composed(likely[0]))) { likely[0] } else { none }
}

fn new_name(archive: Archive, rename: Rename, name: Str) -> Text {
  page_numbers = archive.catalog.page_numbers
  if rename.knows_spreads {
    return "{rename.title}{documents.ending(name, page_numbers)}"
  }

  "{rename.title}{documents.early_ending(name, page_numbers)}"
}

// Takes out the trails of the scans that the rename gave new names.
fn Trails.leave(edit self, archive: Archive, rename: Rename) -> List<Trail> {
  var moved = List<Trail>()
  for trail in take (@by_document.swap_remove(rename.from) else []) {
    likely = spellings.likely(trail.name, archive.catalog.page_numbers)
    if old_spelling(rename, likely) is some(name) {
      moved.push(Trail { name, starts: take trail.starts })
    } else {
      is_left_behind = trail.is_left_behind or rename.to != rename.from
      @put(rename.from, Trail { ..trail, is_left_behind })
    }
  }

  moved
}

// A name that a rename gives out was free, so whatever last had it has left.
fn Trails.make_way(edit self, rename: Rename) {
  for trail in take (@by_document.swap_remove(rename.to) else []) {
    if displaced(rename, trail) is some(departure) {
      @end(trail, departure)
    } else {
      @put(rename.to, trail)
    }
  }
}

fn displaced(rename: Rename, trail: Trail) -> Departure? {
  takes_title = not rename.is_merge and rename.to != rename.from
  if takes_title and not trail.is_left_behind { return :document }

  // Without a record of the new names, all that's known is that a free title had no scans.
  takes_name =
    rename.new_scans.map(names => names.has(fingerprint(composed(trail.name)))) else takes_title
  if takes_name { :scan } else { none }
}

// Trails that come to one name go on as one.
fn Trails.put(edit self, key: Key, take trail: Trail) {
  edit group = @by_document.get_or_insert(key, [])
  edit same = group.first_where(other => other.name == trail.name) else return group.push(trail)
  same.starts.append(trail.starts)
  same.is_left_behind = trail.is_left_behind
}

fn Trails.end(edit self, trail: Trail, departure: Departure?) {
  for at in trail.starts { @outcomes[at] = Outcome { name: trail.name, departure } }
}

// Until now each spread was a document of its own.
fn Trails.put_spreads_in_books(edit self, archive: Archive) {
  for _, group in replace(edit @by_document, Map()) {
    for trail in group { @put(archive.key(trail.name), trail) }
  }
}
