// What the catalog keeps of one rename, and what that tells of its scans' names.
import bytes { Bytes }
import crc
import ./alphabet { Key }
import ./documents { PageNumbers }
import ./scans { Retitled }
import ./spellings { Likely, composed }

// `title` is the new one as it was typed, and `to` is its key. The scans' names are only kept as
// fingerprints, so that the catalog stays small however many pages the documents have.
pub data Rename {
  from: Key,
  to: Key,
  title: Text,
  is_merge: Bool,
  old_fingerprints: List<u32>,            // of the old names, as they were spelled
  knows_spreads: Bool = false,            // read it through `era`
  new_fingerprints: List<u32>? = none,    // of the new names, composed. Read it through `era`
  composed_fingerprints: List<u32> = [],  // of the old names, composed, if that's another spelling
}

// Saved catalogs have these names.
Rename is Bytes {
  old_fingerprints as "scans"
  new_fingerprints as "new_scans"
  composed_fingerprints as "composed_scans"
}

// When a record was made. A catalog has them in this order, since no build can read a later kind.
pub type Era =
  | early    // before spreads were pages
  | interim  // since then, but before the new names were recorded
  | current(new_fingerprints: [u32])

pub fn Rename.era(self) -> Era {
  if not @knows_spreads { return :early }
  if @new_fingerprints is some(fingerprints) { :current(fingerprints) } else { :interim }
}

// Returns how many of a catalog's renames are early, which is the position of the first that isn't.
pub fn early_count(renames: [Rename]) -> Size {
  renames.partition_point(rename => rename.era() is :early)
}

// `pages` are those of both titles. Returns none if they all keep their names, since there's then
// nothing to remember.
pub fn Rename.of(from: Key, to: Key, title: Str, pages: [Retitled]) -> Rename? {
  var old_fingerprints = List<u32>(), new_fingerprints = List<u32>()
  var composed_fingerprints = List<u32>()
  for page in pages {
    if not page.is_renamed() { continue }
    old_fingerprints.push(fingerprint(page.scan.name))
    new_fingerprints.push(fingerprint(composed(page.new_name)))
    whole = composed(page.scan.name)
    if whole != page.scan.name { composed_fingerprints.push(fingerprint(whole)) }
  }

  if old_fingerprints.is_empty() { return none }
  Rename {
    from,
    to,
    title,
    is_merge: scans.is_merge(pages, from),
    old_fingerprints,
    knows_spreads: true,
    new_fingerprints,
    composed_fingerprints,
  }
}

fn fingerprint(name: Str) -> u32 { crc.crc32(0, name) }

pub fn Rename.takes_free_title(self) -> Bool { not @is_merge and @to != @from }

// Returns how the scan was spelled, if the rename had one of this name. A fingerprint can't be
// respelled, so the likely spellings are tried. If it was none of those, the given one has to do.
pub fn Rename.old_spelling(self, name: Likely) -> Text? {
  if @old_fingerprints.has(fingerprint(name.given)) { return name.given }
  for other in name.others {
    if @old_fingerprints.has(fingerprint(other)) { return other }
  }

  if @composed_fingerprints.has(fingerprint(composed(name.given))) { name.given } else { none }
}

// Returns the name that the rename gave to its scan of this name.
pub fn Rename.new_name(self, name: Str, page_numbers: PageNumbers) -> Text {
  match @era() {
    :early => "{@title}{documents.early_ending(name, page_numbers)}"
    :interim | :current(_) => "{@title}{documents.ending(name, page_numbers)}"
  }
}

// `name` has the rename's new title. Returns true if it was given to a scan, in any spelling.
pub fn Rename.gives_out(self, name: Str) -> Bool {
  match @era() {
    // Without a record of the new names, all that's known is that a free title had no scans.
    :early | :interim => @takes_free_title()
    :current(new_fingerprints) => new_fingerprints.has(fingerprint(composed(name)))
  }
}
