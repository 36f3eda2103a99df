// Follows a scan through the renames that were made before spreads were pages.
part of trails

// Returns the trails as they were when spreads became pages. Until then each spread was a document
// of its own, so its trail now has to be put with its book.
fn after_early_renames(archive: Archive, name: Likely) -> Trails {
  var trails = Trails {}
  key = archive.early_key(name.given)
  for at in 0..records.early_count(archive.catalog.renames) {
    trails.follow(archive, at, name, key)
  }

  for _, group in replace(edit trails.by_document, Map()) {
    for trail in group { trails.put(archive.key(trail.name), trail) }
  }

  trails
}
