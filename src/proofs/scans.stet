// Takes what's proved of documents over to their pages.
part of scans

proof fn fitting_is_well_filled(
  level: Level,
  index: Int,
  documents: [Document],
  keys: [[u8]],
  limit: Int,
) {
  require are_gathered(documents, keys)
  require pages_in(level, index, documents) <= limit or documents_in(level, index, documents) == 1
  claim is_well_filled(level, index, documents, keys, limit)

  all_pages_count(documents, keys, level, index)
}

proof fn all_pages_count(documents: [Document], keys: [[u8]], level: Level, index: Int) {
  require are_gathered(documents, keys)
  claim pages_in(level, index, documents) == keys.count(key => level.holds(index, key))
  decreases documents.size

  last = documents.last() else return
  others = keys.filter(key => key != last.key)
  all_pages_count(documents[..documents.size - 1], others, level, index)
}
