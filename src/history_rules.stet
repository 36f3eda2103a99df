// Where a rename leads. This follows one document forward, while `fates` goes backward over all.
part of history

// The document has the title that rename `last` gave it, and those from `at` on are still to come.
// Returns its last rename, and a departure if another document then took its title as a free one.
spec fn followed(renames: [Rename], last: Int, at: Int) -> (Int, Departure?) {
  require 0 <= last < at <= renames.size
  decreases renames.size - at

  if at == renames.size { return (last, none) }
  if renames[at].from == renames[last].to { return followed(renames, at, at + 1) }
  if renames[at].to == renames[last].to and not renames[at].is_merge { return (last, :document) }
  followed(renames, last, at + 1)
}

// No rename after `last` has taken that title away, or given it to another document.
spec fn is_still_its_title(renames: [Rename], last: Int) -> Bool {
  require 0 <= last < renames.size

  every later in last + 1..renames.size { not ends_title(renames[later], renames[last].to) }
}

spec fn ends_title(rename: Rename, title: [u8]) -> Bool {
  rename.from == title or (rename.to == title and not rename.is_merge)
}

// No rename from `start` on ends the title before `first` does. If that's none, none does at all.
spec fn is_first_ending(renames: [Rename], start: Int, title: [u8], first: Size?) -> Bool {
  require 0 <= start

  (if first is some(at) {
    start <= at < renames.size and ends_title(renames[at], title)
  }) and every at in start..(first else renames.size) { not ends_title(renames[at], title) }
}
