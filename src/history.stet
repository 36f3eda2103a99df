// Where the renames that an archive remembers have led its documents.
part history_rules

import ./alphabet { Key }
import ./records { Rename }

// What has left the archive, and had its name or its title given to another.
pub type Departure = scan | document

// What has become of a scan or a document. `name` is the last name or title that it was given.
// After a `departure`, that may now be another's.
pub data Outcome { name: Text, departure: Departure? }

// What has become of a document since it was renamed. `last` is the position of its last rename. It
// has left if another has since taken that title without a merge, which shows that it was free.
pub data Fate { last: Size, departure: Departure? }

pub fn Fate.outcome(self, renames: [Rename]) -> Outcome {
  Outcome { name: renames[@last].title, departure: @departure }
}

// Returns the fate of each rename's document. It goes backward, so as to look at each rename once.
pub fn fates(renames: [Rename]) -> List<Fate> {
  claim result.size == renames.size
  claim every at in 0..renames.size {
    (result[at].last, result[at].departure) == followed(renames, at, at + 1)
  }

  // Nobody is led back to an earlier rename, or to a title that's out of date.
  claim every at, fate in result {
    at <= fate.last < renames.size
      and (fate.departure is not none or is_still_its_title(renames, fate.last))
  }

  // For a title, the next rename that ends some document's time under it.
  var next = Map<Key, Size>()
  var all = List.filled_by(renames.size, at => Fate { last: at, departure: none })
  for at, rename in reverse renames {
    invariant all.size == renames.size
    invariant every todo in 0..at { all[todo] == Fate { last: todo, departure: none } }
    invariant every done in at..all.size {
      (all[done].last, all[done].departure) == followed(renames, done, done + 1)
        and done <= all[done].last < renames.size
        and (all[done].departure is not none or is_still_its_title(renames, all[done].last))
    }

    invariant every _, later in next { at <= later < renames.size }
    invariant every todo in 0..at {
      if next.get(renames[todo].to) is some(later) {
        followed(renames, todo, at)
          == if renames[later].from == renames[todo].to {
            followed(renames, later, later + 1)
          } else {
            (todo, some(Departure.document))
          }
      } else {
        followed(renames, todo, at) == (todo, none)
          and every done in at..renames.size { not ends_title(renames[done], renames[todo].to) }
      }
    }

    if next.get(rename.to) is some(later) {
      all[at] = if renames[later].from == rename.to {
        all[later]
      } else {
        Fate { last: at, departure: :document }
      }
    }

    next[rename.from] = at
    if not rename.is_merge { next[rename.to] = at }
  }

  all
}

// Returns, for each title, the first rename from `start` on that ends a document's time under it.
// That's one which takes the title away, or gives it to another document as a free one.
pub fn first_endings(renames: [Rename], start: Size) -> Map<Key, Size> {
  require start <= renames.size
  claim every title: Key { is_first_ending(renames, start, title, result.get(title)) }

  var first = Map<Key, Size>()
  for at in reverse start..renames.size {
    invariant every title: Key { is_first_ending(renames, at, title, first.get(title)) }

    first[renames[at].from] = at
    if not renames[at].is_merge { first[renames[at].to] = at }
  }

  first
}
