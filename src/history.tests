type Title = u8 where it < 5

fn rename(from: u8, to: u8, is_merge: Bool = false) -> Rename {
  Rename { from: [from], to: [to], title: "{to}", is_merge, old_fingerprints: [] }
}

fn lasts(renames: [Rename]) -> List<Size> { fates(renames).map(fate => fate.last) }

// The third document only takes title 2 once the first has left it.
expect lasts([rename(1, 2), rename(2, 3), rename(4, 2), rename(2, 5)]) == [1, 1, 3, 3]

expect lasts([rename(1, 2), rename(3, 2, is_merge: true), rename(2, 2), rename(2, 1)])
  == [3, 3, 3, 3]

expect fates([rename(1, 2), rename(3, 2), rename(2, 4)])[0]
  == Fate { last: 0, departure: :document }

// Title 2 is only merged into, title 3 is given out as a free one, and title 1 ended before the
// start.
expect first_endings([rename(1, 2), rename(4, 2, is_merge: true), rename(5, 3), rename(3, 4)], 1)
  == Map.of_pairs([([4], 1), ([5], 2), ([3], 2)])

type Event = add(Title) | remove(Title) | rename(Title, Title)

// Each document carries the positions of its renames. One that's removed leaves them with its
// title.
test "each rename leads to its own document, as documents come, go and merge" (
  events: List<Event>,
) {
  var renames = List<Rename>(), expected = List<Fate>()
  var present = Set<u8>(), carried = Map<u8, List<Size>>()
  for event in events {
    match event {
      :add(title) => present.add(title)
      :remove(title) => _ = present.swap_remove(title)
      :rename(from, to) => {
        if not present.has(from) { continue }
        _ = present.swap_remove(from)
        own = (carried.swap_remove(from) else []) + [renames.size]
        expected.push(Fate { last: 0, departure: none })
        for at in own { expected[at].last = renames.size }
        if not present.has(to) {
          for at in carried.swap_remove(to) else [] { expected[at].departure = :document }
        }

        renames.push(rename(from, to, is_merge: present.has(to)))
        carried.get_or_insert(to, []).extend(own)
        present.add(to)
      }
    }
  }

  expect fates(renames) == expected
}
