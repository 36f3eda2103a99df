import random
import ./labels
import ./layout { Place, Range }
import ./helpers/samples { Lumpy, icelandic, layout_of, level_of }

// Each name is a page, so a name that's repeated is a document with several.
fn documents_of(names: [Text]) -> List<Document> {
  alphabet = icelandic()
  keys = names.map(name => alphabet.key(name)).sorted()
  keys.chunks_by(key => key[..]).map(pages => Document { key: pages[0], pages: pages.size })
}

fn words(names: Str) -> List<Document> { documents_of(names.words().map(word => copy word)) }

fn shelves(layout: Layout) -> List<Text> {
  List.filled_by(layout.levels[0].size(), index => {
    labels.path(icelandic(), layout, Place { level: 0, index })
  })
}

fn filed(names: Str, limit: Limit) -> Layout { balanced(Layout.single(), words(names), limit) }

expect shelves(filed("", 3)) == ["A – Ö"]
expect shelves(filed("Ari Dóra Þóra", 3)) == ["A – Ö"]
expect shelves(filed("Ari Dóra Þóra Örn", 3)) == ["A – Z", "Þ – Ö"]

test "a short label is chosen over an exact middle" {
  expect shelves(filed("Ari Dóra Jón Jóna Jónas Örn", 5)) == ["A – Í", "J – Ö"]
}

test "a document that exceeds the limit has a folder to itself" {
  expect shelves(filed("Jón Jón Jón Jón Jón", 3)) == ["A – Ö"]
  expect shelves(filed("Ari Jón Jón Jón Jón Jón Örn", 3)) == ["A – Í", "J – Æ", "Ö"]
}

test "a level is added when the top is crowded" {
  expect shelves(filed("A B D E F G H I", 2))
    == ["A – É/A – C", "A – É/D – É", "F – Ö/F – G", "F – Ö/H – Ö"]
}

test "neighbors are joined when they fill two thirds of the limit, and not before" {
  layout = filed("A B D E F G H", 6)
  expect shelves(layout) == ["A – Ð", "E – Ö"]
  expect balanced(layout, words("A B D E F"), 6) == layout
  expect shelves(balanced(layout, words("A B E F"), 6)) == ["A – Ö"]
}

test "two thirds of the limit isn't rounded up" {
  (limit, most) = each((2, 1), (3, 2), (4, 2), (5, 3), (10, 6), (11, 7), (200, 133))
  halves = layout_of([["", "K"]])
  for together in 2..=limit {
    documents = words("A ".repeat(together / 2) + "Ö ".repeat(together - together / 2))
    expect balanced(halves, documents, limit)
      == if together <= most { Layout.single() } else { halves }
  }
}

test "an empty range joins even a full neighbor, under another parent" {
  layout = filed("A B D E F G H I", 2)
  expect shelves(balanced(layout, words("F G H I"), 2)) == ["A – G", "H – Ö"]
  expect balanced(layout, [], 2) == Layout.single()
}

// The model below works from the rules in NOTES.md, by looking at every name for every range.

fn is_in(range: Range, key: [u8]) -> Bool {
  key >= range.start and not (range.end is some(end) and key >= end)
}

fn all_ranges(level: Level) -> List<Range> { List.filled_by(level.size(), at => level.range(at)) }

fn entries_in(range: Range, level: Size, layout: Layout, documents: [Document]) -> Int {
  if level > 0 {
    return layout.levels[level - 1].starts.count(start => is_in(range, start))
  }

  documents.filter(document => is_in(range, document.key)).sum(document => document.pages)
}

fn expect_settled(layout: Layout, documents: [Document], limit: Limit) {
  top = layout.levels[layout.depth() - 1]
  expect top.size() <= limit and (top.size() > 1 or layout.depth() == 1)
  for level in 0..layout.depth() {
    ranges = all_ranges(layout.levels[level])
    for index, range in ranges {
      entries = entries_in(range, level, layout, documents)
      inside = documents.count(document => is_in(range, document.key))
      expect entries <= limit or (level == 0 and inside == 1)
      expect inside > 0 or documents.is_empty()
      if index > 0
          and layout.parent(Place { level, index })
            == layout.parent(Place { level, index: index - 1 }) {
        together = entries + entries_in(ranges[index - 1], level, layout, documents)
        expect 3 * together > 2 * limit
      }
    }
  }
}

type LimitUpTo7 = Int where 2 <= it <= 7

type Change =
  | add(number: u8, pages: LimitUpTo7)
  | add_run(from: u8)
  | remove_run(from: u8, size: u8)

test "every batch of changes leaves a settled layout" (limit: LimitUpTo7, changes: List<Change>) {
  var layout = Layout.single(), numbers = List<Int>()
  for change in changes.first_items(12) {
    match change {
      :add(number, pages) => numbers.grow_by(pages, Int(number))
      :add_run(from) => for step in 0..20 { numbers.push(Int(from) + 3 * step) }
      :remove_run(from, size) => numbers.retain(number => not (from <= number <= Int(from) + size))
    }

    documents = documents_of(numbers.map(number => number.zero_pad(3)))
    layout = balanced(layout, documents, limit)
    expect_settled(layout, documents, limit)
    expect balanced(layout, documents, limit) == layout
  }
}

type Numbers = List<u8> where it.size <= 300

test "a new scan changes only the ranges that hold it, and their neighbors" (
  limit: LimitUpTo7,
  numbers: Numbers,
) {
  var layout = Layout.single(), names = List<Text>()
  for number in numbers {
    names.push("{number}")
    (key, documents) = (icelandic().key("{number}"), documents_of(names))
    after = balanced(layout, documents, limit)
    home = layout.range(layout.home(key))
    if entries_in(home, 0, layout, documents) <= limit { expect after == layout }
    for level in 0..min(layout.depth(), after.depth()) {
      kept = all_ranges(after.levels[level])
      for index, range in all_ranges(layout.levels[level]) {
        if (index - layout.levels[level].locate(key)).abs() > 1 { expect kept.has(range) }
      }
    }

    layout = after
  }
}

// A level that a layout doesn't have is the top of the archive, which holds all names.
fn level_or_top(layout: Layout, level: Size) -> Level {
  layout.levels.get(level) else Level.whole()
}

// Checks that each boundary that came or went had to, given that `before` was settled until a scan
// with this key arrived. `documents` has that scan.
fn expect_only_needed_changes(
  before: Layout,
  after: Layout,
  key: [u8],
  documents: [Document],
  limit: Limit,
) {
  var ends = List<Key>()  // of the ranges that hold the key, on this level or above
  for level in reverse 0..max(before.depth(), after.depth()) {
    (was, now) = (level_or_top(before, level), level_or_top(after, level))
    home = was.range(was.locate(key))
    cuts = now.starts.filter(start => not was.starts.has(start))
    if not cuts.is_empty() {
      expect cuts.size == 1 and is_in(home, cuts[0])
      expect entries_at_join(home, home.start, level, after, documents) > limit
    }

    // A folder that isn't split may still become thin, if both parts of a split in it are joined.
    ends.push(home.start)
    if home.end is some(end) { ends.push(end) }
    for gone in was.starts.filter(start => not now.starts.has(start)) {
      expect ends.has(gone)
      joined = now.range(now.locate(gone))
      expect 3 * entries_at_join(joined, gone, level, after, documents) <= 2 * limit
    }
  }
}

// Counts a range's entries as they were before the two that meet at `seam` could be joined too.
fn entries_at_join(
  range: Range,
  seam: Key,
  level: Size,
  layout: Layout,
  documents: [Document],
) -> Int {
  is_seam_gone = level > 0 and not layout.levels[level - 1].starts.has(seam)
  entries_in(range, level, layout, documents) + if is_seam_gone { 1 } else { 0 }
}

test "a new scan leads to no split or join that isn't needed" (seed: Int) {
  limit = each(2, 3, 5, 6, 9)
  var rng = random.new(seed)
  sample = Lumpy.draw(edit rng, limit, if limit < 5 { 3 } else { 2 })
  documents = documents_of(sample.names)
  layout = balanced(sample.layout, documents, limit)
  for _ in 0..12 {
    name = sample.names[rng.below(sample.names.size)] + if rng.below(4) > 0 { "a" } else { "" }
    more = documents_of(sample.names + [name])
    after = balanced(layout, more, limit)
    expect_only_needed_changes(layout, after, icelandic().key(name), more, limit)
    expect_settled(after, more, limit)
  }
}

test "a scan that comes and goes doesn't undo its split, unless it had a range to itself" (
  seed: Int,
) {
  limit = each(2, 3, 4, 5, 10)
  var rng = random.new(seed)
  sample = Lumpy.draw(edit rng, limit, 1)
  documents = documents_of(sample.names)
  layout = balanced(sample.layout, documents, limit)
  for name in sample.names {
    more = documents_of(sample.names + ["{name}a"])
    after = balanced(layout, more, limit)
    if entries_in(after.range(after.home(icelandic().key("{name}a"))), 0, after, more) == 1 {
      continue
    }

    cuts = after.levels[0].starts.filter(start => not layout.levels[0].starts.has(start))
    without = balanced(after, documents, limit)
    expect cuts.all(cut => without.levels[0].starts.has(cut))
  }
}

test "the part of a split that's thin with its neighbor joins it, and the other part doesn't" {
  layout = layout_of([starts("D L")])
  expect balanced(layout, words("A D E F G H I J L"), 6) == layout_of([starts("G L")])
}

test "scans that arrive in order don't make the archive deep" {
  (limit, is_ascending) = (each(2, 3, 4), each(true, false))
  var layout = Layout.single(), documents = List<Document>()
  alphabet = icelandic()
  for step in 0..256 {
    key = alphabet.key((if is_ascending { step } else { 999 - step }).zero_pad(3))
    documents.insert(if is_ascending { step } else { 0 }, Document { key, pages: 1 })
    layout = balanced(layout, documents, limit)
  }

  expect layout.depth() <= 12
}

// Orders in which each name lands next to the one before it.
type Run = rising | falling | inward | lengthening

fn Run.name_at(self, step: Int) -> Text {
  letter = match self {
    :rising => step
    :falling => 999 - step
    :inward => if step % 2 == 0 { step } else { 999 - step }
    :lengthening => return "a".repeat(step)
  }

  "{Char.of(u32(0x4e00 + letter)) else panic("it's a character")}"
}

// Long paths would be refused by the system. A perfect tree of 128 scans has 6 levels.
test "at the lowest limit, no run of names makes the archive deep, wherever it lands" {
  (run, around) = (each(Run.all), each("", "A B", "X Y Þ", "A B D X Y Þ"))
  var layout = Layout.single(), names = around.words().map(word => copy word)
  for step in 0..128 {
    names.push("N{run.name_at(step)}")
    layout = balanced(layout, documents_of(names), 2)
  }

  expect layout.depth() <= 15
}

fn starts(words: Str) -> List<Text> { "_ {words}".words().map(word => copy word) }

test "of three ranges, the one at the end of the archive is left alone, or else the fuller" {
  (lower, upper, expected) = each(
    ("B D F H", "F", "B F"),
    ("D F G I", "F", "F I"),
    ("B E F G", "B G", "B E G"),
    ("B D E G", "B G", "B E G"),
  )
  levels = layout_of([starts("B D E F G H I"), starts(lower), starts(upper)]).levels
  after = split(levels[2], items_at(2, levels, []), 2)
  expect after == level_of(starts(expected))
}
