// Names folders as an encyclopedia's volumes are named: "Bj – Gu" holds every name from those that
// begin with Bj through those that begin with Gu.
//
// A label depends on nothing but its own range, so no folder is renamed for a neighbor's sake.
import codec
import sha256
import unicode
import ./alphabet { Alphabet }
import ./layout { Layout, Place, Range }

// Two sides and a tag have to fit in a file name's 255 bytes, and many labels in one path.
const max_side_bytes = 60
const tag_bytes = 8

pub fn label(alphabet: Alphabet, range: Range) -> Text {
  first = first_side(alphabet, range)
  last = last_side(alphabet, range)
  if first.size <= max_side_bytes and last.size <= max_side_bytes {
    return if first == last { first } else { "{first} – {last}" }
  }

  // Shortened labels could be alike, so each gets a tag that's made from its whole start.
  "{shortened(first)} – {shortened(last)} #{codec.hex(sha256.sha256(range.start)[..tag_bytes])}"
}

// The first volume also takes the names that come before the first letter, such as numbers.
fn first_side(alphabet: Alphabet, range: Range) -> Text {
  if not range.start.is_empty() { return shown(alphabet.spell(range.start)) }
  first_letter = alphabet.first_letter()
  has_no_letter = range.end is some(end) and end <= alphabet.key("{first_letter}")
  if has_no_letter { "#" } else { shown([first_letter]) }
}

// The last volume also takes the names that come after the last letter, such as foreign ones.
fn last_side(alphabet: Alphabet, range: Range) -> Text {
  end = range.end else {
    has_no_letter = alphabet.spell(range.start).first() is some(c) and not alphabet.has(c)
    return if has_no_letter { "…" } else { shown([alphabet.last_letter()]) }
  }

  var symbols = alphabet.spell(end)
  edit last = symbols[symbols.size - 1]
  last = alphabet.before(last)
  shown(symbols)
}

// Different symbols never give the same text, since `_` and brackets are gaps in a name.
fn shown(symbols: [Char]) -> Text {
  var text = ""
  for at, c in symbols {
    if c == ' ' and at == symbols.size - 1 {
      text.add("_")
    } else if not unicode.is_printable(c) {
      text.add("[{Int(c).hex(4)}]")
    } else {
      capital = unicode.upper_char(c)
      begins_word = at == 0 or symbols[at - 1] == ' '
      text.push_char(if begins_word and unicode.fold_char(capital) == c { capital } else { c })
    }
  }

  text
}

// Keeps more of the end, since that's where long neighbors differ.
fn shortened(side: Str) -> Text {
  if side.size <= max_side_bytes { side } else { "{side.first_bytes(20)}…{side.last_bytes(36)}" }
}

// Returns a folder's path below the top of the archive, which is "" for the top itself.
pub fn path(alphabet: Alphabet, layout: Layout, folder: Place?) -> Text {
  place = folder else return ""
  join(path(alphabet, layout, layout.parent(place)), label(alphabet, layout.range(place)))
}

pub fn join(folder: Str, name: Str) -> Text {
  if folder.is_empty() { name } else { "{folder}/{name}" }
}

// Returns the path of every folder, by level and index.
pub fn all_paths(alphabet: Alphabet, layout: Layout) -> List<List<Text>> {
  claim result.size == layout.levels.size

  var paths = List.filled(layout.depth(), List<Text>())
  for level in reverse 0..layout.depth() {
    for index in 0..layout.levels[level].size() {
      place = Place { level, index }
      above = if layout.parent(place) is some(parent) { paths[level + 1][parent.index] } else { "" }
      paths[level].push(join(above, label(alphabet, layout.range(place))))
    }
  }

  paths
}

// Returns the folder that a path is in, which is "" for the top of the archive.
pub fn parent(path: Str) -> Str {
  (folder, name) = path.cut_last('/')
  if name is none { "" } else { folder }
}

pub fn file_name(path: Str) -> Str { path.cut_last('/').1 else path }
