import system
import ./alphabet { cut_between }
import ./layout { Level }
import ./helpers/samples { icelandic, layout_of, level_of }

fn labels_of(ranges: Level) -> List<Text> {
  List.filled_by(ranges.size(), index => label(icelandic(), ranges.range(index)))
}

expect labels_of(level_of([""])) == ["A – Ö"]

test "a label ends just before the next one begins, in the archive's alphabet" {
  expect labels_of(level_of(["", "Á", "Bj", "Jón G", "Jón H", "Þ"]))
    == ["A", "Á – Bí", "Bj – Jón F", "Jón G", "Jón H – Z", "Þ – Ö"]
}

test "ranges outside the alphabet have labels too" {
  expect labels_of(level_of(["", "18", "A", "B0", "Å", "И"]))
    == ["# – 17", "18 – 9", "A – B_", "B0 – Ä", "Å – З", "И – …"]
}

test "a name that isn't UTF-8 gets a label that is" {
  expect labels_of(level_of(["", system.decode_file_name(['J', 0xf3])]))
    == ["A – J[10fef2]", "J[10fef3] – Ö"]
}

test "a path has a label for each level" {
  layout = layout_of([["", "D", "K", "S"], ["", "K"]])
  expect path(icelandic(), layout, layout.home(icelandic().key("Guðrún"))) == "A – J/D – J"
}

test "neighbors' labels are distinct, visible file names" (names: List<Text>, shared_size: u8) {
  prefix = "þ".repeat(Int(shared_size))
  keys = Set.of(names.map(name => icelandic().key("{prefix}{name}{prefix}"))).keys().sorted()
  var starts: List<List<u8>> = [[]]
  for at in 1..keys.size { starts.push(cut_between(keys[at - 1], keys[at])) }
  texts = labels_of(Level { starts })
  expect Set.of(texts).size == texts.size
  for text in texts {
    expect 0 < text.size <= 200 and not text.has('/') and not text.starts_with(".")
    expect text.chars.all(unicode.is_printable)
  }
}

test "long names that differ only in the middle get different labels" {
  long = "x".repeat(70)
  texts = labels_of(level_of(["", "{long}a{long}", "{long}b{long}", "{long}c{long}"]))
  expect Set.of(texts).size == 4 and texts.all(text => text.contains("…"))
}
