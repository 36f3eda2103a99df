// An accent may be part of its letter or a character of its own, as it is from a Mac. Names that
// differ only in that are spellings of one name. Unlike titles, names are told apart by case.
import unicode
import ./documents { PageNumbers }

// Returns the one spelling that stands for them all. It's for comparing, since each file keeps its
// own.
pub fn composed(name: Str) -> Text {
  if name.is_ascii() { name } else { unicode.nfc(name) }
}

pub fn are_one_name(name: Str, other: Str) -> Bool { composed(name) == composed(other) }

// Returns the spellings that a scan of this name is likely to have, of which the given one is the
// first. Its title and its ending may differ, since a rename only replaces the title.
pub fn likely(name: Str, page_numbers: PageNumbers) -> List<Text> {
  start = name.trim_suffix(documents.ending(name, page_numbers).trim_prefix(" "))
  endings = forms(name[start.size..])
  forms(start).flat_map(title => endings.map(ending => title + ending))
}

fn forms(text: Str) -> List<Text> {
  Set.of([copy text, composed(text), unicode.nfd(text)]).keys()
}
