// An accent may be part of its letter or a character of its own, as it is from a Mac. Names that
// differ only in that are spellings of one name. Unlike titles, names are told apart by case.
import unicode
import ./documents { PageNumbers }

// Returns the one spelling that stands for them all. It's for comparing, since each file keeps its
// own.
pub fn composed(name: Str) -> Text {
  if name.is_ascii() { name } else { unicode.nfc(name) }
}

pub fn are_one_name(name: Str, other: Str) -> Bool { composed(name) == composed(other) }

// A name as it was given, and the other spellings that a scan of that name is likely to have.
pub data Likely { given: Text, others: List<Text> }

// A name's title and its ending may differ in spelling, since a rename only replaces the title.
pub fn likely(name: Str, page_numbers: PageNumbers) -> Likely {
  start = name.trim_suffix(documents.ending(name, page_numbers).trim_prefix(" "))
  endings = forms(name[start.size..])
  var others = forms(start).flat_map(title => endings.map(ending => title + ending))
  others.retain(spelling => spelling != name)
  Likely { given: name, others }
}

fn forms(text: Str) -> List<Text> {
  Set.of([copy text, composed(text), unicode.nfd(text)]).keys()
}
