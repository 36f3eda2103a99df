// Tells which document a scan is a page of, from its name alone.
import unicode
import ./alphabet { folded, is_gap }

// With `marked`, a page number has to follow a page word. With `bare`, it may also stand alone.
pub type PageNumbers = marked | bare

const page_words: List<Text> = ["p", "pg", "page", "bls", "síða"]
const max_extension_size = 5

// Returns the name without its extension and its page number or spread, in folded form.
pub fn title(name: Str, page_numbers: PageNumbers) -> Text {
  whole = folded(name)
  stem = stem_of(whole)
  without_spread(stem) else without_single_page(stem, page_numbers)
}

// Returns the title that the name had before spreads were pages. Archives still have scans that
// were filed by it.
pub fn early_title(name: Str, page_numbers: PageNumbers) -> Text {
  whole = folded(name)
  without_single_page(stem_of(whole), page_numbers)
}

fn stem_of(name: Str) -> Str { without_end_gap(without_extension(name)) }

pub fn is_spread(name: Str) -> Bool {
  whole = folded(name)
  without_spread(stem_of(whole)) is not none
}

// Returns what precedes a final spread, such as "bls 4v–5r", or none if there's no spread.
fn without_spread(stem: Str) -> Str? {
  dashed = try before_number(stem)
  first_page = try (dashed.strip_suffix("-") else dashed.strip_suffix("–"))
  without_page_word(try without_number(first_page))
}

fn without_single_page(stem: Str, page_numbers: PageNumbers) -> Str {
  unnumbered = without_number(stem) else return stem
  without_page_word(unnumbered) else match page_numbers {
    :marked => stem
    :bare => unnumbered
  }
}

fn without_page_word(text: Str) -> Str? {
  for word in page_words {
    if text.strip_suffix(word) is some(rest) and not ends_with_letter(rest) {
      return without_end_gap(rest)
    }
  }

  none
}

// A spread's early title is its book's title, perhaps a gap, and then something that begins with
// one of these.
pub const spread_beginnings: List<Text> = page_words.flat_map(word => {
  "0123456789".char_list().flat_map(digit => ["{word}{digit}", "{word} {digit}"])
})

// Returns what follows the title when a scan is renamed: its page, with the one space or mark
// before that, and its extension.
pub fn ending(name: Str, page_numbers: PageNumbers) -> Text {
  ending_after(name, title(name, page_numbers))
}

// Returns what a rename kept before spreads were pages.
pub fn early_ending(name: Str, page_numbers: PageNumbers) -> Text {
  ending_after(name, early_title(name, page_numbers))
}

fn ending_after(name: Str, folded_title: Str) -> Text {
  whole = folded(name)
  after_title = whole[folded_title.size..]
  extension = whole[without_extension(whole).size..]
  (gap, page) = unicode.split_prefix_where(after_title[..after_title.size - extension.size], is_gap)
  if page.is_empty() { return as_written(name, extension) }
  mark = gap.char_list().last() else return " {as_written(name, after_title)}"
  as_written(name, "{mark}{page}{extension}")
}

// Returns the end of the name that's `folded_end` in folded form, which may be of another length.
fn as_written(name: Str, folded_end: Str) -> Text {
  var end = ""
  for c in reverse name.char_list() {
    if folded(end) == folded_end { break }
    end = "{c}{end}"
  }

  end
}

pub fn ends_in_extension(text: Str) -> Bool {
  whole = folded(text)
  without_extension(whole) != whole
}

// An extension starts with a letter, so that "bls.3" keeps its number. Nor is "p3" one.
fn without_extension(name: Str) -> Str {
  (stem, some(extension)) = name.cut_last('.') else return name
  is_extension = extension.size <= max_extension_size
    and extension.get(0) is some('a'..='z')
    and extension.bytes.all(b => b.is_letter() or b.is_digit())
    and not (without_number(extension) is some(word) and page_words.has(word))
  if is_extension { stem } else { name }
}

// Returns what precedes a final number, which may have a letter after it, as "12v" has for the back
// of leaf 12. Returns none if there's no such number.
fn before_number(stem: Str) -> Str? {
  numbered = if stem.bytes.last() is some('a'..='z') { stem[..stem.size - 1] } else { stem }
  (rest, digits) = unicode.split_suffix_where(numbered, c => c.is_digit())
  if digits.is_empty() { none } else { rest }
}

fn without_number(stem: Str) -> Str? { without_end_gap(try before_number(stem)) }

fn without_end_gap(text: Str) -> Str { unicode.split_suffix_where(text, is_gap).0 }

fn ends_with_letter(text: Str) -> Bool {
  not unicode.split_suffix_where(text, unicode.is_letter).1.is_empty()
}
