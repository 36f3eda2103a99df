// Drawn names for scans. Each is built from its document's title, so no code has to read one back.
import unicode

// Few enough that titles often meet, or begin alike.
const words: List<Text> = [
  "a", "jón", " ", "örn", "1703", "þóra", "ása", "ari", "eyþ", "davíð", "z", "ægir",
]

type Word = Int where 0 <= it < 12

pub table Mark | before: Str | after: Str {
  p            | "_p"        | ""
  unpaged      | ""          | ""
  bare         | "_"         | ""
  leaf         | "-PG-00"    | "v"
  bls          | ",bls."     | ""
  page         | "_(Page_"   | ")"
  sida         | "_síða"     | ""
  spread       | "_bls_"     | "-7"
  open_leaves  | ",P."       | "v–02r"
}

table Extension | text: Str {
  tif           | ".tif"
  missing       | ""
  jp2           | ".JP2"
}

const separate_accents: List<(Text, Text)> = [
  ("á", "a\u{301}"),
  ("í", "i\u{301}"),
  ("ó", "o\u{301}"),
  ("ö", "o\u{308}"),
]

pub data Spelling { is_upper: Bool, has_separate_accents: Bool, has_dashes: Bool }

type MoreWords = List<Word> where it.size <= 2
type Page = Int where 1 <= it <= 12

pub data Name {
  first: Word,
  more: MoreWords,
  spelling: Spelling,
  mark: Mark,
  page: Page,
  extension: Extension,
}

// Returns the title in lower case, with whole accents and single spaces.
pub fn Name.title(self) -> Text {
  title = ([@first] + @more).map(word => words[word]).join("").words().list().join(" ")
  if title.is_empty() { "b" } else { title }
}

pub fn Spelling.of(self, title: Str) -> Text {
  var text = title.replace(" ", if @has_dashes { "-–" } else { "_" })
  if @has_separate_accents {
    for (whole, separate) in separate_accents { text = text.replace(whole, separate) }
  }

  if @is_upper { unicode.upper(text) } else { text }
}

pub fn Name.text(self) -> Text {
  page = if @mark is :unpaged { "" } else { "{@mark.before}{@page}{@mark.after}" }
  @spelling.of(@title() + page) + @extension.text
}

// Returns what the scan keeps of its name when it's given another title.
pub fn Name.ending(self, has_bare_pages: Bool) -> Text {
  if @mark is :unpaged or (@mark is :bare and not has_bare_pages) { return @extension.text }
  @spelling.of("{@mark.before.replace("_(", "(")}{@page}{@mark.after}") + @extension.text
}

// Returns the title of the document that the scan is a page of.
pub fn Name.document(self, has_bare_pages: Bool) -> Text {
  title = @title()
  if @mark is :bare and not has_bare_pages { return "{title} {@page}" }
  if @mark is not :unpaged or not has_bare_pages { return title }

  // A year at the end of a name is then a page number, even with one letter after it.
  if not ["1703", "1703a", "1703z"].any(page => title.ends_with(page)) { return title }
  var rest = title.trim_suffix("a").trim_suffix("z")
  while rest.ends_with("1703") { rest = rest.trim_suffix("1703") }
  rest.trim()
}
