// Values that several modules' tests share.
import ./alphabet { Alphabet }
import ./balance { Limit }
import ./catalog { Catalog }
import ./layout { Layout, Level }
import ./scans { Scan }

pub const icelandic_letters = "aábcdðeéfghiíjklmnoópqrstuúvwxyýzþæö"

pub fn icelandic() -> Alphabet {
  Alphabet.parse(icelandic_letters) catch e { panic("the sample alphabet is valid: {e}") }
}

pub fn level_of(starts: [Text]) -> Level {
  alphabet = icelandic()
  Level { starts: starts.map(start => alphabet.key(start)) }
}

// Each level is given by its starts, from the lowest up.
pub fn layout_of(levels: [List<Text>]) -> Layout { Layout { levels: levels.map(level_of) } }

// Returns a scan for each word, in the folder where it belongs.
pub fn filed_scans(layout: Layout, names: Str) -> List<Scan> {
  alphabet = icelandic()
  names.words().map(name => {
    key = alphabet.key(name)
    Scan { name, folder: layout.home(key), key }
  })
}

pub fn empty_catalog(limit: Limit) -> Catalog {
  Catalog { letters: icelandic_letters, page_numbers: :marked, limit, layout: Layout.single() }
}
