// Values that several modules' tests share.
import random { Rng }
import ../alphabet { Alphabet }
import ../balance { Limit }
import ../catalog { Catalog }
import ../layout { Layout, Level }
import ../scans { Scan }

pub const icelandic_letters = "aábcdðeéfghiíjklmnoópqrstuúvwxyýzþæö"

pub fn icelandic() -> Alphabet {
  Alphabet.parse(icelandic_letters) catch e { panic("the sample alphabet is valid: {e}") }
}

pub fn level_of(starts: [Text]) -> Level {
  alphabet = icelandic()
  Level { starts: starts.map(start => alphabet.key(start)) }
}

// Each level is given by its starts, from the lowest up.
pub fn layout_of(levels: [List<Text>]) -> Layout { Layout { levels: levels.map(level_of) } }

// Returns a scan for each word, in the folder where it belongs.
pub fn filed_scans(layout: Layout, names: Str) -> List<Scan> {
  alphabet = icelandic()
  names.words().map(name => {
    key = alphabet.key(name)
    Scan { name, folder: layout.home(key), key }
  })
}

pub fn empty_catalog(limit: Limit) -> Catalog {
  Catalog { letters: icelandic_letters, page_numbers: :marked, limit, layout: Layout.single() }
}

// An archive in which full folders lie beside nearly empty ones, so that one more scan may lead to
// splits and joins on every level. Archives that only grow seldom do that. It may not be settled.
pub data Lumpy { layout: Layout, names: List<Text> }

pub fn Lumpy.draw(edit rng: Rng, limit: Limit, depth: Size) -> Lumpy {
  var starts = List.filled(depth, List<Text>()), names = List<Text>()
  for _ in 0..min(limit, 3) {
    draw_folder(edit rng, limit, depth - 1, edit starts, edit names)
  }

  Lumpy { layout: layout_of(starts), names }
}

fn draw_folder(
  edit rng: Rng,
  limit: Limit,
  level: Size,
  edit starts: List<List<Text>>,
  edit names: List<Text>,
) {
  starts[level].push(if names.is_empty() { "" } else { names.size.zero_pad(3) })
  for _ in 0..[1, limit, 1 + rng.below(limit), limit][rng.below(4)] {
    if level == 0 {
      names.push(names.size.zero_pad(3))
    } else {
      draw_folder(edit rng, limit, level - 1, edit starts, edit names)
    }
  }
}
