import ./labels
import ./layout { Place }
import ./samples { icelandic }

// Each name is a page, so a name that's repeated is a document with several.
fn documents_of(names: [Text]) -> List<Document> {
  alphabet = icelandic()
  keys = names.map(name => alphabet.key(name)).sorted()
  keys.chunks_by(key => key[..]).map(pages => Document { key: pages[0], pages: pages.size })
}

fn words(names: Str) -> List<Document> { documents_of(names.words().map(word => copy word)) }

fn shelves(layout: Layout) -> List<Text> {
  List.filled_by(layout.levels[0].size(), index => {
    labels.path(icelandic(), layout, Place { level: 0, index })
  })
}

fn filed(names: Str, limit: Limit) -> Layout { balanced(Layout.single(), words(names), limit) }

expect shelves(filed("", 3)) == ["A – Ö"]
expect shelves(filed("Ari Dóra Þóra", 3)) == ["A – Ö"]
expect shelves(filed("Ari Dóra Þóra Örn", 3)) == ["A – Z", "Þ – Ö"]

test "a short label is chosen over an exact middle" {
  expect shelves(filed("Ari Dóra Jón Jóna Jónas Örn", 5)) == ["A – Í", "J – Ö"]
}

test "a document that exceeds the limit has a folder to itself" {
  expect shelves(filed("Jón Jón Jón Jón Jón", 3)) == ["A – Ö"]
  expect shelves(filed("Ari Jón Jón Jón Jón Jón Örn", 3)) == ["A – Í", "J – Æ", "Ö"]
}

test "a level is added when the top is crowded" {
  expect shelves(filed("A B D E F G H I", 2))
    == ["A – É/A – C", "A – É/D – É", "F – Ö/F – G", "F – Ö/H – Ö"]
}
