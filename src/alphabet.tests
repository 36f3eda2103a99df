import ./helpers/samples { icelandic }

fn is_ascending(alphabet: Alphabet, names: [Text]) -> Bool {
  keys = names.map(name => alphabet.key(name))
  keys.is_sorted() and Set.of(keys).size == keys.size
}

test "names follow the supplied order, and not Unicode's" {
  expect is_ascending(icelandic(), [
    "Ari", "Axel", "Ása", "Dóra", "Eyþór", "Ívar", "Zóphónías", "Þóra", "Ægir", "Örn",
  ])
  expect is_ascending(Alphabet.parse("cba"), ["c", "cc", "ca", "b", "a"])
}

test "gaps come first, then digits, then the alphabet, and then all other characters" {
  expect is_ascending(icelandic(), [
    "", "1703", "Jón", "Jón Örn", "Jón2", "Jóna", "Örn", "Åse", "Øre", "Иван", "山田", "🌋",
  ])
}

test "an alphabet may place the digits itself" {
  expect is_ascending(Alphabet.parse("ab10"), ["2", "9", "a", "b", "1", "0", "c"])
}

test "an alphabet may have hundreds of letters" {
  letters = List.filled_by(300, i => "{Char.of(u32(0x4f00 - i)) else panic("it's a character")}")
  expect is_ascending(Alphabet.parse(letters.join(" ")), letters + ["z"])
}

test "case, separate accents and the kind of gap make no difference" {
  alphabet = icelandic()
  spelling = each("JÓN ÞÓR", "Jo\u{301}n Þo\u{301}r", "_jón - þór.", "jón\u{a0}–þór")
  expect alphabet.key(spelling) == alphabet.key("Jón Þór")
}

test "an alphabet is read with or without capitals and separators" {
  expect Alphabet.parse(each("aáb", "A a, Á á, B b\n", "AA\u{301}B")).letters == "aáb"
}

expect Alphabet.parse(" , ") fails Problem.no_letters
expect Alphabet.parse("a-z") fails Problem.not_a_letter('-')
expect Alphabet.parse("abA") fails Problem.repeated('a')

fn cuts_at(left: Str, right: Str, expected: Str) -> Bool {
  alphabet = icelandic()
  cut_between(alphabet.key(left), alphabet.key(right)) == alphabet.key(expected)
}

expect cuts_at("Bergur", "Bjarni", "Bj")
expect cuts_at("", "Ari", "A")
expect cuts_at("Jón", "Jón Arason", "Jón A")
expect cuts_at("Åse", "Øre", "Ø")

// Letters and marks that combine, or that do so in only one case.
const pieces: List<Text> = [
  ",",
  "a",
  "Á",
  "b",
  "J",
  "ǰ",
  "ǫ",
  "\u{301}",
  "\u{30c}",
  "\u{328}",
  "ᄒ",
  "ᅡ",
  "ß",
  "İ",
  "ı",
  "1",
]

test "an alphabet that's accepted is the same when its letters are read back" (picks: List<u8>) {
  text = picks.first_items(6).map(pick => pieces[pick % pieces.size]).join(each("", " "))
  alphabet = Alphabet.parse(text) catch _ { return }
  expect Alphabet.parse(alphabet.letters) == alphabet
}
