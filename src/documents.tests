import ./helpers/names { Name }

test "each way of marking a page leads to the same document" {
  name = each(
    "Manntal 1703",
    "Manntal 1703.pdf",
    "Manntal 1703 p1.tif",
    "MANNTAL 1703_P0012.JP2",
    "Manntal 1703p7.tif",
    "Manntal 1703.p7",
    "Manntal 1703 (page 12).png",
    "Manntal 1703-pg-3v.tif",
    "Manntal 1703, bls.3",
    "Manntal 1703 SI\u{301}ÐA 44.tiff",
  )
  expect title(name, :marked) == "manntal 1703"
}

test "a spread is a page of its book" {
  name = each(
    "Manntal 1703 bls 12-13.tif",
    "Manntal 1703_BLS. 4v–5r.TIF",
    "Manntal 1703p7-6",
    "Manntal 1703.p7-7",
    "Manntal 1703, bls.3-004b",
    "Manntal 1703 (page 1-900).png",
    "Manntal 1703-pg-3v-4.tif",
    "Manntal 1703 SI\u{301}ÐA 44–45.tiff",
    "Manntal 1703 bls 3p-4.tif",
  )
  expect title(name, each(:marked, :bare)) == "manntal 1703"
}

test "what only looks like a spread is read as it was before" {
  (name, marked, bare) = each(
    ("Bók bls 8 9.tif", "bók bls 8 9", "bók bls 8"),
    ("Bók bls 5-6-7.tif", "bók bls 5-6-7", "bók bls 5-6"),
    ("Bók 1816-1850.tif", "bók 1816-1850", "bók 1816"),
    ("Bók bls 8 -9.tif", "bók bls 8 -9", "bók bls 8"),
    ("Bók bls 8– 9.tif", "bók bls 8– 9", "bók bls 8"),
    ("Bók bls 8--9.tif", "bók bls 8--9", "bók bls 8"),
    ("Bók bls 8—9.tif", "bók bls 8—9", "bók bls 8"),
    ("Bók bls 8ab-9.tif", "bók bls 8ab-9", "bók bls 8ab"),
    ("Bók bls 8-9ab.tif", "bók bls 8-9ab", "bók bls 8-9ab"),
    ("Hrepp 8-9.tif", "hrepp 8-9", "hrepp 8"),
    ("Bók bls 8-p9.tif", "bók bls 8", "bók bls 8"),
    ("Bók bls 8-9 p1.tif", "bók bls 8-9", "bók bls 8-9"),
  )
  expect title(name, :marked) == marked and title(name, :bare) == bare
}

test "a bare number is a page only if the archive says so" {
  expect title("scan_00012.tif", :marked) == "scan_00012"
  expect title("scan_00012.tif", :bare) == "scan"
  expect title("Manntal 1703 p2.tif", :bare) == "manntal 1703"
}

// The end of a longer word isn't a page word.
expect title("Hrepp 12.tif", :marked) == "hrepp 12"
expect title("Ægisíða 12.tif", :marked) == "ægisíða 12"

expect title("Sr. Jón", :marked) == "sr. jón"
expect title("page 3.tif", :marked) == ""

test "a page number changes nothing about a title" (name: Text, page: u16) {
  expect title("{name} p{page}.tif", :marked) == title("{name} p1.jpg", :marked)
}

test "a spread has the title of a single page in its place" (
  start: Text,
  first: u16,
  second: u16,
  page_numbers: PageNumbers,
) {
  page = "{start} {each("p", "PG.", "page ", "bls_", "síða ")}{first}{each("", "v", "p")}"
  expect title("{page}{each("-", "–")}{second}{each("", "R")}.tif", page_numbers)
    == title("{start} p1.jpg", page_numbers)
}

// Reads a name without an extension from its start, as README.md words it. Each piece is a word, a
// number or one mark.
fn plain_title(pieces: [Text], page_numbers: PageNumbers) -> Text {
  shape = pieces
    .map(piece => match piece[..] {
      "bls" => "w"
      "1" | "2v" => "n"
      "-" | " " => piece[..]
      else => "x"
    })
    .join("")

  var forms: List<Text> = ["wn-n", "wn"]
  if page_numbers is :bare { forms.push("n") }
  for form in forms {
    for at in 0..pieces.size {
      is_in_word = form != "n" and at > 0 and (shape[at - 1] is 'w' | 'x' or pieces[at - 1] == "2v")
      if not is_in_word and has_form(shape[at..].trim_chars(marks), form) {
        return pieces[..at].join("").trim_chars(marks)
      }
    }
  }

  pieces.join("").trim_chars(marks)
}

const marks = ascii_set(" -")

// Any marks may follow a page word.
fn has_form(shape: Str, form: Str) -> Bool {
  rest = shape.strip_prefix("w") else return shape == form
  "w{rest.trim_chars(marks)}" == form
}

test "every short name has the title that a plain reading gives it" {
  page_numbers: PageNumbers = each(:marked, :bare)
  choices: List<Text> = ["ók", "bls", "1", "2v", "-", " "]
  for number in 0..6.pow(6) {
    var pieces: List<Text> = ["bók", " "]
    for place in 0..6 {
      piece = choices[number / 6.pow(place) % 6]

      // Digits that meet are one number.
      if pieces.last() == "1" and piece[0].is_digit() { _ = pieces.pop() }
      pieces.push(piece)
    }

    expect title(pieces.join(""), page_numbers) == plain_title(pieces, page_numbers)
  }
}

test "a renamed page keeps its page and extension as written, with one mark before them" {
  (name, kept) = each(
    ("Jón (eldri)_BLS. 3v.TIF", "_BLS. 3v.TIF"),
    ("Jón (eldri)_BLS. 04v–5R.TIF", "_BLS. 04v–5R.TIF"),
    ("Manntal 1703p7-6", " p7-6"),
    ("Jón (eldri).TIF", ".TIF"),
    ("Jón (eldri)", ""),
    ("Manntal 1703p7.tif", " p7.tif"),
    ("Manntal 1703.p7", ".p7"),
    ("Manntal 1703 (page 12).png", "(page 12).png"),
    ("JO\u{301}N – SI\u{301}ÐA 44", " SI\u{301}ÐA 44"),
    ("Ⱥ\u{2000}p1.tif", "\u{2000}p1.tif"),
    ("page 3.tif", " page 3.tif"),
  )
  expect ending(name, each(:marked, :bare)) == kept
}

expect ending("scan -_00012b.tif", :bare) == "_00012b.tif"
expect ending("scan12.tif", :bare) == " 12.tif"
expect ending("scan_00012.tif", :marked) == ".tif"

expect ends_in_extension("Páll.TIF") and ends_in_extension("Sr.Jon")
expect not ["Sr. Jón", "Sr.Jón", "Páll.", "Páll.1802", "Páll.p3"].any(ends_in_extension)

test "any scan can take a plain title, and keeps its ending through another rename" (
  start: Text,
  drawn: Name,
  page_numbers: PageNumbers,
) {
  name = each(start, start + drawn.text(), drawn.text() + start)
  kept = ending(name, page_numbers)
  expect name.ends_with(kept.trim_prefix(" "))
  expect title("Páll{kept}", page_numbers) == "páll"
  expect ending("Páll{kept}", page_numbers) == kept
}
