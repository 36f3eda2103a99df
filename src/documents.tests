import ./names { Name }

test "each way of marking a page leads to the same document" {
  name = each(
    "Manntal 1703",
    "Manntal 1703.pdf",
    "Manntal 1703 p1.tif",
    "MANNTAL 1703_P0012.JP2",
    "Manntal 1703p7.tif",
    "Manntal 1703.p7",
    "Manntal 1703 (page 12).png",
    "Manntal 1703-pg-3v.tif",
    "Manntal 1703, bls.3",
    "Manntal 1703 SI\u{301}ÐA 44.tiff",
  )
  expect title(name, :marked) == "manntal 1703"
}

test "a bare number is a page only if the archive says so" {
  expect title("scan_00012.tif", :marked) == "scan_00012"
  expect title("scan_00012.tif", :bare) == "scan"
  expect title("Manntal 1703 p2.tif", :bare) == "manntal 1703"
}

// The end of a longer word isn't a page word.
expect title("Hrepp 12.tif", :marked) == "hrepp 12"
expect title("Ægisíða 12.tif", :marked) == "ægisíða 12"

expect title("Sr. Jón", :marked) == "sr. jón"
expect title("page 3.tif", :marked) == ""

test "a page number changes nothing about a title" (name: Text, page: u16) {
  expect title("{name} p{page}.tif", :marked) == title("{name} p1.jpg", :marked)
}

test "a renamed page keeps its page and extension as written, with one mark before them" {
  (name, kept) = each(
    ("Jón (eldri)_BLS. 3v.TIF", "_BLS. 3v.TIF"),
    ("Jón (eldri).TIF", ".TIF"),
    ("Jón (eldri)", ""),
    ("Manntal 1703p7.tif", " p7.tif"),
    ("Manntal 1703.p7", ".p7"),
    ("Manntal 1703 (page 12).png", "(page 12).png"),
    ("JO\u{301}N – SI\u{301}ÐA 44", " SI\u{301}ÐA 44"),
    ("Ⱥ\u{2000}p1.tif", "\u{2000}p1.tif"),
    ("page 3.tif", " page 3.tif"),
  )
  expect ending(name, each(:marked, :bare)) == kept
}

expect ending("scan -_00012b.tif", :bare) == "_00012b.tif"
expect ending("scan12.tif", :bare) == " 12.tif"
expect ending("scan_00012.tif", :marked) == ".tif"

expect ends_in_extension("Páll.TIF") and ends_in_extension("Sr.Jon")
expect not ["Sr. Jón", "Sr.Jón", "Páll.", "Páll.1802", "Páll.p3"].any(ends_in_extension)

test "any scan can take a plain title, and keeps its ending through another rename" (
  start: Text,
  drawn: Name,
  page_numbers: PageNumbers,
) {
  name = each(start, start + drawn.text(), drawn.text() + start)
  kept = ending(name, page_numbers)
  expect name.ends_with(kept.trim_prefix(" "))
  expect title("Páll{kept}", page_numbers) == "páll"
  expect ending("Páll{kept}", page_numbers) == kept
}
