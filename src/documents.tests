test "each way of marking a page leads to the same document" {
  name = each(
    "Manntal 1703",
    "Manntal 1703.pdf",
    "Manntal 1703 p1.tif",
    "MANNTAL 1703_P0012.JP2",
    "Manntal 1703p7.tif",
    "Manntal 1703.p7",
    "Manntal 1703 (page 12).png",
    "Manntal 1703-pg-3v.tif",
    "Manntal 1703, bls.3",
    "Manntal 1703 SI\u{301}ÐA 44.tiff",
  )
  expect title(name, :marked) == "manntal 1703"
}

test "a bare number is a page only if the archive says so" {
  expect title("scan_00012.tif", :marked) == "scan_00012"
  expect title("scan_00012.tif", :bare) == "scan"
  expect title("Manntal 1703 p2.tif", :bare) == "manntal 1703"
}

// The end of a longer word isn't a page word.
expect title("Hrepp 12.tif", :marked) == "hrepp 12"
expect title("Ægisíða 12.tif", :marked) == "ægisíða 12"

expect title("Sr. Jón", :marked) == "sr. jón"
expect title("page 3.tif", :marked) == ""

test "a page number changes nothing about a title" (name: Text, page: u16) {
  expect title("{name} p{page}.tif", :marked) == title("{name} p1.jpg", :marked)
}
