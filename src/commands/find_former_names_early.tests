// Where names lead that were changed before spreads were pages. The catalogs here were saved by the
// last build from that time.
import codec
import server/scenarios { CommandResult, run_command, write_file }
import ../helpers/scenes { files, on_machine, put, run_ok }

// These were renamed, in order:
//   Manntal_p1 -> Saga_p1
//   Manntal_p2-3.tif -> Saga_p2-3.tif
//   Manntal_p4-5.tif -> Dómur.tif
//   Laus.tif -> Blað.tif -> Saga_p6-7.tif
//   Kver_p1 -> Saga_p8-9_p1
const marked_catalog =
  "87f7215484d8a43eb6fecbeeeb04efa605610ab8156c2dea45909044220b140b471b0b1c1c230b1a4453616761"
    + "00ea0160bd2e8149220b140b001f0300044c1b0b1c1c230b1a001f03000449536167615f70322d3300ea01c709"
    + "db9e450f1e1b24214c1b0b1c1c230b1a001f0500064644c3b36d757200ea015dc94b72440d1a0b10441a0b2422"
    + "45426c61c3b000ea01f545b7d049220b140b001f070008440d1a0b1049536167615f70362d3700ea0186a5a838"
    + "49220b140b001f09000a441926112149536167615f70382d3900ea014a90fe8fc059826081ad17a1017cb46440"
    + "410f411b412c582e61c3a1626364c3b065c3a966676869c3ad6a6b6c6d6e6fc3b3707172737475c3ba76777879"
    + "c3bd7ac3bec3a6c3b604e0561fab45"

// With bare page numbers, the first three were, and the third became Dómur-5.tif.
const bare_catalog =
  "87f7215484d8a43eb6fecbeeeb04efa305610ab8156c2dea45909044220b140b471b0b1c1c230b1a4453616761"
    + "00ea0160bd2e8147220b140b001f034a1b0b1c1c230b1a001f0347536167615f703200ea01c709db9e450f1e1b"
    + "24214a1b0b1c1c230b1a001f054644c3b36d757200ea015dc94b72c037ef6081ad17a1017cb46440410f411b41"
    + "2c582e61c3a1626364c3b065c3a966676869c3ad6a6b6c6d6e6fc3b3707172737475c3ba76777879c3bd7ac3be"
    + "c3a6c3b604e097742da7"

fn start(catalog: Str, second_range: Str, third_range: Str) {
  write_file("arc/.shelves", codec.from_hex(catalog) else panic("it's hex"))
  put("arc/A – C", "Ari Bera")
  put("arc/D – L", second_range)
  put("arc/M – Z", third_range)
  put("arc/Þ – Ö", "Þóra Örn")
}

fn start_marked() {
  start(marked_catalog, "Dómur.tif", "Saga_p1 Saga_p2-3.tif Saga_p6-7.tif Saga_p8-9_p1")
}

fn folder_of(scan: Str) -> Text {
  path = files().first_where(path => path.ends_with("/{scan}")) else panic("{scan} isn't there")
  "arc/{path.trim_suffix("/{scan}")}\n"
}

// `scan` is one in the folder that the name should lead to.
fn expect_lead(name: Str, present: Str, scan: Str) {
  expect run_command("find arc {name}")
    == CommandResult { stdout: folder_of(scan), stderr: "shelves: {name} is now {present}\n" }
}

fn expect_marked_leads(book: Str) {
  expect_lead("Manntal", book, "{book}_p1")
  expect_lead("Manntal_p2-3.tif", "{book}_p2-3.tif", "{book}_p2-3.tif")
  expect_lead("Manntal_p2-3", "{book}_p2-3", "{book}_p2-3.tif")
  expect_lead("Manntal_p4-5.tif", "Dómur.tif", "Dómur.tif")
  expect_lead("Manntal_p4-5", "Dómur", "Dómur.tif")
  for title in ["Laus", "Blað"] {
    expect_lead(title, "{book}_p6-7", "{book}_p6-7.tif")
    expect_lead("{title}.tif", "{book}_p6-7.tif", "{book}_p6-7.tif")
  }

  // This has a page of its own, so it isn't a spread of Saga.
  expect_lead("Kver", "Saga_p8-9", "Saga_p8-9_p1")
  expect_lead("Kver_p1", "Saga_p8-9_p1", "Saga_p8-9_p1")
}

test "names that were renamed one spread at a time follow the book from then on" with scenarios {
  on_machine(() => {
    start_marked()
    expect_marked_leads("Saga")
    for (title, new_title) in [("Saga", "Annáll"), ("Annáll", "Ævi")] {
      expect run_ok("rename arc {title} {new_title}").contains("Renamed 3 scans.")
      expect_marked_leads(new_title)
    }

    expect run_command("rename arc Laus Már").stderr.contains("Laus is now Ævi_p6-7")
  })
}

test "renamed spreads follow their book with bare page numbers, where a title had the first number"
    with scenarios {
  on_machine(() => {
    start(bare_catalog, "Dómur-5.tif Kver_p1 Laus.tif", "Saga_p1 Saga_p2-3.tif")
    for book in ["Saga", "Annáll"] {
      _ = run_ok("rename arc Saga {book}")
      expect_lead("Manntal_p2-3.tif", "{book}_p2-3.tif", "{book}_p2-3.tif")
      expect_lead("Manntal_p2", "{book}_p2", "{book}_p2-3.tif")
      expect_lead("Manntal_p4-5.tif", "Dómur-5.tif", "Dómur-5.tif")
    }
  })
}

test "a spread isn't taken for another document that's given its early title" with scenarios {
  on_machine(() => {
    start_marked()
    put("arc", "Nýtt_p1")
    for arguments in ["Nýtt Saga_p6-7", "Saga Annáll"] { _ = run_ok("rename arc {arguments}") }
    expect_marked_leads("Annáll")
    _ = run_ok("rename arc Saga_p6-7 Ævi")
    expect_marked_leads("Annáll")
    expect_lead("Nýtt", "Ævi", "Ævi_p1")
  })
}

test "a document whose title only looks like a spread's follows its own renames" with scenarios {
  on_machine(() => {
    start_marked()
    for arguments in ["Saga_p8-9 Ævi", "Saga Annáll"] { _ = run_ok("rename arc {arguments}") }
    expect_lead("Kver", "Ævi", "Ævi_p1")
    expect_lead("Kver_p1", "Ævi_p1", "Ævi_p1")
  })
}

test "no early name leads to a document that took the title after its own was removed"
    with scenarios {
  on_machine(() => {
    start_marked()
    _ = run_ok("remove arc Saga_p1 Saga_p2-3.tif Saga_p6-7.tif Saga_p8-9_p1 --to out")
    put("arc", "Nýtt_p6-7.tif Nýrra_p1")
    for arguments in ["Nýtt Saga", "Nýrra Saga_p8-9"] { _ = run_ok("rename arc {arguments}") }
    name = each("Laus", "Laus.tif", "Kver", "Kver_p1")
    expect run_command("find arc {name}").stderr.contains("that document has left the archive")
  })
}
