// Renames on a disk that refuses some names, as exFAT does those that have a question mark.
import codec
import random { Rng }
import system { OpenFile }
import unix { FileControl }
import server/scenarios { main_host, run_command, write_file }
import ../labels { file_name, parent }
import ../main
import ../helpers/actions { start_lumpy }
import ../helpers/scenes {
  catalog_bytes, expect_refused, files, put, read_tree, run_ok, scans_holding, start_archive,
}

// No file can be given a name that has `refused` in it.
type FussyDisk { refused: Text }

FussyDisk is FileControl {
  fn rename_new_in(
    self,
    from_folder: OpenFile,
    from: [u8],
    to_folder: OpenFile,
    to: [u8],
  ) -> FileControl.rename_new_in {
    if to.contains(@refused) { return :failed(:invalid) }
    FileControl.rename_new_in(from_folder, from, to_folder, to)
  }

  forward reopen,
    check_write_access_in,
    open_append,
    append,
    set_crash_log,
    set_crash_file,
    make_pipe_in,
    remove_in,
    remove_folder_in,
    swap_in,
    link_in,
    symlink_in,
    any_link_in,
    chmod_in,
    chown_in,
    set_times_in,
    flock,
    sync_filesystem,
    send_to_drive,
    set_attribute,
    clone_file
}

fn on_disk_that_refuses(refused: Str, scene: fn()) {
  scenarios.run(
    () => with FileControl = FussyDisk { refused } { main.main() },
    autostart: false,
    scene,
  )
}

test "a name that the disk refuses leaves the archive as it was, and in working order"
    with scenarios {
  (refused, name) = each(("?", "Ari?.tif"), ("?_p2", "Ari?_p2.tif"))
  on_disk_that_refuses(refused, () => {
    start_archive(4, "Ari.tif Ari_p2.tif Ari_p3.tif")
    expect_refused("Ari Ari?", name)
    put("in", "Bera.tif")
    for command in ["tidy arc", "add arc in", "rename arc Ari Ása", "list arc"] {
      _ = run_ok(command)
    }
  })
}

test "a disk that allows a question mark gets it" with scenarios {
  on_disk_that_refuses(":", () => {
    start_archive(4, "Ari.tif")
    _ = run_ok("rename arc Ari Ari?")
    expect files() == ["A – Ö/Ari?.tif"]
  })
}

// A rename or a merge in an archive with several levels. Its page 2 can't have its new name.
data Doomed { arguments: Text, refused_name: Text, pages: List<Text> }

const doomed_ending = "?_p2"

fn Doomed.draw(edit rng: Rng) -> Doomed {
  titles = start_lumpy(edit rng, 2 + rng.below(2), 2).titles.keys()
  (title, other) = ("{titles[rng.below(titles.size)]}a1a", titles[rng.below(titles.size)])
  new_title = if rng.below(2) == 0 { other } else { "{other}a2a" }
  pages = List.filled_by(3 + rng.below(3), page => "{title}_p{page}")

  // Some pages are filed, and the others are loose at the top.
  filed = rng.below(pages.size + 1)
  put("arc", pages[..filed].join(" "))
  _ = run_ok("tidy arc")
  put("arc", pages[filed..].join(" "))
  Doomed {
    arguments: "--merge {title} {new_title}?",
    refused_name: new_title + doomed_ending,
    pages,
  }
}

test "a refused rename changes nothing, whichever ranges it would have split or joined" (seed: Int)
    with scenarios {
  on_disk_that_refuses(doomed_ending, () => {
    var rng = random.new(seed)
    doomed = Doomed.draw(edit rng)

    // A join would set aside these second scans of their names.
    paths = files().filter(path => not doomed.pages.has(file_name(path)))
    for at in 1..paths.size {
      if rng.below(2) == 0
          and parent(paths[at]) != parent(paths[at - 1])
          and not doomed.refused_name.starts_with(file_name(paths[at])) {
        write_file("arc/{parent(paths[at - 1])}/{file_name(paths[at])}", "another")
      }
    }

    expect_refused(doomed.arguments, doomed.refused_name)
  })
}

test "whatever fails in a refused rename, its pages are found, and the next run undoes it" (
  seed: Int,
) with scenarios {
  on_disk_that_refuses(doomed_ending, () => {
    var rng = random.new(seed)
    doomed = Doomed.draw(edit rng)
    (tree, catalog) = (read_tree(), catalog_bytes())
    _ = simulate(() => run_command("rename arc {doomed.arguments}"))
    for page in doomed.pages {
      // The simulation may cut the power after any command, so look again before each one.
      folders = scans_holding(page).map(path => "{parent(path)}\n")
      result = run_command("find arc {page}")
      expect folders.has(result.stdout) and not result.stderr.contains("isn't there")
    }

    expect run_command("rename arc {doomed.arguments}").exit_code == 2
    expect read_tree() == tree and catalog_bytes() == catalog
  })
}

// An earlier build saved this after it had renamed Bera to Dóra. It had then made three folders for
// a rename of Ari to Æ?, and renamed one page, when the disk refused the other.
const stuck_catalog =
  "87f7215484d8a43eb6fecbeeeb04efa206610ab8156c2d8f30ea459090440f1e210b440d11210b4544c3b3726101"
    + "00ea01db0cf979412d430b211643c3863f0100ea020d63fba9b732f230c059826081ad17a2017cb46440412c412d"
    + "412e6240412d582e61c3a1626364c3b065c3a966676869c3ad6a6b6c6d6e6fc3b3707172737475c3ba76777879c3"
    + "bd7ac3bec3a6c3b602825b05b8156462c4d5d8514120e2809320c3812f4120e2809320c3814cc38620e2809320c3"
    + "962fc386464172695f703146c3863f5f7031c4d5d8514120e2809320c3812f4120e2809320c3814cc38620e28093"
    + "20c3962fc386464172695f703246c3863f5f703261c35382524220e2809320c3962fc39e20e2809320c3964cc386"
    + "20e2809320c3962fc3966144c396726e63c2eff1504220e2809320c3962f4220e28093205a504220e2809320c396"
    + "2f4120e28093205ac2eff1524220e2809320c3962fc39e20e2809320c3964b4220e2809320c3962fc39ec10b3e51"
    + "4120e2809320c3812f4120e2809320c38162c2eff1484220e2809320c396484120e2809320c39ec10b3e484120e2"
    + "809320c38181ad17a2017cb46340410d412c6240410d7e9bde79"

test "a tidy frees an archive that an earlier build left stuck" with scenarios {
  on_disk_that_refuses("?_p2", () => {
    write_file("arc/.shelves", codec.from_hex(stuck_catalog) else panic("it's hex"))
    put("arc/A – Á/A – Á", "Ari_p2")
    put("arc/B – Ö/B – Z", "Dóra")
    put("arc/B – Ö/Þ – Ö", "Þóra Örn")
    put("arc/Æ – Ö/Æ", "Æ?_p1")
    main_host().edit_disk(disk => { disk.folders["arc/Æ – Ö/Ö"] = true })
    result = run_command("tidy arc")
    expect result.exit_code == 0 and result.stdout == "Moved 0 scans and 0 folders.\n"
    expect result.stderr.lines() is [line] and line.contains("Æ?_p2")
    expect files().first_items(2) == ["A – Á/A – Á/Ari_p1", "A – Á/A – Á/Ari_p2"]
    expect read_tree().inside("").sorted() == ["A – Á", "B – Ö"]
    expect run_ok("find arc Ari") == "arc/A – Á/A – Á\n"
    expect run_command("find arc Bera").stderr == "shelves: Bera is now Dóra\n"
  })
}
