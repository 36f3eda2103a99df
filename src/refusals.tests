// Renames on a disk that refuses some names, as exFAT does those that have a question mark.
import random { Rng }
import system { OpenFile }
import unix { FileControl }
import server/scenarios { read_file, read_file_bytes, run_command, write_file }
import ./actions { start_lumpy }
import ./labels { file_name, parent }
import ./main
import ./scenes { files, put, read_tree, run_ok, start_archive }

// No file can be given a name that has `refused` in it.
type FussyDisk { refused: Text }

FussyDisk is FileControl {
  fn rename_new_in(
    self,
    from_folder: OpenFile,
    from: [u8],
    to_folder: OpenFile,
    to: [u8],
  ) -> FileControl.rename_new_in {
    if to.contains(@refused) { return :failed(:invalid) }
    FileControl.rename_new_in(from_folder, from, to_folder, to)
  }

  forward reopen,
    check_write_access_in,
    open_append,
    append,
    set_crash_log,
    set_crash_file,
    make_pipe_in,
    remove_in,
    remove_folder_in,
    swap_in,
    link_in,
    symlink_in,
    any_link_in,
    chmod_in,
    chown_in,
    set_times_in,
    flock,
    sync_filesystem,
    send_to_drive,
    set_attribute,
    clone_file
}

fn on_disk_that_refuses(refused: Str, scene: fn()) {
  scenarios.run(
    () => with FileControl = FussyDisk { refused } { main.main() },
    autostart: false,
    scene,
  )
}

fn expect_refused(arguments: Str, name: Str) {
  (tree, catalog) = (read_tree(), read_file_bytes("arc/.shelves"))
  result = run_command("rename arc {arguments}")
  expect result.exit_code == 2 and result.stdout == ""
  expect read_tree() == tree and read_file_bytes("arc/.shelves") == catalog
  expect result.stderr.contains(name)
}

test "a name that the disk refuses leaves the archive as it was, and in working order"
    with scenarios {
  (refused, name) = each(("?", "Ari?.tif"), ("?_p2", "Ari?_p2.tif"))
  on_disk_that_refuses(refused, () => {
    start_archive(4, "Ari.tif Ari_p2.tif Ari_p3.tif")
    expect_refused("Ari Ari?", name)
    put("in", "Bera.tif")
    for command in ["tidy arc", "add arc in", "rename arc Ari Ása", "list arc"] {
      _ = run_ok(command)
    }
  })
}

test "a disk that allows a question mark gets it" with scenarios {
  on_disk_that_refuses(":", () => {
    start_archive(4, "Ari.tif")
    _ = run_ok("rename arc Ari Ari?")
    expect files() == ["A – Ö/Ari?.tif"]
  })
}

// A rename or a merge in an archive with several levels. Its page 2 can't have its new name.
data Doomed { arguments: Text, refused_name: Text, pages: List<Text> }

const doomed_ending = "?_p2"

fn Doomed.draw(edit rng: Rng) -> Doomed {
  titles = start_lumpy(edit rng, 2 + rng.below(2), 2).titles.keys()
  (title, other) = ("{titles[rng.below(titles.size)]}a1a", titles[rng.below(titles.size)])
  new_title = if rng.below(2) == 0 { other } else { "{other}a2a" }
  pages = List.filled_by(3 + rng.below(3), page => "{title}_p{page}")

  // Some pages are filed, and the others are loose at the top.
  filed = rng.below(pages.size + 1)
  put("arc", pages[..filed].join(" "))
  _ = run_ok("tidy arc")
  put("arc", pages[filed..].join(" "))
  Doomed {
    arguments: "--merge {title} {new_title}?",
    refused_name: new_title + doomed_ending,
    pages,
  }
}

test "a refused rename changes nothing, whichever ranges it would have split or joined" (seed: Int)
    with scenarios {
  on_disk_that_refuses(doomed_ending, () => {
    var rng = random.new(seed)
    doomed = Doomed.draw(edit rng)

    // A join would set aside these second scans of their names.
    paths = files().filter(path => not doomed.pages.has(file_name(path)))
    for at in 1..paths.size {
      if rng.below(2) == 0
          and parent(paths[at]) != parent(paths[at - 1])
          and not doomed.refused_name.starts_with(file_name(paths[at])) {
        write_file("arc/{parent(paths[at - 1])}/{file_name(paths[at])}", "another")
      }
    }

    expect_refused(doomed.arguments, doomed.refused_name)
  })
}

test "whatever fails in a refused rename, its pages are found, and the next run undoes it" (
  seed: Int,
) with scenarios {
  on_disk_that_refuses(doomed_ending, () => {
    var rng = random.new(seed)
    doomed = Doomed.draw(edit rng)
    (tree, catalog) = (read_tree(), read_file_bytes("arc/.shelves"))
    _ = simulate(() => run_command("rename arc {doomed.arguments}"))
    for page in doomed.pages {
      // The simulation may cut the power after any command, so look again before each one.
      folders = files()
        .filter(path => read_file("arc/{path}") == page)
        .map(path => "{parent("arc/{path}")}\n")
      result = run_command("find arc {page}")
      expect folders.has(result.stdout) and not result.stderr.contains("isn't there")
    }

    expect run_command("rename arc {doomed.arguments}").exit_code == 2
    expect read_tree() == tree and read_file_bytes("arc/.shelves") == catalog
  })
}
