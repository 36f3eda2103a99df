// Renames on a disk that refuses some names, as exFAT does those that have a question mark.
import system { OpenFile }
import unix { FileControl }
import server/scenarios { read_file_bytes, run_command }
import ./main
import ./scenes { files, put, read_tree, run_ok, start_archive }

// No file can be given a name that has `refused` in it.
type FussyDisk { refused: Text }

FussyDisk is FileControl {
  fn rename_new_in(
    self,
    from_folder: OpenFile,
    from: [u8],
    to_folder: OpenFile,
    to: [u8],
  ) -> FileControl.rename_new_in {
    if to.contains(@refused) { return :failed(:invalid) }
    FileControl.rename_new_in(from_folder, from, to_folder, to)
  }

  forward reopen,
    check_write_access_in,
    open_append,
    append,
    set_crash_log,
    set_crash_file,
    make_pipe_in,
    remove_in,
    remove_folder_in,
    swap_in,
    link_in,
    symlink_in,
    any_link_in,
    chmod_in,
    chown_in,
    set_times_in,
    flock,
    sync_filesystem,
    send_to_drive,
    set_attribute,
    clone_file
}

fn on_disk_that_refuses(refused: Str, scene: fn()) {
  scenarios.run(
    () => with FileControl = FussyDisk { refused } { main.main() },
    autostart: false,
    scene,
  )
}

fn expect_refused(arguments: Str, name: Str) {
  (tree, catalog) = (read_tree(), read_file_bytes("arc/.shelves"))
  result = run_command("rename arc {arguments}")
  expect result.exit_code == 2 and result.stdout == ""
  expect read_tree() == tree and read_file_bytes("arc/.shelves") == catalog
  expect result.stderr.contains(name)
}

test "a name that the disk refuses leaves the archive as it was, and in working order"
    with scenarios {
  (refused, name) = each(("?", "Ari?.tif"), ("?_p2", "Ari?_p2.tif"))
  on_disk_that_refuses(refused, () => {
    start_archive(4, "Ari.tif Ari_p2.tif Ari_p3.tif")
    expect_refused("Ari Ari?", name)
    put("in", "Bera.tif")
    for command in ["tidy arc", "add arc in", "rename arc Ari Ása", "list arc"] {
      _ = run_ok(command)
    }
  })
}

test "a disk that allows a question mark gets it" with scenarios {
  on_disk_that_refuses(":", () => {
    start_archive(4, "Ari.tif")
    _ = run_ok("rename arc Ari Ari?")
    expect files() == ["A – Ö/Ari?.tif"]
  })
}
