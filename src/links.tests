// Symbolic links in place of a map's files, as a tool that removes duplicates leaves them.
import file_details
import io
import system
import server/scenarios { CommandResult, main_host, read_file_bytes, run_command, write_file }
import ./shell { bytes_of, copy_map, failure, files_in, output, with_new_map }

// Does what `ln -sf` does.
fn link(target: Str, at: Str) {
  main_host().run_function(() => {
    io.remove(system.any_path(at))
    file_details.make_symlink(system.any_path(target), system.any_path(at))
  })
}

fn stopped_by_link(name: Str) -> CommandResult {
  failure(3, "\"map/{name}\": it's a symbolic link, which isn't followed")
}

test "the ground behind a link isn't lost to a stroke, or to erasing its target and tidying"
    with scenarios {
  with_new_map(() => {
    _ = output("block . 0,0 1023,511")
    saved = bytes_of("map/region.0.0.0")
    link("region.0.0.0", "map/region.1.0.0")
    for command in ["paint x 511,0 512,0", "block blank 0,0 511,511", "tidy"] {
      expect run_command("map {command}") == stopped_by_link("region.1.0.0")
    }

    expect read_file_bytes("map/region.0.0.0") == saved
    main_host().run_function(() => io.remove("map/region.1.0.0"))
    write_file("map/region.1.0.0", saved)
    expect output("paint x 511,0 512,0") == "stroke 2: 2 patches in 2 regions\n"
    expect output("show 510,0 513,0") == ".xx.\n"
  })
}

// Three regions, of which two have the same bytes. The map has waste, a leftover and an undone
// stroke, and copies of itself in map/backup and in twin.
fn with_copied_map(scene: fn()) {
  with_new_map(() => {
    for command in ["paint . -1,0", "paint , 0,0 1023,0", "paint x -1,0 -1,-1", "undo"] {
      _ = output(command)
    }

    copy_map("map", "twin")
    copy_map("twin", "map/backup")
    scene()
  })
}

const live_files: List<Text> = ["catalog", "region.-1.0.0", "region.0.0.0", "region.1.0.0"]

// Where a link with this name might lead.
fn targets(name: Str) -> List<Text> {
  ["backup/{name}", "../twin/{name}", "region.0.0.0", "backup", "nothing"]
}

test "while any live file is a link, wherever it leads, every change is refused and writes nothing"
    with scenarios {
  name = live_files[each(0..4)]
  target = targets(name)[each(0..5)]
  with_copied_map(() => {
    link(target, "map/{name}")
    before = (files_in("map"), files_in("twin"))
    for command in [
      "paint x -1,0 512,0",
      "paint x 9999,9999",
      "paint blank 9999,9999",
      "block blank -512,0 1023,511",
      "room 0,0 4,2",
      "fill x 0,0",
      "fill x 9999,9999",
      "undo",
      "undo 9",
      "redo",
      "forget 1",
      "tidy",
      "tidy --regions 0",
      "play",
    ] {
      expect run_command("map {command}") == stopped_by_link(name)
      expect (files_in("map"), files_in("twin")) == before
    }

    for command in ["show -1,0 0,0", "show 512,0 512,0", "info", "history"] {
      result = run_command("map {command}")
      expect result == stopped_by_link(name) or result == run_command("twin {command}")
    }
  })
}

test "a leftover that's a link is never written through, and tidying removes it" with scenarios {
  with_copied_map(() => {
    backup = files_in("map/backup")
    for name in ["region.-1.-1.0", "region.-1.0.1", "stroke.4"] {
      link("backup/catalog", "map/{name}")
    }

    expect run_command("map paint x -1,-1") == stopped_by_link("region.-1.-1.0")
    expect output("paint x -1,0") == "stroke 4: 1 patch in 1 region\n"
    expect output("tidy").starts_with("removed 2 leftover files\n")
    expect output("paint x -1,-1") == "stroke 5: 1 patch in 1 region\n"
    expect files_in("map/backup") == backup
  })
}

test "links to the folder itself, and among the owner's other files, stop nothing" with scenarios {
  with_copied_map(() => {
    link("map", "shortcut")
    link("backup/catalog", "map/notes")
    link("../catalog", "map/backup/catalog")
    for command in ["redo", "paint o 0,0", "undo", "forget 1", "tidy", "play", "info", "history"] {
      _ = output(command, map: "shortcut")
    }

    expect output("show -1,0 0,0") == "x,\n"
  })
}
