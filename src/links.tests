// Symbolic links in place of a map's files, as a tool that removes duplicates leaves them.
import file_details
import io
import system
import server/scenarios { CommandResult, main_host, read_file_bytes, run_command, write_file }
import ./main

fn output(arguments: Str) -> Text {
  result = run_command(arguments)
  expect result.stderr == "" and result.exit_code == 0
  result.stdout
}

// Does what `ln -sf` does.
fn link(target: Str, at: Str) {
  main_host().run_function(() => {
    io.remove(system.any_path(at))
    file_details.make_symlink(system.any_path(target), system.any_path(at))
  })
}

fn refusal(name: Str) -> CommandResult {
  message = "\"map/{name}\": it's a symbolic link, which isn't followed"
  CommandResult { exit_code: 3, stderr: "campaign: {message}\n" }
}

test "the ground behind a link isn't lost to a stroke, or to erasing its target and tidying"
    with scenarios {
  scenarios.run(main.main, autostart: false, () => {
    for command in ["new", "block . 0,0 1023,511"] { _ = output("map {command}") }
    saved = read_file_bytes("map/region.0.0.0") else panic("it was just painted")
    link("region.0.0.0", "map/region.1.0.0")
    for command in ["paint x 511,0 512,0", "block blank 0,0 511,511", "tidy"] {
      expect run_command("map {command}") == refusal("region.1.0.0")
    }

    expect read_file_bytes("map/region.0.0.0") == saved
    main_host().run_function(() => io.remove("map/region.1.0.0"))
    write_file("map/region.1.0.0", saved)
    expect output("map paint x 511,0 512,0") == "stroke 2: 2 patches in 2 regions\n"
    expect output("map show 510,0 513,0") == ".xx.\n"
  })
}

fn list(folder: Str) -> List<io.Entry> {
  main_host()
    .run_function(() => io.Folder.open_to_read(system.any_path(folder)).walk(enter: _ => true))
}

// The name, kind and bytes of all that's in a folder or below it.
fn contents_of(folder: Str) -> List<(Text, system.FileKind, List<u8>?)> {
  list(folder).map(entry => {
    saved = if entry.stat.kind is :file { read_file_bytes("{folder}/{entry.name}") } else { none }
    (entry.name, entry.stat.kind, saved)
  })
}

// Three regions, of which two have the same bytes. The map has waste, a leftover and an undone
// stroke, and copies of itself in map/backup and in twin.
fn with_copied_map(scene: fn()) {
  scenarios.run(main.main, autostart: false, () => {
    for command in ["new", "paint . -1,0", "paint , 0,0 1023,0", "paint x -1,0 -1,-1", "undo"] {
      _ = output("map {command}")
    }

    for (name, _, saved) in contents_of("map") {
      for folder in ["map/backup", "twin"] {
        write_file("{folder}/{name}", saved else panic("a map has only plain files"))
      }
    }

    scene()
  })
}

const live_files: List<Text> = ["catalog", "region.-1.0.0", "region.0.0.0", "region.1.0.0"]

// Where a link with this name might lead.
fn targets(name: Str) -> List<Text> {
  ["backup/{name}", "../twin/{name}", "region.0.0.0", "backup", "nothing"]
}

test "while any live file is a link, wherever it leads, every change is refused and writes nothing"
    with scenarios {
  name = live_files[each(0..4)]
  target = targets(name)[each(0..5)]
  with_copied_map(() => {
    link(target, "map/{name}")
    before = (contents_of("map"), contents_of("twin"))
    for command in [
      "paint x -1,0 512,0",
      "paint x 9999,9999",
      "paint blank 9999,9999",
      "block blank -512,0 1023,511",
      "room 0,0 4,2",
      "fill x 0,0",
      "fill x 9999,9999",
      "undo",
      "undo 9",
      "redo",
      "forget 1",
      "tidy",
      "tidy --regions 0",
      "play",
    ] {
      expect run_command("map {command}") == refusal(name)
      expect (contents_of("map"), contents_of("twin")) == before
    }

    for command in ["show -1,0 0,0", "show 512,0 512,0", "info", "history"] {
      result = run_command("map {command}")
      expect result == refusal(name) or result == run_command("twin {command}")
    }
  })
}

test "a leftover that's a link is never written through, and tidying removes it" with scenarios {
  with_copied_map(() => {
    backup = contents_of("map/backup")
    for name in ["region.-1.-1.0", "region.-1.0.1", "stroke.4"] {
      link("backup/catalog", "map/{name}")
    }

    expect run_command("map paint x -1,-1") == refusal("region.-1.-1.0")
    expect output("map paint x -1,0") == "stroke 4: 1 patch in 1 region\n"
    expect output("map tidy").starts_with("removed 2 leftover files\n")
    expect output("map paint x -1,-1") == "stroke 5: 1 patch in 1 region\n"
    expect contents_of("map/backup") == backup
  })
}

test "links to the folder itself, and among the owner's other files, stop nothing" with scenarios {
  with_copied_map(() => {
    link("map", "shortcut")
    link("backup/catalog", "map/notes")
    link("../catalog", "map/backup/catalog")
    for command in ["redo", "paint o 0,0", "undo", "forget 1", "tidy", "play", "info", "history"] {
      _ = output("shortcut {command}")
    }

    expect output("map show -1,0 0,0") == "x,\n"
  })
}
