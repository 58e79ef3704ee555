// A backup that's put in the map's place, as `mv map old; mv backup map` does, at any moment.
import io
import sim
import server/scenarios { becomes_true, main_host, run_command, start_command }
import ./shell { copy_map, files_in, output, with_new_map }

// The map has moved on since the backup. It has waste, a leftover and an undone stroke.
fn with_backup(scene: fn()) {
  with_new_map(() => {
    _ = output("paint a -1,0 0,0")
    copy_map("map", "backup")
    for command in ["paint b 0,0", "paint blank -1,0", "paint c 1,0", "undo"] {
      _ = output(command)
    }

    scene()
  })
}

fn restore() {
  main_host().run_function(() => {
    io.rename("map", "old", durable: false)
    io.rename("backup", "map", durable: false)
  })
}

test "whenever a backup is restored, a command acts on one whole map and leaves the other alone"
    with scenarios {
  command = each(
    "paint x -1,0 0,0",
    "fill x 0,0",
    "block blank -9,-9 9,9",
    "undo",
    "redo",
    "forget 1",
    "tidy",
    "show -1,0 1,0",
    "info",
    "history",
  )
  last_operation = 70
  operation = each(1..=last_operation)
  with_backup(() => {
    // The command gets its map by its first file operation. A twin of that map shows what it does.
    began_on: Path = if operation == 1 { "map" } else { "old" }
    other: Path = if operation == 1 { "old" } else { "map" }
    untouched = files_in(if operation == 1 { "map" } else { "backup" })
    copy_map(if operation == 1 { "backup" } else { "map" }, "twin")

    expected = run_command("twin {command}")
    (result, restored) =
      sim.pause_at_file_operation(operation, 1m, () => run_command("map {command}"), _ => restore())
    if operation == last_operation { expect restored is none }  // So none was left out.
    if restored is none { restore() }

    expect files_in(other) == untouched
    expect result == expected and files_in(began_on) == files_in("twin")
  })
}

test "a session's next command uses the restored map" with scenarios {
  with_backup(() => {
    session = start_command("map play")
    session.type_text("paint x 2,0\n")
    expect becomes_true(1m, () => session.stdout().contains("stroke 5"))
    restore()
    before = files_in("old")

    session.type_text("paint y 1,0\n")
    session.close_input()
    expect session.wait_for_exit(1m) == 0
    expect output("show -1,0 2,0") == "aay \n" and files_in("old") == before
  })
}

test "a session exits with 3 if it finds the map gone, halfway through a restore" with scenarios {
  rest = each("paint y 1,0\n", "")  // Without a line, it's the tidying that finds no map.
  with_backup(() => {
    session = start_command("map play")
    session.type_text("paint x 2,0\n")
    expect becomes_true(1m, () => session.stdout().contains("stroke 5"))
    main_host().run_function(() => io.rename("map", "old"))

    session.type_text(rest)
    session.close_input()
    expect session.wait_for_exit(1m) == 3 and session.stderr().contains("there's no map")
  })
}
