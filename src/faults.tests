// Kills, power cuts, failing disks and races, for the real main on a simulated machine.
import tasks
import server/scenarios {
  check_all_or_nothing, check_concurrent, main_host, power_loss, run_command,
}
import ./main
import ./shell { link_backup, output, with_new_map }

const show = "map show -6,-4 6,4"
const history = "map history"

// A map whose four regions have live patches and gaps between them.
fn with_used_map(scene: fn()) {
  with_new_map(() => {
    for command in ["room -5,-3 5,3", "fill , 0,0"] { _ = output(command) }
    scene()
  })
}

test "whatever fails, a stroke is in all of its regions or in none" with scenarios {
  stroke = each("fill '~' 0,0", "block blank -5,-3 0,3")  // The second erases two whole regions.
  with_used_map(() => check_all_or_nothing("map {stroke}", reads: [show, history]))
}

test "whatever fails, a stroke that starts a new region lands whole" with scenarios {
  with_used_map(() => check_all_or_nothing("map paint = -1,0 512,0", reads: [
    "map show -1,0 512,0",
  ]))
}

const show_backup = "backup show -6,-4 6,4"

test "whatever fails, a stroke over linked regions lands whole, and not in the backup"
    with scenarios {
  with_used_map(() => {
    link_backup()
    check_all_or_nothing("map paint x -1,0 0,0", reads: [show, show_backup])
  })
}

test "a map and its linked backup can be changed at once" with scenarios {
  other = each("backup paint o 0,0", "backup tidy")
  with_used_map(() => {
    link_backup()
    check_concurrent("map paint x -1,0 0,0", other, reads: [show, show_backup])
  })
}

test "a stroke that exits with 3 has changed nothing, unless it says that it may have landed"
    with scenarios {
  last_call = 80
  calls = each(0..=last_call)
  with_used_map(() => {
    main_host().edit_disk(disk => { disk.failing_calls = [calls] })
    result = run_command("map paint x -1,0 0,0")
    has_met_fault = main_host().edit_disk(disk => replace(edit disk.failing_calls, []).is_empty())
    if calls == last_call { expect not has_met_fault }  // So every call has had its turn to fail.

    cells = run_command("map show -1,0 0,0").stdout
    has_landed = run_command("map info").stdout.starts_with("3 strokes")
    expect cells == if has_landed { "xx\n" } else { ",,\n" }
    expect run_command(history).stdout.starts_with("stroke 3") == has_landed
    if result.exit_code == 0 {
      expect has_landed
    } else {
      expect result.exit_code == 3 and result.stdout == ""
      expect not has_landed or result.stderr.contains("may or may not have landed")
    }
  })
}

test "whatever fails, tidying changes no cell" with scenarios {
  with_used_map(() => check_all_or_nothing("map tidy", reads: [show, history]))
}

test "whatever fails, a new map is made or can be made again" with scenarios {
  scenarios.run(main.main, autostart: false, () => check_all_or_nothing("map new", reads: [show]))
}

test "of two runs that start the same map at once, one is refused" with scenarios {
  scenarios.run(main.main, autostart: false, () => {
    check_concurrent("map new", "map new", reads: [show])
  })
}

test "two commands at once act as if one ran after the other" with scenarios {
  set_time_limit(120s)
  commands = ["map paint x -1,0 1,0", "map fill o 0,0", "map tidy", show]
  (first, second) = (commands[each(0..4)], commands[each(0..4)])
  with_used_map(() => check_concurrent(first, second, reads: [show]))
}

test "several players paint one patch at once, and no stroke is lost" with scenarios {
  with_used_map(() => {
    replies =
      simulate(only: [], () => tasks.map_index(3, x => run_command("map paint {x} {x},0").stdout))
    expect replies.sorted() == [3, 4, 5].map(n => "stroke {n}: 1 patch in 1 region\n")
    expect run_command("map show 0,0 2,0").stdout == "012\n"
  })
}

// Each stroke of this paints the same two cells, which are in two regions, with its own number.
const session = "paint 1 -1,0 0,0\npaint 2 -1,0 0,0\ntidy\npaint 3 -1,0 0,0\n"
const after_strokes = [",,\n", "11\n", "22\n", "33\n"]

test "whatever fails, a session keeps each stroke that it reported, and at most one more"
    with scenarios {
  with_used_map(() => {
    reported = simulate(() => run_command("map play", input: session)).stdout.count("stroke ")
    power_loss()
    expect after_strokes[reported..].first_items(2).has(run_command("map show -1,0 0,0").stdout)
  })
}

test "whatever fails, an undo or redo lands for all of its strokes and regions, or for none"
    with scenarios {
  word = each("undo", "redo")
  with_used_map(() => {
    _ = output("block blank -5,-3 0,3")  // This erases two whole regions.
    if word == "redo" { _ = output("undo 2") }
    check_all_or_nothing("map {word} 2", reads: [show, history])
  })
}

test "whatever fails, an undo over linked regions lands whole, and not in the backup"
    with scenarios {
  with_used_map(() => {
    _ = output("paint x -1,0 0,0")
    link_backup()
    check_all_or_nothing("map undo 2", reads: [show, history, show_backup, "backup history"])
  })
}

test "an undo and another command at once act as if one ran after the other" with scenarios {
  set_time_limit(120s)
  other = each("map undo", "map redo", "map paint x -1,0 1,0", "map tidy", history, show)
  with_used_map(() => check_concurrent("map undo", other, reads: [show, history]))
}

test "several players undo at once, and each takes back a different stroke" with scenarios {
  with_used_map(() => {
    replies = simulate(only: [], () => tasks.map_index(3, _ => run_command("map undo").stdout))
    expect replies.sorted() == [""] + [1, 2].map(n => "undid stroke {n}: 4 patches in 4 regions\n")
    expect output("show -1,0 0,0") == "  \n"
  })
}

const wavering = "undo\npaint 3 -1,0 0,0\ntidy\nundo\nredo\n"

// After each line of that which prints a stroke, the tile on the two cells with each kept stroke
// standing in turn, and how many do stand.
const after_wavering: List<(Text, Int)> = [
  (" .,", 2),
  (" .,", 1),
  (" .3", 2),
  (" .3", 1),
  (" .3", 2),
]

test "whatever fails, a session keeps what it reported, and its history agrees with its cells"
    with scenarios {
  with_used_map(() => {
    reported = simulate(() => run_command("map play", input: wavering)).stdout.count("stroke ")
    power_loss()
    standing = 2 - output("history").count("(undone)")
    cells = output("show -1,0 0,0")

    // Go through the whole history, after tidying has taken what it will.
    _ = output("tidy")
    if standing > 0 { _ = output("undo {standing}") }
    var tiles = ""
    for step in 0..=2 {
      if step > 0 { _ = output("redo") }
      shown = output("show -1,0 0,0")
      expect shown[0] == shown[1] and (step != standing or shown == cells)
      tiles.add(shown[..1])
    }

    expect after_wavering[reported..].first_items(2).has((tiles, standing))
  })
}

test "whatever fails, all of the strokes are forgotten or none, and not in the backup"
    with scenarios {
  with_used_map(() => {
    _ = output("paint x -1,0 0,0")
    link_backup()
    check_all_or_nothing("map forget 2", reads: [show, history, show_backup, "backup history"])
  })
}

test "forgetting and another command at once act as if one ran after the other" with scenarios {
  set_time_limit(120s)
  other = each("map forget 1", "map undo 2", "map paint x -1,0 1,0", "map tidy", history)
  with_used_map(() => check_concurrent("map forget 1", other, reads: [show, history]))
}

test "whatever fails, a stroke that was reported as forgotten stays so, and the rest can be undone"
    with scenarios {
  script = "forget 1\ntidy\nforget 1\n"
  with_used_map(() => {
    cells = output("show -6,-4 6,4")
    reported = simulate(() => run_command("map play", input: script)).stdout.count("forgot ")
    power_loss()
    kept = output("history").count("stroke ")
    expect reported <= 2 - kept <= reported + 1
    expect output("show -6,-4 6,4") == cells

    if kept > 0 { _ = output("undo {kept}") }
    expect output("show -1,0 0,0") == [",,\n", "..\n", "  \n"][kept]
  })
}
