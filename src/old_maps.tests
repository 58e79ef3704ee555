// Today's build on a map that an earlier one wrote. It has gaps, a tidied region, a leftover file,
// runs longer than a byte can count, and paint in two of the furthest corners.
import server/scenarios { run_command, write_file }
import ./main
import ./shell { output }

const files_of_2027_01 = embed "../test/maps/2027-01/"

const hall: List<Text> = [
  "############################################################|################",
  "#.........oo........!........oo.............................|~~~~~~~~~~~~~~~#",
  "#...........oo.............oo...............................|~~~~~~~~~~~~~~~#",
  "#.............ooo.......ooo.................................|~~~~~~~~~~~~~~~#",
  "#................oo...oo....................................|~~~~~~~~~~~~~~~+",
  "#..................ooo......................................|~~~~~~~~~~~~~~~#",
  "   #########################################################|################",
]

fn with_old_map(scene: fn()) {
  scenarios.run(main.main, autostart: false, () => {
    for (name, contents) in files_of_2027_01 { write_file("map/{name}", contents) }
    scene()
  })
}

fn expect_old_cells() {
  expect output("show -40,-3 36,3") == "{hall.join("\n")}\n"

  margin = "{" ".repeat(102)}\n"
  expect output("show 599,-701 700,-600") == margin + " {",".repeat(100)} \n".repeat(100) + margin

  (low, high) = (Int.min_value(), Int.max_value())
  expect output("show {high - 1},{low} {high},{low + 1}") == " A\n  \n"
  expect output("show {low},{high - 1} {low + 1},{high}") == "  \nZ \n"
  expect output("show 2000,2000 2000,2000") == " \n"
}

test "an old map prints as it did" with scenarios {
  with_old_map(() => {
    expect_old_cells()
    expect output("history") == "no history\n"
    expect output("info").lines() == [
      "12 strokes, 7 regions",
      "region 0,-1: 212 bytes, 120 wasted",
      "region 0,0: 216 bytes, 119 wasted",
      "region -1,0: 200 bytes, 97 wasted",
      "region -1,-1: 96 bytes, 0 wasted",
      "region 1,-2: 1235 bytes, 0 wasted",
      "region 18014398509481983,-18014398509481984: 34 bytes, 0 wasted",
      "region -18014398509481984,18014398509481983: 35 bytes, 0 wasted",
    ]
  })
}

test "an old map takes new strokes, and keeps its other cells" with scenarios {
  with_old_map(() => {
    expect output("paint x -1,-9 0,-9") == "stroke 13: 2 patches in 2 regions\n"
    expect output("paint y 2001,2000") == "stroke 14: 1 patch in 1 region\n"
    expect output("show -2,-9 1,-9") == " xx \n" and output("show 2000,2000 2001,2000") == " y\n"
    expect_old_cells()
  })
}

test "an old map's new strokes can be undone, and its old ones can't" with scenarios {
  with_old_map(() => {
    erased = output("block blank -9000,-9000 9000,9000")
    _ = output("tidy")
    expect run_command("map undo 2").exit_code == 1
    expect output("undo") == "undid {erased}"
    expect_old_cells()
  })
}

test "tidying an old map changes no cell" with scenarios {
  with_old_map(() => {
    expect output("tidy").lines() == [
      "removed 1 leftover file",
      "tidied region 0,-1, which wasted 120 bytes",
      "tidied region 0,0, which wasted 119 bytes",
      "tidied region -1,0, which wasted 97 bytes",
    ]
    expect_old_cells()
  })
}

const files_with_history = embed "../test/maps/2027-01-history/"

test "an old map's history can still be undone and redone" with scenarios {
  scenarios.run(main.main, autostart: false, () => {
    for (name, contents) in files_with_history { write_file("map/{name}", contents) }
    expect output("history").lines() == [
      "stroke 4: block at -2,0 -1,3 (undone)",
      "stroke 3: paint at 3,1 3,1 (undone)",
      "stroke 2: fill at -1,1 2,2",
      "stroke 1: room at -2,0 3,3",
    ]
    expect output("show -2,1 3,1") == "#~~~~#\n"
    for (command, row) in [("redo 2", "  ~~~+"), ("undo 3", "#....#"), ("undo", "      ")] {
      _ = output(command)
      expect output("show -2,1 3,1") == "{row}\n"
    }
  })
}
