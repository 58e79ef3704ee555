// These tests run the real main on a simulated machine.
import server/scenarios { run_command, write_file }
import ./shell { failure, output, with_new_map }

// Each step is a line to type, and the lines that it prints. The last may fail with `error`.
fn expect_session(steps: [(Text, List<Text>)], exit_code: Int = 0, error: Str = "") {
  result = run_command("map play", input: steps.map(step => step.0).join("\n"))
  expect result.stdout == steps.flat_map(step => step.1.map(line => "{line}\n")).join("")
  expect result.exit_code == exit_code
  expect result.stderr == if exit_code == 0 { "" } else { "campaign: line {steps.size}: {error}\n" }
}

test "strokes are undone and redone across sessions, until ground is given up" with scenarios {
  with_new_map(() => {
    expect_session([
      ("history", ["no history"]),
      ("room -2,0 3,3", ["stroke 1: 2 patches in 2 regions"]),
      ("fill ~ 0,1", ["stroke 2: 2 patches in 2 regions"]),
      ("block # 2,0 3,3", ["stroke 3: 1 patch in 1 region"]),
      ("undo", ["undid stroke 3: 1 patch in 1 region"]),
      ("undo", ["undid stroke 2: 2 patches in 2 regions"]),
      (
        "history",
        [
          "stroke 3: block at 2,1 2,2 (undone)",
          "stroke 2: fill at -1,1 2,2 (undone)",
          "stroke 1: room at -2,0 3,3",
        ],
      ),
      ("show -2,0 3,3", ["######", "#....#", "#....#", "######"]),
    ])

    expect_session(
      [
        ("paint . 0,1", ["no change"]),
        ("redo", ["redid stroke 2: 2 patches in 2 regions"]),
        (
          "history",
          [
            "stroke 3: block at 2,1 2,2 (undone)",
            "stroke 2: fill at -1,1 2,2",
            "stroke 1: room at -2,0 3,3",
          ],
        ),
        ("paint + 3,1", ["stroke 4: 1 patch in 1 region"]),
        (
          "history",
          [
            "stroke 4: paint at 3,1 3,1",
            "stroke 2: fill at -1,1 2,2",
            "stroke 1: room at -2,0 3,3",
          ],
        ),
        ("show -2,0 3,3", ["######", "#~~~~+", "#~~~~#", "######"]),
        ("redo", []),
      ],
      1,
      "can't redo that many strokes: 0 can be redone",
    )

    expect run_command("map undo 4") == failure(1, "can't undo that many strokes: 3 can be undone")

    expect_session(
      [
        (
          "undo 3",
          [
            "undid stroke 4: 1 patch in 1 region",
            "undid stroke 2: 2 patches in 2 regions",
            "undid stroke 1: 2 patches in 2 regions",
          ],
        ),
        ("show -2,0 3,1", ["      ", "      "]),
        (
          "redo 2",
          ["redid stroke 1: 2 patches in 2 regions", "redid stroke 2: 2 patches in 2 regions"],
        ),
        ("block blank -9000000,-9000000 9000000,9000000", ["stroke 5: 2 patches in 2 regions"]),
        (
          "history",
          [
            "stroke 5: block at -2,0 3,3",
            "stroke 2: fill at -1,1 2,2",
            "stroke 1: room at -2,0 3,3",
          ],
        ),
        ("undo", ["undid stroke 5: 2 patches in 2 regions"]),
        ("show -2,0 3,3", ["######", "#~~~~#", "#~~~~#", "######"]),
        ("paint o 511,0 512,0", ["stroke 6: 2 patches in 2 regions"]),
        ("undo 0", []),
      ],
      2,
      "N must be a whole number of 1 or more",
    )

    write_file("map/region.1.0.0", "junk")
    expect run_command("map undo")
      == failure(3, `"map/region.1.0.0" is damaged; the lost ground is 512,0 1023,511`)

    expect_session(
      [
        (
          "block blank 512,0 1023,511",
          ["stroke 7: 256 patches in 1 region", "gave up lost ground, and emptied the history"],
        ),
        ("history", ["no history"]),
        ("show 510,0 512,0", [" o "]),
        ("undo", []),
      ],
      1,
      "can't undo that many strokes: 0 can be undone",
    )
  })
}

test "the latest 100 strokes can be undone, and no more" with scenarios {
  counts = "1 patch in 1 region"
  with_new_map(() => {
    var steps = List<(Text, List<Text>)>()
    for n in 0..101 {
      steps.push(("paint {n % 10} {n % 4},5", ["stroke {n + 1}: {counts}"]))
    }

    steps.extend([
      ("undo 100", List.filled_by(100, n => "undid stroke {101 - n}: {counts}")),
      ("show 0,5 3,5", ["0   "]),
      ("redo 2", ["redid stroke 2: {counts}", "redid stroke 3: {counts}"]),
      ("show 0,5 3,5", ["012 "]),
      ("undo 3", []),
    ])
    expect_session(steps, 1, "can't undo that many strokes: 2 can be undone")
    expect output("info").starts_with("101 strokes, 1 region\n")
  })
}

test "a count is any whole number from 1, however long" with scenarios {
  with_new_map(() => {
    _ = output("paint x 0,0")
    for word in ["undo", "redo"] {
      for typo in ["0", "00", "-1", "1.5", "1e1", "x", "''", "1 1", "-99999999999999999999"] {
        expect run_command("map {word} {typo}").exit_code == 2
      }

      for count in ["2", "101", "99999999999999999999"] {
        expect run_command("map {word} {count}")
          == failure(1, "can't {word} that many strokes: 1 can be {word}ne")
      }

      expect output("{word} 01").ends_with("did stroke 1: 1 patch in 1 region\n")
    }
  })
}
