// These tests run the real main on a simulated machine.
import server/scenarios { run_command }
import ./shell { failure, files_in, output, with_new_map }

const opening = "room 0,0 4,2\npaint + 4,1\nfill ~ 1,1\npaint @ 2,1\n"

fn with_four_strokes(scene: fn()) {
  with_new_map(() => {
    _ = output("play", input: opening)
    scene()
  })
}

fn expect_refusal(command: Str, message: Str) {
  before = files_in("map")
  expect run_command("map {command}") == failure(1, message)
  expect files_in("map") == before
}

test "forgotten strokes are out of undo's reach, and the game goes on" with scenarios {
  with_new_map(() => {
    expect output("play", input: "{opening}forget 2\nhistory\nshow 0,0 4,2\n").lines() == [
      "stroke 1: 1 patch in 1 region",
      "stroke 2: 1 patch in 1 region",
      "stroke 3: 1 patch in 1 region",
      "stroke 4: 1 patch in 1 region",
      "forgot stroke 1: room at 0,0 4,2",
      "forgot stroke 2: paint at 4,1 4,1",
      "stroke 4: paint at 2,1 2,1",
      "stroke 3: fill at 1,1 3,1",
      "#####",
      "#~@~+",
      "#####",
    ]
    expect_refusal("undo 3", "can't undo that many strokes: 2 can be undone")
    expect_refusal("forget 3", "can't forget that many strokes: 2 can be forgotten")

    script = "undo 2\nshow 0,0 4,2\nredo 2\nforget 2\nhistory\nshow 0,0 4,2\n"
    expect output("play", input: script).lines() == [
      "undid stroke 4: 1 patch in 1 region",
      "undid stroke 3: 1 patch in 1 region",
      "#####",
      "#...+",
      "#####",
      "redid stroke 3: 1 patch in 1 region",
      "redid stroke 4: 1 patch in 1 region",
      "forgot stroke 3: fill at 1,1 3,1",
      "forgot stroke 4: paint at 2,1 2,1",
      "no history",
      "#####",
      "#~@~+",
      "#####",
    ]
    expect output("info").starts_with("4 strokes, 1 region\n")

    last_script = "block # 1,1 3,1\nhistory\nundo\nshow 0,0 4,2\nredo\nforget 1\nforget 1\n"
    result = run_command("map play", input: last_script)
    expect result.stdout.lines() == [
      "stroke 5: 1 patch in 1 region",
      "stroke 5: block at 1,1 3,1",
      "undid stroke 5: 1 patch in 1 region",
      "#####",
      "#~@~+",
      "#####",
      "redid stroke 5: 1 patch in 1 region",
      "forgot stroke 5: block at 1,1 3,1",
    ]
    expect result.exit_code == 1
    expect result.stderr == "campaign: line 7: can't forget that many strokes: 0 can be forgotten\n"
  })
}

test "forget needs a count, which is any whole number from 1" with scenarios {
  with_four_strokes(() => {
    for typo in ["", "0", "00", "-1", "+1", "1.5", "x", "''", "1 1"] {
      expect run_command("map forget {typo}").exit_code == 2
      expect run_command("map play", input: "forget {typo}").exit_code == 2
    }

    for count in ["5", "101", "99999999999999999999"] {
      expect_refusal("forget {count}", "can't forget that many strokes: 4 can be forgotten")
    }

    expect output("forget 01") == "forgot stroke 1: room at 0,0 4,2\n"
    expect run_command("--help").stdout.contains("forget N ")
  })
}

test "forgetting never leaves a stroke to be redone without the one before it" with scenarios {
  with_four_strokes(() => {
    _ = output("undo 3")
    for count in [2, 3] {
      expect_refusal(
        "forget {count}",
        "can't forget just some of the undone strokes: 1 can be forgotten, or all 4",
      )
    }

    expect output("forget 1") == "forgot stroke 1: room at 0,0 4,2\n"
    expect output("redo") == "redid stroke 2: 1 patch in 1 region\n"
    expect output("forget 3").lines() == [
      "forgot stroke 2: paint at 4,1 4,1",
      "forgot stroke 3: fill at 1,1 3,1 (undone)",
      "forgot stroke 4: paint at 2,1 2,1 (undone)",
    ]
    expect_refusal("redo", "can't redo that many strokes: 0 can be redone")
    expect output("show 0,1 4,1") == "#...+\n"
    expect output("paint x 0,0") == "stroke 5: 1 patch in 1 region\n"
  })
}

test "the oldest stroke can't be forgotten alone if all of them are undone" with scenarios {
  with_new_map(() => {
    for command in ["room 0,0 4,2", "undo"] { _ = output(command) }
    session = run_command("map play", input: "paint a 1,1\npaint b 2,1\nundo 2\nforget 1\n")
    expect session.exit_code == 1 and session.stderr.contains("can't forget just some")
    expect session.stdout.lines().map(line => line.trim_suffix(": 1 patch in 1 region"))
      == ["stroke 2", "stroke 3", "undid stroke 3", "undid stroke 2"]
  })
}

test "the next tidying removes the files of just the forgotten strokes" with scenarios {
  tidying = each("tidy", "tidy --regions 0", "play")
  with_four_strokes(() => {
    _ = output("forget 2")
    _ = output(tidying)
    names = files_in("map").map(file => file.name)
    expect names.filter(name => name.starts_with("stroke.")) == ["stroke.3", "stroke.4"]
    _ = output("undo 2")
    expect output("show 0,1 4,1") == "#...+\n"
  })
}
