// These tests run the real main on a simulated machine.
import server/scenarios {
  CommandResult, read_file_bytes, remove_file, run_command, start_command, write_file,
}

fn with_new_map(scene: fn()) {
  scenarios.run(main, autostart: false, () => {
    expect output("new") == ""
    scene()
  })
}

// Runs a command that has to succeed, and returns what it printed.
fn output(command: Str, input: Str = "") -> Text {
  result = run_command("map {command}", input: input)
  expect result.stderr == "" and result.exit_code == 0
  result.stdout
}

fn refusal(exit_code: Int, message: Str) -> CommandResult {
  CommandResult { exit_code, stderr: "campaign: {message}\n" }
}

test "each kind of stroke is saved, where four regions meet" with scenarios {
  with_new_map(() => {
    expect output("room 3,2 -3,-2") == "stroke 1: 4 patches in 4 regions\n"
    expect output("paint '#' 0,-2 0,0 3,0") == "stroke 2: 2 patches in 2 regions\n"
    expect output("fill '~' 1,-1") == "stroke 3: 1 patch in 1 region\n"
    expect output("block blank -3,2 -2,2") == "stroke 4: 1 patch in 1 region\n"
    expect output("paint - -3,0") == "stroke 5: 1 patch in 1 region\n"
    expect output("paint - -3,0") == "no change\n"
    expect output("room 4,0 6,2 --wall o --floor _") == "stroke 6: 1 patch in 1 region\n"
    expect output("show -3,-2 6,2").lines()
      == ["#######   ", "#..#~~#   ", "-..####ooo", "#.....#o_o", "  #####ooo"]
  })
}

test "tidy goes down the list that info prints" with scenarios {
  with_new_map(() => {
    for command in ["room -9,0 40,40", "paint x -5,5 5,5", "paint x 0,-1", "paint blank 0,-1"] {
      _ = output(command)
    }

    expect output("info").lines() == [
      "4 strokes, 2 regions",
      "region -1,0: 460 bytes, 203 wasted",
      "region 0,0: 407 bytes, 91 wasted",
    ]
    expect output("tidy --regions 1").lines()
      == ["removed 1 leftover file", "tidied region -1,0, which wasted 203 bytes"]
    expect output("tidy") == "tidied region 0,0, which wasted 91 bytes\n"
    expect output("tidy") == ""
  })
}

test "a refused command says why, and changes nothing" with scenarios {
  with_new_map(() => {
    _ = output("paint x 0,0")
    expect run_command("map fill o -5,5")
      == refusal(1, "-5,5 isn't enclosed, so the fill would never end")
    expect run_command("map new") == refusal(1, "a new map needs an empty folder")
    expect run_command("mop paint x 0,0")
      == refusal(1, "there's no map in that folder (`new` starts one)")
    for mistyped in ["paint xy 0,0", "paint é 0,0", "paint x", "fill x 0", "show 0,0", "dig"] {
      expect run_command("map {mistyped}").exit_code == 2
    }

    expect output("show -1,0 1,0") == " x \n"
    expect run_command("--help").stdout.contains("usage")
  })
}

test "a damaged or missing file is reported, and isn't printed or painted over" with scenarios {
  with_new_map(() => {
    _ = output("paint x -1,0 0,0")
    var region = read_file_bytes("map/region.0.0.0") else panic("it was just painted")
    region[0] ^= 1
    write_file("map/region.0.0.0", region)
    for command in ["show -1,0 0,0", "paint o -1,0 0,0", "fill o -1,0"] {
      expect run_command("map {command}") == refusal(3, `"map/region.0.0.0" is damaged`)
    }

    expect output("show -1,0 -1,0") == "x\n"

    remove_file("map/region.0.0.0")
    expect run_command("map show 0,0 0,0")
      == refusal(3, `"map/region.0.0.0": no such file or folder`)

    write_file("map/catalog", "")
    expect run_command("map paint o -1,0") == refusal(3, `"map/catalog" is damaged`)
  })
}

test "a reader that goes away ends the tool with 141" with scenarios {
  with_new_map(() => {
    process = start_command("map show 0,0 9,9")
    process.close_output()
    expect process.wait_for_exit(1m) == 141
  })
}
