// These tests run the real main on a simulated machine.
import server/scenarios { becomes_true, run_command, start_command, write_file }
import ./shell { bytes_of, failure, output, with_new_map }

test "each kind of stroke is saved, where four regions meet" with scenarios {
  with_new_map(() => {
    expect output("room 3,2 -3,-2") == "stroke 1: 4 patches in 4 regions\n"
    expect output("paint '#' 0,-2 0,0 3,0") == "stroke 2: 2 patches in 2 regions\n"
    expect output("fill '~' 1,-1") == "stroke 3: 1 patch in 1 region\n"
    expect output("block blank -3,2 -2,2") == "stroke 4: 1 patch in 1 region\n"
    expect output("paint - -3,0") == "stroke 5: 1 patch in 1 region\n"
    expect output("paint - -3,0") == "no change\n"
    expect output("room 4,0 6,2 --wall o --floor _") == "stroke 6: 1 patch in 1 region\n"
    expect output("show -3,-2 6,2").lines()
      == ["#######   ", "#..#~~#   ", "-..####ooo", "#.....#o_o", "  #####ooo"]
    expect output("history").lines() == [
      "stroke 6: room at 4,0 6,2",
      "stroke 5: paint at -3,0 -3,0",
      "stroke 4: block at -3,2 -2,2",
      "stroke 3: fill at 1,-1 2,-1",
      "stroke 2: paint at 0,-1 2,0",
      "stroke 1: room at -3,-2 3,2",
    ]
  })
}

test "every command takes any spelling of the map's folder" with scenarios {
  folder = each("map/.", "map/", "map/./", "./map/.", "map//")
  scenarios.run(main, autostart: false, () => {
    for command in ["new", "paint x 0,0", "paint o 0,0", "info", "tidy", "play", "show 0,0 0,0"] {
      _ = output(command, map: folder)
    }

    expect output("show 0,0 0,0") == "o\n"
  })
}

test "one large block erases a small map" with scenarios {
  with_new_map(() => {
    _ = output("room 0,0 9,9")
    expect output("block blank -1000000,-1000000 1000000,1000000")
      == "stroke 2: 1 patch in 1 region\n"
    expect output("info") == "2 strokes, 0 regions\n"
  })
}

test "tidy goes down the list that info prints" with scenarios {
  with_new_map(() => {
    for command in ["room -9,0 40,40", "paint x -5,5 5,5", "paint x 0,-1", "paint blank 0,-1"] {
      _ = output(command)
    }

    expect output("info").lines() == [
      "4 strokes, 2 regions",
      "region -1,0: 460 bytes, 203 wasted",
      "region 0,0: 407 bytes, 91 wasted",
    ]
    expect output("tidy --regions 1").lines()
      == ["removed 1 leftover file", "tidied region -1,0, which wasted 203 bytes"]
    expect output("tidy") == "tidied region 0,0, which wasted 91 bytes\n"
    expect output("tidy") == ""
  })
}

test "a session runs each line, and then tidies the regions that are worth it" with scenarios {
  with_new_map(() => {
    script =
      "# The moor\nblock . 0,0 511,511\n\nfill ~ 9,9\r\npaint # -1,0\npaint # -2,0\nshow -2,0 1,0"
    lines = output("play", input: script).lines().map(line => Text(line))
    expect lines[..5] == [
      "stroke 1: 256 patches in 1 region",
      "stroke 2: 256 patches in 1 region",
      "stroke 3: 1 patch in 1 region",
      "stroke 4: 1 patch in 1 region",
      "##~~",
    ]
    expect lines.size == 6 and lines[5].starts_with("tidied region 0,0, ")
    expect output("tidy").starts_with("tidied region -1,0, ")
  })
}

test "a session's end tidies from 4,096 wasted bytes, and tidy from one" with scenarios {
  with_new_map(() => {
    _ = output("paint x 0,0 1024,0")
    for x, waste in [4095, 4096, 1] {
      name = "map/region.{x}.0.0"
      saved = bytes_of(name)
      write_file(name, saved + List.filled(waste, u8(0)))
    }

    expect output("play") == "tidied region 1,0, which wasted 4096 bytes\n"
    expect output("tidy").lines()
      == ["tidied region 0,0, which wasted 4095 bytes", "tidied region 2,0, which wasted 1 byte"]
  })
}

test "three sessions carry one map from a pond to the furthest corners" with scenarios {
  (low, high) = (Int.min_value(), Int.max_value())
  corner = "{high - 2},{low} {high},{low + 2}"
  pond = "ooooooo\no~~~~/o\no~~// o\no//   o\nooooooo\n"
  with_new_map(() => {
    first = """
      # The pond

      room 3,2 -3,-2 --wall o --floor blank
        # A slanted line holds a fill
      paint / -2,1 2,-1
      paint / 2,-1 -2,1
      fill ~ -2,-1
      show -3,-2 3,2
      """
    expect output("play", input: first) == """
      stroke 1: 4 patches in 4 regions
      stroke 2: 3 patches in 3 regions
      no change
      stroke 3: 3 patches in 3 regions
      {pond}
      """

    second =
      run_command("map play", input: "room {corner}\nshow {corner}\npaint xy 0,0\npaint x 0,0\n")
    expect second.stdout == "stroke 4: 1 patch in 1 region\n###\n#.#\n###\n"
    expect second.exit_code == 2 and second.stderr.contains("or the word blank")

    write_file("map/stroke.4", "junk")
    expect run_command("map undo")
      == failure(3, `"map/stroke.4" is damaged, so that stroke can't be undone or redone`)

    third = run_command("map play", input: """
      block blank {low},{low} {high},{high}
      info
      undo
      forget 5
      history
      show -3,-2 3,2
      play
      """)
    expect third.stdout == """
      stroke 5: 5 patches in 5 regions
      5 strokes, 0 regions
      undid stroke 5: 5 patches in 5 regions
      forgot stroke 1: room at -3,-2 3,2
      forgot stroke 2: paint at -2,-1 2,1
      forgot stroke 3: fill at -2,-1 1,0
      forgot stroke 4: room at {corner}
      forgot stroke 5: block at -3,{low} {high},2 (undone)
      no history
      {pond}
      """
    expect third.exit_code == 1
    expect third.stderr == "campaign: line 7: a session is already under way\n"

    expect run_command("map new") == failure(1, "a new map needs an empty folder")
    expect run_command("nowhere paint x 0,0")
      == failure(1, "there's no map in that folder (`new` starts one)")
    write_file("map/catalog", "junk")
    expect run_command("map show -3,-2 3,2") == failure(3, `"map/catalog" is damaged`)
  })
}

test "a script stops at its first failure, and keeps the strokes before it" with scenarios {
  (line, exit_code) = each(("fill o 9,9", 1), ("play", 1), ("new", 1), ("dig 1,0", 2))
  with_new_map(() => {
    result = run_command("map play", input: "paint x 0,0\n{line}\npaint x 1,0\n")
    expect result.exit_code == exit_code and result.stderr.starts_with("campaign: line 2: ")
    expect output("show 0,0 1,0") == "x \n"
    expect run_command("mop play").exit_code == 1
  })
}

test "a script that fails doesn't tidy, and an indented comment isn't a failure" with scenarios {
  with_new_map(() => {
    result = run_command("map play", input: "block . 0,0 511,511\n  # Rain\nfill ~ 0,0\ndig\n")
    expect result.exit_code == 2 and result.stderr.starts_with("campaign: line 4: ")
    expect output("play").starts_with("tidied region 0,0, ")
  })
}

test "tidying no regions still removes leftovers" with scenarios {
  with_new_map(() => {
    for command in ["paint x -1,0 0,0", "paint o 0,0", "paint blank -1,0"] { _ = output(command) }
    before = output("info")
    expect output("tidy --regions 0") == "removed 1 leftover file\n"
    expect output("info") == before and not before.contains(" 0 wasted")
  })
}

test "a session at a terminal outlasts a mistake, and shares the map meanwhile" with scenarios {
  with_new_map(() => {
    session = start_command("map play", has_terminal: true)
    session.type_text("dig\nhelp\npaint a 0,0\n")
    expect becomes_true(1m, () => session.terminal_output().contains("stroke 1"))
    expect session.terminal_output().contains("usage")
    expect output("paint b 1,0") == "stroke 2: 1 patch in 1 region\n"

    session.type_text("paint c 2,0\n")
    session.close_input()
    expect session.wait_for_exit(1m) == 0
    expect output("show 0,0 2,0") == "abc\n"
  })
}

test "a refused command says why, and changes nothing" with scenarios {
  with_new_map(() => {
    _ = output("paint x 0,0")
    expect run_command("map fill o -5,5")
      == failure(1, "-5,5 isn't enclosed, so the fill would never end")
    expect run_command("map new") == failure(1, "a new map needs an empty folder")
    expect run_command("mop paint x 0,0")
      == failure(1, "there's no map in that folder (`new` starts one)")
    for typo in ["paint xy 0,0", "paint é 0,0", "paint x", "fill x 0", "show 0,0", "dig"] {
      expect run_command("map {typo}").exit_code == 2
    }

    expect output("show -1,0 1,0") == " x \n"
    expect run_command("--help").stdout.contains("usage")
  })
}

test "open ground can't be filled, and filling it with blank changes nothing" with scenarios {
  with_new_map(() => {
    _ = output("room 0,0 4,2")
    session = run_command("map play", input: "fill blank 100,100\nfill x 100,100\n")
    expect session.stdout == "no change\n"
    expect session.exit_code == 1 and session.stderr.contains("isn't enclosed")
  })
}

test "a stroke that's too large is refused, and uses no stroke number" with scenarios {
  strokes = [
    "paint x 0,0 2097152,0",
    "paint x 0,0 100000000000,0",
    "block x 0,0 10000000,10000000",
    "room 0,0 100000000000,100000000000 --floor blank",
  ]
  with_new_map(() => {
    for stroke in strokes {
      expect run_command("map {stroke}")
        == failure(1, "that stroke is too large: it may paint in at most 4,096 regions")
    }

    expect output("paint o 1,1") == "stroke 1: 1 patch in 1 region\n"
    expect output("show 0,0 1,1") == "  \n o\n"
  })
}

test "a reader that goes away ends the tool with 141" with scenarios {
  with_new_map(() => {
    process = start_command("map show 0,0 9,9")
    process.close_output()
    expect process.wait_for_exit(1m) == 141
  })
}
