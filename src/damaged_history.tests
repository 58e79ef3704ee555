// Undo and redo that meet damage, and the commands that a damaged history mustn't stop.
import server/scenarios { read_file_bytes, remove_file, run_command, write_file }
import ./shell { bytes_of, files_in, flip, output, with_new_map }

// Strokes 1 to 3 each paint a cell in two regions. Stroke 4 paints another patch of the second.
fn with_strokes(scene: fn()) {
  with_new_map(() => {
    for tile in ["a", "b", "c"] { _ = output("paint {tile} -1,0 0,0") }
    _ = output("paint d 32,0")
    scene()
  })
}

// The command exits with 3 and this message, and leaves every file as it was.
fn expect_stopped(command: Str, message: Str) {
  before = files_in("map")
  result = run_command("map {command}")
  expect result.exit_code == 3 and result.stdout == "" and result.stderr.contains(message)
  expect files_in("map") == before
}

type Harm = removed | overwritten | bad_index | bad_patches

fn damage_stroke(file: Str, harm: Harm) {
  match harm {
    :removed => remove_file(file)
    :overwritten => write_file(file, "junk")
    :bad_index => flip(file, -1)
    :bad_patches => {
      // Both sides of its last region, so that the first could have been staged by then.
      contents = bytes_of(file)
      for tile in ["a ", "b "] { flip(file, last_place(contents, tile)) }
    }
  }
}

fn last_place(contents: [u8], packed: Str) -> Int {
  for at in reverse 0..contents.size {
    if contents[at..].starts_with(packed) { return at }
  }

  panic("the file has that patch")
}

test "a damaged stroke can't be undone or redone, and stops nothing else" with scenarios {
  (harm, is_undone) = (each(Harm.all), each(false, true))
  with_strokes(() => {
    if is_undone { _ = output("undo 4") }
    listed = output("history")
    damage_stroke("map/stroke.2", harm)
    expect_stopped(if is_undone { "redo 4" } else { "undo 4" }, "map/stroke.2")
    for command in ["info", "tidy", "play"] { _ = output(command) }
    expect output("history") == listed

    _ = output(if is_undone { "redo" } else { "undo 2" })
    expect output("show -1,0 0,0") == if is_undone { "aa\n" } else { "bb\n" }
    expect output("paint e -1,0 0,0") == "stroke 5: 2 patches in 2 regions\n"
    expect output("undo") == "undid stroke 5: 2 patches in 2 regions\n"
  })
}

test "a damaged stroke can be forgotten" with scenarios {
  harm = each(Harm.all)
  with_strokes(() => {
    damage_stroke("map/stroke.2", harm)
    expect output("forget 2").lines()
      == ["forgot stroke 1: paint at -1,0 0,0", "forgot stroke 2: paint at -1,0 0,0"]
    _ = output("tidy")
    expect read_file_bytes("map/stroke.2") is none
    _ = output("undo 2")
    expect output("show -1,0 0,0") == "bb\n"
  })
}

test "strokes can be forgotten while ground is lost, which stays lost" with scenarios {
  with_strokes(() => {
    if each(true, false) {
      remove_file("map/region.0.0.0")
    } else {
      write_file("map/region.0.0.0", "junk")
    }

    expect output("forget 1") == "forgot stroke 1: paint at -1,0 0,0\n"
    expect_stopped("show 0,0 0,0", "the lost ground is 0,0 511,511")
    expect output("show -1,0 -1,0") == "c\n"

    write_file("map/catalog", "junk")
    expect_stopped("forget 1", `"map/catalog" is damaged`)
  })
}

test "another stroke's file isn't taken for the right one" with scenarios {
  with_strokes(() => {
    write_file("map/stroke.3", bytes_of("map/stroke.2"))
    expect_stopped("undo 2", `"map/stroke.3" is damaged, so that stroke can't be undone or redone`)
  })
}

test "an undo or redo that would change a lost region changes nothing" with scenarios {
  word = each("undo", "redo")
  with_strokes(() => {
    _ = output("undo 2")
    if each(true, false) {
      remove_file("map/region.0.0.0")
    } else {
      write_file("map/region.0.0.0", "junk")
    }

    expect_stopped(word, "the lost ground is 0,0 511,511")
  })
}

test "a lost patch stops just the strokes that changed it" with scenarios {
  with_strokes(() => {
    flip("map/region.0.0.0", last_place(bytes_of("map/region.0.0.0"), "c "))
    expect_stopped("undo 2", "the lost ground is 0,0 31,31")
    expect output("undo") == "undid stroke 4: 1 patch in 1 region\n"

    // A stroke that fails or is refused forgets nothing.
    expect run_command("map paint x -1,0 0,0").exit_code == 3
    expect run_command("map fill x 999,999").exit_code == 1
    expect output("redo") == "redid stroke 4: 1 patch in 1 region\n"

    expect output("block blank 0,0 31,31").lines()
      == ["stroke 5: 1 patch in 1 region", "gave up lost ground, and emptied the history"]
    expect output("history") == "no history\n"
    _ = output("tidy")
    expect not files_in("map").any(file => file.name.starts_with("stroke."))
  })
}

test "a damaged list of strokes is reported, until a stroke starts a new one" with scenarios {
  with_strokes(() => {
    flip("map/catalog", -1)
    expect output("tidy").starts_with("tidied region ")
    expect output("show -1,0 0,0") == "cc\n" and output("info").starts_with("4 strokes")
    expect read_file_bytes("map/stroke.1") is not none
    for command in ["history", "undo", "redo", "forget 1"] {
      expect_stopped(command, `"map/catalog" has a damaged history`)
    }

    _ = output("paint e 0,0")
    _ = output("tidy")
    expect read_file_bytes("map/stroke.1") is none
    expect output("history") == "stroke 5: paint at 0,0 0,0\n"
    _ = output("undo")
    expect output("show -1,0 0,0") == "cc\n"
  })
}
