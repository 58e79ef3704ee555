// Symbolic links in place of a map's files, as a tool that removes duplicates leaves them.
import file_details
import io
import system
import server/scenarios { CommandResult, main_host, read_file_bytes, run_command, write_file }
import ./main

fn output(arguments: Str) -> Text {
  result = run_command(arguments)
  expect result.stderr == "" and result.exit_code == 0
  result.stdout
}

// Does what `ln -sf` does.
fn link(target: Str, at: Str) {
  main_host().run_function(() => {
    io.remove(system.any_path(at))
    file_details.make_symlink(system.any_path(target), system.any_path(at))
  })
}

fn refusal(name: Str) -> CommandResult {
  message = "\"map/{name}\": it's a symbolic link, which isn't followed"
  CommandResult { exit_code: 3, stderr: "campaign: {message}\n" }
}

test "the ground behind a link isn't lost to a stroke, or to erasing its target and tidying"
    with scenarios {
  scenarios.run(main.main, autostart: false, () => {
    for command in ["new", "block . 0,0 1023,511"] { _ = output("map {command}") }
    saved = read_file_bytes("map/region.0.0.0") else panic("it was just painted")
    link("region.0.0.0", "map/region.1.0.0")
    for command in ["paint x 511,0 512,0", "block blank 0,0 511,511", "tidy"] {
      expect run_command("map {command}") == refusal("region.1.0.0")
    }

    expect read_file_bytes("map/region.0.0.0") == saved
    main_host().run_function(() => io.remove("map/region.1.0.0"))
    write_file("map/region.1.0.0", saved)
    expect output("map paint x 511,0 512,0") == "stroke 2: 2 patches in 2 regions\n"
    expect output("map show 510,0 513,0") == ".xx.\n"
  })
}
