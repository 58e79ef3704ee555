// Helpers for tests that run the real main on a simulated machine, as a player would from a shell.
// The map is in the folder "map".
import server/scenarios { CommandResult, main_host, read_file_bytes, run_command, write_file }
import ./helpers { Item, link_copy, snapshot }
import ./main

pub fn with_new_map(scene: fn()) {
  scenarios.run(main.main, autostart: false, () => {
    expect output("new") == ""
    scene()
  })
}

// Runs a command that has to succeed, and returns what it printed.
pub fn output(command: Str, input: Str = "", map: Str = "map") -> Text {
  result = run_command("{map} {command}", input: input)
  expect result.stderr == "" and result.exit_code == 0
  result.stdout
}

// How a command ends if it prints nothing but this message.
pub fn failure(exit_code: Int, message: Str) -> CommandResult {
  CommandResult { exit_code, stderr: "campaign: {message}\n" }
}

// The bytes of a file that has to be there.
pub fn bytes_of(file: Str) -> List<u8> { read_file_bytes(file) else panic("{file} is missing") }

// Spoils one bit. A negative place counts from the file's end.
pub fn flip(file: Str, at: Int) {
  var contents = bytes_of(file)
  contents[at.floor_mod(contents.size)] ^= 1
  write_file(file, contents)
}

// A `snapshot` of one of the machine's folders.
pub fn files_in(folder: Path) -> List<Item> { main_host().run_function(() => snapshot(folder)) }

// Does what `cp -al map backup` does.
pub fn link_backup() { main_host().run_function(() => link_copy("map", "backup")) }

// Does what `cp -r` does, for a folder that has only plain files.
pub fn copy_map(from: Path, to: Str) {
  for file in files_in(from) {
    write_file("{to}/{file.name}", file.contents else panic("a map has only plain files"))
  }
}
