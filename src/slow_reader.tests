// Any write to standard output may have to wait for a slow reader. The map's lock is on an open
// folder, so a command that has nothing open by then holds nobody up.
import system { FakeDisk, FakeEnv, FakeStdin }
import unix { FakeTerminal }
import ./main

with Fs, Disk, FileInfo, FileControl = FakeDisk.new()

data SlowReader {}

SlowReader is Stdout {
  fn write(self, _data: [u8]) { expect Disk.open_count() == 0 }

  fn flush(self) -> Stdout.flush { :done }

  fn write_unbuffered(self, _data: [u8], _more_ms: Int) -> Stdout.write_unbuffered {
    expect Disk.open_count() == 0
    :done
  }
}

test "no command holds up a stroke while it prints"
    with Stdout = SlowReader {},
      Env = FakeEnv { trusts_arguments: true },
      Stdin = FakeStdin.new("info\n"),
      Terminal = FakeTerminal.new() {
  last =
    each("info", "show 0,0 9,9", "tidy", "play", "paint b 0,0", "history", "undo 2", "forget 2")
  for command in ["new", "block a 0,0 511,511", "fill b 0,0", "undo", "redo", last] {
    Env.arguments = "map {command}".words().map(word => Text(word))
    expect main.main() == 0
  }

  // That's more than the commands before the last one printed.
  expect Stdout.write.calls.size + Stdout.write_unbuffered.calls.size > 4
}
