// Copies of a map that share its files, as `cp -al` makes them.
import file_details
import io
import system { FakeDisk }
import ./catalog
import ./grid { Area, Point }
import ./store

with Fs, Disk, FileInfo, FileControl = FakeDisk.new()

fn at(x: Int, y: Int) -> Point { Point { x, y } }

fn link_copy(from: Path, to: Path) {
  io.make_folders(to)
  for name in io.list_names(from) { file_details.make_hard_link("{from}/{name}", "{to}/{name}") }
}

fn printed(folder: Path, area: Area) -> Text {
  var output = List<u8>()
  store.picture_of(folder, area).print(piece => output.extend(piece))
  output.utf8_lossy()
}

test "painting a map leaves its hard-linked backup as it was" {
  room = Area.between(at(0, 0), at(9, 4))
  catalog.create("a")
  _ = store.apply("a", :room('#', '.', room))
  plain_room = printed("a", room)
  link_copy("a", "b")

  expect store.apply("a", :line('x', [at(1, 1)])) == :landed(2, 1, 1)
  expect store.apply("a", :line('y', [at(2, 2)])) == :landed(3, 1, 1)
  expect store.apply("a", :line('z', [at(3, 2)])) == :landed(4, 1, 1)
  expect printed("a", room).lines()
    == ["##########", "#x.......#", "#.yz.....#", "#........#", "##########"]
  expect printed("b", room) == plain_room
}
