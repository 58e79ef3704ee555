// Region files that this user may not write.
import file_details
import io
import system { FakeDisk }
import ./catalog
import ./grid { Area, Point }
import ./store
import ./tidy
import ./undo

with Fs, Disk, FileInfo, FileControl = FakeDisk.new()

fn at(x: Int, y: Int) -> Point { Point { x, y } }

fn printed(area: Area) -> Text {
  var output = List<u8>()
  store.picture_of("map", area).print(piece => output.extend(piece))
  output.utf8_lossy()
}

const room = Area.between(Point { x: 0, y: 0 }, Point { x: 4, y: 2 })

fn stamp_room() {
  catalog.create("map")
  _ = store.apply("map", :room('#', '.', room))
}

test "a write-protected room can't be painted, erased or undone" {
  stamp_room()
  file_details.chmod("map/region.0.0.0", 0o444)
  before = copy Fs.files
  expect store.apply("map", :line('x', [at(1, 1)])) fails io.Error { reason: :denied, .. }
  expect store.apply("map", :block(' ', Area.between(at(0, 0), at(9, 9)))) fails io.Error {
    path: "map/region.0.0.0",
    reason: :denied,
    ..,
  }

  expect undo.travel("map", :undo, 1) fails io.Error {
    path: "map/region.0.0.0",
    reason: :denied,
    ..,
  }

  _ = tidy.tidy("map", min_waste: 1)
  expect Fs.files == before and printed(room) == "#####\n#...#\n#####\n"
}
