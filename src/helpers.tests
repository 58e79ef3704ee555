// Helpers for tests that call the modules on a fake disk. Those that run main use shell.tests.
import file_details
import io
import system { FakeDisk, FileKind }
import ./grid { Area, Point }
import ./map_folder
import ./new_map
import ./store
import ./turns
import ./view

pub fn at(x: Int, y: Int) -> Point { Point { x, y } }

// What `show` would print.
pub fn printed(map: Path, area: Area) -> Text {
  var output = List<u8>()
  view.picture_of(map, area).print(piece => output.extend(piece))
  output.utf8_lossy()
}

// Only a plain file has contents.
pub data Item { name: Text, kind: FileKind, contents: List<u8>? }

// All that's in a folder or below it.
pub fn snapshot(folder: Path) -> List<Item> {
  opened = io.Folder.open_to_read(folder)
  opened.walk(enter: _ => true).map(entry => {
    contents = if entry.stat.kind is :file { some(opened.read(entry.name)) } else { none }
    Item { name: entry.name, kind: entry.stat.kind, contents }
  })
}

// Does what `cp -al` does.
pub fn link_copy(from: Path, to: Path) {
  io.make_folders(to)
  for name in io.list_names(from) { file_details.make_hard_link("{from}/{name}", "{to}/{name}") }
  io.sync(to)
}

pub fn new_map_folder() -> io.Folder {
  new_map.create("map")
  map_folder.open("map")
}

// For tests of one kind of file, which need a folder named "map" but never read its catalog.
pub fn disk_with_folder() -> FakeDisk {
  var disk = FakeDisk.new()
  disk.files["map/catalog"] = []
  disk
}

pub fn add_waste(column: Int, size: Size) {
  file = io.open_to_write("map/region.{column}.0.0")
  file.add(List.filled(size, u8(0)))
  file.sync()
}

// Paints a row of regions that waste this many bytes.
pub fn paint_regions(wastes: [Size]) {
  new_map.create("map")
  _ = store.apply("map", :line('#', List.filled_by(wastes.size, x => Point { x: x * 512, y: 0 })))
  for x, waste in wastes { add_waste(x, waste) }
}

// The columns of the regions whose copies have been committed, from west to east.
pub fn tidied_columns() -> List<Int> {
  turn = turns.begin_reading(map_folder.open("map"))
  regions = turn.catalog.regions
  regions.filter_map((id, head) => if head.generation > 0 { id.x } else { none }).sorted()
}
