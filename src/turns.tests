import system { FakeDisk }
import ./helpers { new_map_folder }
import ./new_map

with Fs, Disk, FileInfo, FileControl = FakeDisk.new()

test "a folder with no catalog isn't taken for an empty map" {
  expect map_folder.open("map") fails FolderError.no_map
  Fs.files["map/region.0.0.0"] = [1]
  folder = map_folder.open("map")
  expect begin_reading(folder) fails FolderError.no_map
  expect begin_writing(folder) fails FolderError.no_map
  expect new_map.create("map") fails FolderError.not_empty
}

test "a hidden file keeps a folder from being a new map's" {
  Fs.files["map/.notes"] = [1]
  expect new_map.create("map") fails FolderError.not_empty
}

fn is_kept_out(is_reader: Bool) -> Bool {
  _lock = io.lock("map/", 0s, shared: is_reader) catch io.Error { reason: :busy, .. } {
    return true
  }

  false
}

test "a writer keeps everyone out until its turn ends, and a reader keeps out only writers" {
  folder = new_map_folder()
  var writing = begin_writing(folder)
  expect is_kept_out(is_reader: true) and is_kept_out(is_reader: false)
  writing.commit()
  expect is_kept_out(is_reader: true) and is_kept_out(is_reader: false)
  _ = take writing

  reading = begin_reading(folder)
  expect not is_kept_out(is_reader: true) and is_kept_out(is_reader: false)
  _ = take reading
  expect not is_kept_out(is_reader: false)
}
