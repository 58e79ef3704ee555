import system { FakeDisk }

with Fs, Disk, FileInfo, FileControl = FakeDisk.new()

fn new_map() -> io.Folder {
  create("map")
  map_folder.open("map")
}

test "a catalog reads back as it was committed" (catalog: Catalog) {
  folder = new_map()
  expect begin_reading(folder).catalog == Catalog {}
  commit(folder, catalog)
  expect begin_writing(folder).catalog == catalog
}

test "a catalog that's damaged or cut short is refused, unless only its history was lost" (
  catalog: Catalog,
  position: u16,
) {
  without_history = Catalog { ..catalog, history: none }
  var saved = encode(catalog)
  at = Int(position) % saved.size
  expected: Catalog? = if at < encode(without_history).size { none } else { without_history }
  expect decode(saved[..at]) == expected
  saved[at] ^= 1
  expect decode(saved) == expected
}

test "a folder with no catalog isn't taken for an empty map" {
  expect map_folder.open("map") fails FolderError.no_map
  Fs.files["map/region.0.0.0"] = [1]
  folder = map_folder.open("map")
  expect begin_reading(folder) fails FolderError.no_map
  expect begin_writing(folder) fails FolderError.no_map
  expect create("map") fails FolderError.not_empty
}

test "a hidden file keeps a folder from being a new map's" {
  Fs.files["map/.notes"] = [1]
  expect create("map") fails FolderError.not_empty
}

test "a commit whose last sync fails doesn't say that nothing happened" {
  folder = new_map()
  Disk.syncs_before_failure = 1
  expect commit(folder, Catalog { strokes: 1 }) fails Unconfirmed { .. }
  expect begin_reading(folder).catalog.strokes == 1
}

test "a commit whose last sync finds the disk full or read-only may have landed too" {
  folder = new_map()
  Disk.sync_yielding.answer_next(:done)
  Disk.sync_yielding.answer_next(:failed(each(:full, :denied, :read_only, :too_large)))
  expect commit(folder, Catalog { strokes: 1 }) fails Unconfirmed { .. }
  expect begin_reading(folder).catalog.strokes == 1
}

fn is_kept_out(is_reader: Bool) -> Bool {
  _lock = io.lock("map/", 0s, shared: is_reader) catch io.Error { reason: :busy, .. } {
    return true
  }

  false
}

test "a writer keeps everyone out until its turn ends, and a reader keeps out only writers" {
  folder = new_map()
  var writing = begin_writing(folder)
  expect is_kept_out(is_reader: true) and is_kept_out(is_reader: false)
  writing.commit()
  expect is_kept_out(is_reader: true) and is_kept_out(is_reader: false)
  _ = take writing

  reading = begin_reading(folder)
  expect not is_kept_out(is_reader: true) and is_kept_out(is_reader: false)
  _ = take reading
  expect not is_kept_out(is_reader: false)
}
