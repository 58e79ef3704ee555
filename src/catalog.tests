import system { FakeDisk }
import ./helpers { new_map_folder }
import ./turns { begin_reading, begin_writing }

with Fs, Disk, FileInfo, FileControl = FakeDisk.new()

test "a catalog reads back as it was committed" (catalog: Catalog) {
  folder = new_map_folder()
  expect begin_reading(folder).catalog == Catalog {}
  commit(folder, catalog)
  expect begin_writing(folder).catalog == catalog
}

test "a catalog that's damaged or cut short is refused, unless only its history was lost" (
  catalog: Catalog,
  position: u16,
) {
  without_history = Catalog { ..catalog, history: none }
  var saved = encode(catalog)
  at = Int(position) % saved.size
  expected: Catalog? = if at < encode(without_history).size { none } else { without_history }
  expect decode(saved[..at]) == expected
  saved[at] ^= 1
  expect decode(saved) == expected
}

test "a commit whose last sync fails doesn't say that nothing happened" {
  folder = new_map_folder()
  Disk.syncs_before_failure = 1
  expect commit(folder, Catalog { strokes: 1 }) fails Unconfirmed { .. }
  expect begin_reading(folder).catalog.strokes == 1
}

test "a commit whose last sync finds the disk full or read-only may have landed too" {
  folder = new_map_folder()
  Disk.sync_yielding.answer_next(:done)
  Disk.sync_yielding.answer_next(:failed(each(:full, :denied, :read_only, :too_large)))
  expect commit(folder, Catalog { strokes: 1 }) fails Unconfirmed { .. }
  expect begin_reading(folder).catalog.strokes == 1
}
