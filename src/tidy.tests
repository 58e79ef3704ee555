import io
import system { FakeDisk }
import ./grid { Area, Point }
import ./helpers { add_waste, paint_regions, printed, tidied_columns }
import ./model { Near, Sketches, sketched_area }
import ./new_map
import ./store
import ./view

with Fs, Disk, FileInfo, FileControl = FakeDisk.new()

fn usages() -> List<Usage> {
  folder = map_folder.open("map")
  survey(folder, turns.begin_reading(folder).catalog)
}

fn kept_strokes() -> Size {
  folder = map_folder.open("map")
  turns.begin_reading(folder).catalog.intact_history(folder).kept.size
}

test "tidying changes no cell, and leaves no waste" (first: Sketches, second: Sketches) {
  new_map.create("map")
  for session in [first, second] {
    for sketch in session {
      if sketch is not :fill(_, _) { _ = store.apply("map", sketch.stroke()) }
    }

    (cells, waste) = (printed("map", sketched_area), usages().map(usage => usage.wasted_bytes))
    report = tidy("map", min_waste: 1)
    expect printed("map", sketched_area) == cells
    expect report.tidied.map(usage => usage.wasted_bytes)
      == waste.filter(bytes => bytes > 0).sorted().reversed()
    expect usages().all(usage => usage.wasted_bytes == 0)
    expect Fs.files.size == 1 + usages().size + kept_strokes()
  }
}

test "more regions than there are commits are tidied in batches" {
  (west, east) = (Point { x: 0, y: 0 }, Point { x: 67 * 512 - 1, y: 0 })
  new_map.create("map")
  for tile in "ab".bytes { _ = store.apply("map", :line(tile, [west, east])) }

  expect tidy("map", min_waste: 1).tidied.size == 67
  expect usages().all(usage => usage.wasted_bytes == 0) and Fs.files.size == 1 + 67 + 2
  expect printed("map", Area.between(west, east)) == "{"b".repeat(67 * 512)}\n"
}

test "wherever tidying is cut short, it has done the most wasteful regions" {
  paint_regions([20, 40, 10, 30])
  changes = each(0..=150)
  Disk.power_loss_after = changes
  _ = tidy("map", min_waste: 1) catch _ {}
  Disk.restart(changes)

  done = tidied_columns()
  expect done == [1, 3, 0, 2][..done.size].sorted()
  if changes == 150 { expect done.size == 4 }  // So the cuts have covered the whole run.
}

test "tidying that fills the disk has given back the most wasteful region first" {
  new_map.create("map")
  for x, side in [32, 512, 32] {
    corner = Point { x: x * 512, y: 0 }
    area = Area.between(corner, Point { x: corner.x + side - 1, y: side - 1 })
    _ = store.apply("map", :block('.', area))
  }

  for x, waste in [10, 20, 30] { add_waste(x, waste) }
  Fs.free_bytes = 1000  // There's room to copy either small region, but not the large one.
  expect tidy("map", min_waste: 1) fails io.Error { reason: :full, .. }
  expect tidied_columns() == [2] and not io.exists("map/region.2.0.0")
}

test "regions are copied in order of waste within a batch, and so are the batches" {
  wastes = List.filled_by(67, x => Size(1 + x * 29 % 67))
  worst_first = List.filled_by(67, x => x).sorted_by(x => -wastes[x])
  paint_regions(wastes)

  // Stop it at one region. These go in batches of two.
  stop = each(0, 1, 2, 5, 66)
  Fs.denied = ["map/region.{worst_first[stop]}.0.1"]
  expect tidy("map", min_waste: 1) fails io.Error { reason: :denied, .. }

  copied = List.filled_by(67, x => x).filter(x => Fs.files.has("map/region.{x}.0.1"))
  expect copied == worst_first[..stop].sorted()
  expect tidied_columns() == worst_first[..stop - stop % 2].sorted()
}

fn chosen(wastes: [Size], min_waste: Size, limit: Size) -> List<Int> {
  regions = List.filled_by(wastes.size, x => {
    Usage { id: RegionId { x, y: 0 }, file_bytes: 100, wasted_bytes: wastes[x] }
  })

  choose(regions, min_waste, limit).map(usage => usage.id.x)
}

test "regions are chosen by their waste, and a tie keeps its order" {
  expect chosen([5, 9, 0, 9, 4], min_waste: 5, limit: 9) == [1, 3, 0]
  expect chosen([5, 9, 0, 9, 4], min_waste: 1, limit: 1) == [1]
  expect chosen([5], min_waste: 1, limit: 0).is_empty()
  expect chosen([], min_waste: 1, limit: 9).is_empty()
}

test "only region files that the catalog doesn't name are removed, even from a full disk" {
  new_map.create("map")
  _ = store.apply("map", :line('#', [Point { x: 0, y: 0 }]))
  for name in ["notes.txt", "region.0.0.0.bak", "region.00.0.1", "region.0.0", "other.0.0.1"] {
    io.save("map/{name}", "mine")
  }

  kept = io.list_names("map")
  for name in ["region.0.0.1", "region.-7.2.0"] { io.save("map/{name}", "left over") }
  Fs.free_bytes = 0
  expect tidy("map", min_waste: 1) == Report { leftovers: 2, tidied: [] }
  expect io.list_names("map") == kept
}

test "only the files of strokes that aren't kept are removed, even from a full disk" {
  new_map.create("map")
  for n in 0..103 {
    _ = store.apply("map", :line("ab"[n % 2], [Point { x: 0, y: 0 }]))
  }

  for name in ["stroke.104", "stroke.1.txt"] { io.save("map/{name}", "not a stroke") }
  expected = Fs.files.keys().filter(name => {
    name is not "map/stroke.1" | "map/stroke.2" | "map/stroke.3" | "map/stroke.104"
  })

  Fs.free_bytes = 0
  expect tidy("map", min_waste: 1, limit: 0) == Report { leftovers: 0, tidied: [] }
  expect Fs.files.keys().sorted() == expected.sorted() and expected.size == 3 + 100
}

test "nothing is removed while a live file is missing" {
  new_map.create("map")
  _ = store.apply("map", :line('#', [Point { x: 0, y: 0 }]))
  io.rename("map/region.0.0.0", "map/region.0.0.1")
  expect tidy("map", min_waste: 1) fails region.Damaged { is_missing: true, .. }
  expect io.exists("map/region.0.0.1")
}

test "a damaged region is reported, and isn't copied under a new checksum" {
  new_map.create("map")
  for tile in "ab".bytes { _ = store.apply("map", :line(tile, [Point { x: 0, y: 0 }])) }
  saved = io.read("map/region.0.0.0")
  io.save("map/region.0.0.0", each(saved.replace("b ", "c "), copy saved[..5]))

  before = copy Fs.files
  expect tidy("map", min_waste: 1) fails region.Damaged { .. }
  expect Fs.files == before
}

fn is_readable() -> Bool {
  whole_region = Area.between(Point { x: 0, y: 0 }, Point { x: 511, y: 511 })
  _ = view.picture_of("map", whole_region) catch region.Damaged(_) { return false }
  true
}

// Short lines in one region, which leave its directory before, among or after its patches.
type Column = Int where 0 <= it < 3
type Dabs = List<(Column, Near)> where 1 <= it.size <= 6

test "however a file is cut short, tidying refuses just when a cell was lost" (dabs: Dabs) {
  new_map.create("map")
  for (column, length) in dabs {
    x = column * 32
    _ = store.apply("map", :line('#', [Point { x, y: 0 }, Point { x, y: length.abs() }]))
  }

  saved = io.read("map/region.0.0.0")
  for size in 0..=saved.size {
    io.save("map/region.0.0.0", saved[..size])
    io.save("map/region.0.0.1", "left over")
    if is_readable() {
      expect tidy("map", min_waste: 1, limit: 0).leftovers == 1
    } else {
      expect tidy("map", min_waste: 1, limit: 0) fails region.Damaged { .. }
      expect io.exists("map/region.0.0.1")
    }
  }
}
